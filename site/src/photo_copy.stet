// A camera's file may say where it was taken, which is often the painter's home. So the page draws
// the picture afresh, and sends only that.
import browser
import calls

// In pixels. That's enough to look closely, and a ballot may show hundreds of photos.
const longest_side = 2_048

// Returns a JPEG that's the right way up. Whatever was transparent is white.
pub fn redrawn(photo: File) -> File {
  picture = await window.create_image_bitmap(photo) catch _ {
    fail calls.invalid("Choose a JPEG, PNG or WebP picture.")
  }

  side = max(max(picture.width, picture.height), longest_side)
  (width, height) =
    ((picture.width * longest_side).ceil_div(side), (picture.height * longest_side).ceil_div(side))
  canvas = OffscreenCanvas(width, height)
  pen = canvas.get_context("2d") else panic("a new canvas has a 2D context")
  pen.fill_style = "white"
  pen.fill_rect(0, 0, width, height)
  pen.image_smoothing_quality = :high
  pen.draw_image(picture, 0, 0, width, height)
  picture.close()

  jpeg = await canvas.convert_to_blob(type: "image/jpeg", quality: 0.9) catch _ {
    fail calls.invalid("This browser couldn’t prepare that photo.")
  }

  File([jpeg], "photo.jpg", type: "image/jpeg")
}
