// A camera's file may say where it was taken, which is often the painter's home. So the page draws
// the picture afresh, and sends only that.
import browser
import calls
import ../../share/pictures { max_thumbnail }

// In pixels. The first is enough to look closely, and the second for a list or a drawing.
const photo_side = 2_048
const thumbnail_side = 512

// Returns the photo and its thumbnail, as JPEGs that are the right way up.
pub fn redrawn(photo: File) -> (File, File) {
  picture = await window.create_image_bitmap(photo) catch _ {
    fail calls.invalid("Choose a JPEG, PNG or WebP picture.")
  }

  on_exit(() => picture.close())
  (await as_jpeg(picture, photo_side, 0.9), await thumbnail_of(picture))
}

// A very busy picture has to be smaller than the others.
fn thumbnail_of(picture: ImageBitmap) -> File {
  var side = thumbnail_side
  loop {
    thumbnail = await as_jpeg(picture, side, 0.75)
    if Files.size(thumbnail) <= max_thumbnail { return thumbnail }
    side = side * 7 / 8
  }
}

// Whatever was transparent is white.
fn as_jpeg(picture: ImageBitmap, longest_side: Int, quality: F64) -> File {
  side = max(max(picture.width, picture.height), longest_side)
  (width, height) =
    ((picture.width * longest_side).ceil_div(side), (picture.height * longest_side).ceil_div(side))
  canvas = OffscreenCanvas(width, height)
  pen = canvas.get_context("2d") else panic("a new canvas has a 2D context")
  pen.fill_style = "white"
  pen.fill_rect(0, 0, width, height)
  pen.image_smoothing_quality = :high
  pen.draw_image(picture, 0, 0, width, height)

  jpeg = await canvas.convert_to_blob(type: "image/jpeg", quality: quality) catch _ {
    fail calls.invalid("This browser couldn’t prepare that photo.")
  }

  File([jpeg], "photo.jpg", type: "image/jpeg")
}
