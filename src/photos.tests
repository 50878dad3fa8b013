import codec
import test_tabs { css }
import server/scenarios { anonymous, becomes_true }
import ./helpers { open_for_entries }
import ./main { play }

with scenarios

const pixel = codec.from_base64(
  "iVBORw0KGgoAAAANSUhEUgAAAAEAAAABCAYAAAAfFcSJAAAADUlEQVR42mP8z8DwHwAFBQIAX8jx0gAAAABJRU5ErkJggg=="
) else panic("that's base64")

pub fn picture(bytes: [u8] = pixel) -> calls.Upload<8_000_000> {
  calls.Upload { client_file_name: "a.png", client_content_type: "image/png", bytes }
}

test "a painter adds a photo, which members can see and visitors can't" with test_tabs {
  play(() => {
    show = open_for_entries()
    id = show.ann.send(show.entering("Sea", 80))
    tab = show.ann.open_tab(show.address())
    tab.add_file("sea.png", "image/png", pixel)
    tab.type(css("input[type=file]"), "sea.png")
    expect becomes_true(5s, () => tab.is_visible("Change photo"))
    tab.click("Look closer at Sea")
    expect tab.attribute(css("dialog img"), "src") is some(src) and src.starts_with("/photos/{id}?")
    expect show.bo.get("/photos/{id}").status() == 200
    expect anonymous().get("/photos/{id}").status() == 401
  })
}

test "a photo has to be a picture, of one's own painting" {
  play(() => {
    show = open_for_entries()
    id = show.ann.send(show.entering("Sea", 80))
    expect show.ann.send(Server.photos.set(id, picture(bytes: "<script>"))) fails e
      and e.message.starts_with("Choose a JPEG")
    expect show.bo.send(Server.photos.set(id, picture())) fails e and e.kind is :forbidden
  })
}
