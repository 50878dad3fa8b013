import crc
import test_tabs { css }
import server/scenarios { anonymous, becomes_true, wait }
import ./examples { Example, sea_by_the_door, spring }
import ./helpers { Show, picture, plain_jpeg, pixel, set_up, thumbnail }
import ./main { play }
import ./paintings

with scenarios

test "a painter adds a photo, which members can see and visitors can't" with test_tabs {
  play(() => {
    show = set_up(spring, :planned)
    id = show.ann.send(show.entering("Sea", 80))
    tab = show.ann.open_tab(show.address())
    tab.add_file("sea.png", "image/png", pixel)
    tab.type(css("input[type=file]"), "sea.png")
    expect becomes_true(5s, () => tab.is_visible("Change photo"))
    tab.click("Look closer at Sea")
    expect tab.attribute(css("dialog img"), "src") is some(src) and src.starts_with("/photos/{id}?")
    for address in ["/photos/{id}", "/photos/{id}/thumbnail"] {
      expect show.bo.get(address).status() == 200
      expect anonymous().get(address).status() == 401
    }
  })
}

test "a photo has to be a picture, of one's own painting" {
  play(() => {
    show = set_up(spring, :planned)
    id = show.ann.send(show.entering("Sea", 80))
    expect show.ann.send(Server.photos.set(id, picture(bytes: "<script>"), thumbnail())) fails e
      and e.message.starts_with("Choose a JPEG")
    expect show.ann.send(Server.photos.set(id, picture(), thumbnail(bytes: "<script>"))) fails e
      and e.message.starts_with("Choose a JPEG")
    expect show.bo.send(Server.photos.set(id, picture(), thumbnail())) fails e
      and e.kind is :forbidden
  })
}

test "a thumbnail has to be small, and goes with the photo that it was made from" {
  play(() => {
    show = set_up(spring, :planned)
    id = show.ann.send(show.entering("Sea", 80))
    heavy = thumbnail(bytes: concat([pixel, List.filled(60_000, u8(0))]))
    expect show.ann.send(Server.photos.set(id, picture(), heavy)) fails _
    show.ann.send(Server.photos.set(id, picture(bytes: plain_jpeg), thumbnail()))
    expect show.bo.get("/photos/{id}").bytes() == plain_jpeg and thumbnail_of_sea(show) == pixel

    show.ann.send(Server.photos.set(id, picture()))
    expect not show.entry("Sea").has_thumbnail
    expect show.bo.get("/photos/{id}/thumbnail").status() == 404
  })
}

test "a withdrawn painting keeps its photo and its thumbnail, and a removed one doesn't"
    with test_tabs {
  play(() => {
    example = Example {
      ..sea_by_the_door,
      paintings: [("Sea", :ann, 100), ("Market", :ann, 60), ("Hills", :bo, 120)],
    }

    show = set_up(example, :entered)
    [sea, market, hills] = show.overview().entries else panic("it has three")
    tab = show.ann.open_tab(show.address())
    tab.add_file("a.png", "image/png", pixel)
    for row in 1..=2 {
      tab.type(css("#own li:nth-child({row}) input[type=file]"), "a.png")
    }

    expect becomes_true(5s, () => show.overview().entries.count(it => it.has_thumbnail) == 2)
    show.ann.send(Server.paintings.remove(market.id, calls.Seen.of(market.details)))
    show.open()
    show.ann.send(show.withdrawing("Sea"))

    for (id, status) in [(sea.id, 200), (market.id, 404), (hills.id, 404)] {
      for address in ["/photos/{id}", "/photos/{id}/thumbnail"] {
        expect show.bo.get(address).status() == status and anonymous().get(address).status() == 401
      }
    }
  })
}

test "a hidden tab fetches no pictures until it's shown" with test_tabs {
  play(() => {
    show = set_up(spring, :planned)
    id = show.ann.send(show.entering("Sea", 80))
    tab = show.bo.open_tab(show.address())
    tab.set_network(:late_request(10s), only: "/thumbnail")
    show.ann.send(Server.photos.set(id, picture(), thumbnail()))
    wait(2s)
    tab.hide()
    wait(1m)
    expect tab.count(css(".thumbnail img")) == 0
    tab.show()
    expect becomes_true(5s, () => tab.count(css(".thumbnail img")) == 1)
  })
}

// ## What a camera adds

const home = "12 rue du Commerce, Jacmel"

fn jpeg_with(marker: u8, contents: [u8]) -> List<u8> {
  var bytes = concat([plain_jpeg[..2], [0xff, marker]])
  bytes.put_be16(u16(contents.size + 2))
  concat([bytes, contents, plain_jpeg[2..]])
}

// Exif data with an orientation, and a GPS directory that names the painter's home.
fn exif(orientation: u16 = 1) -> List<u8> {
  var bytes = concat(["MM"])
  words: [u16] = [
    42, 0, 8,                                                          // the header
    2, 0x0112, 3, 0, 1, orientation, 0, 0x8825, 4, 0, 1, 0, 38, 0, 0,  // the main directory
    1, 0x001c, 7, 0, u16(home.size), 0, 56, 0, 0,                      // the GPS directory
  ]
  for word in words { bytes.put_be16(word) }
  concat([bytes, home])
}

fn camera_jpeg(orientation: u16 = 1) -> List<u8> {
  jpeg_with(0xe1, concat(["Exif", [0, 0], exif(orientation: orientation)]))
}

// Ann chooses this file on her page as the photo of "Sea", and Bo downloads it.
fn as_others_get_it(show: Show, file: [u8]) -> List<u8> {
  (tab, was) = (show.ann.open_tab(show.address()), show.entry("Sea"))
  tab.add_file("At home in Jacmel", "image/jpeg", file)
  tab.type(css("input[type=file]"), "At home in Jacmel")
  expect becomes_true(5s, () => show.entry("Sea").photo_version != was.photo_version)
  tab.close()
  reply = show.bo.get("/photos/{was.id}")
  expect reply.status() == 200
  reply.bytes()
}

fn thumbnail_of_sea(show: Show) -> List<u8> {
  reply = show.bo.get("/photos/{show.entry("Sea").id}/thumbnail")
  expect reply.status() == 200
  reply.bytes()
}

test "a photo doesn't tell the other members where it was taken" with test_tabs {
  play(() => {
    show = set_up(spring, :planned)
    _ = show.ann.send(show.entering("Sea", 80))
    expect not as_others_get_it(show, camera_jpeg()).contains(home)
    expect not thumbnail_of_sea(show).contains(home)
  })
}

// The chunk goes after the header, which is the first 33 bytes.
fn png_with(kind: Str, contents: [u8]) -> List<u8> {
  var bytes = concat([pixel[..33]])
  bytes.put_be32(u32(contents.size))
  bytes.extend(concat([kind, contents]))
  bytes.put_be32(crc.crc32(0, concat([kind, contents])))
  concat([bytes, pixel[33..]])
}

test "what members get depends on the picture alone, whatever else is in its file" with test_tabs {
  set_time_limit(2m)
  play(() => {
    show = set_up(spring, :planned)
    _ = show.ann.send(show.entering("Sea", 80))
    as_jpeg = as_others_get_it(show, plain_jpeg)
    for file in [
      camera_jpeg(),
      jpeg_with(0xe1, concat(["http://ns.adobe.com/xap/1.0/", [0], "<City>{home}</City>"])),
      jpeg_with(0xed, concat(["Photoshop 3.0", [0], home])),
      jpeg_with(0xfe, home),                // a comment
      concat([plain_jpeg, camera_jpeg()]),  // a second picture, as a phone adds for depth or HDR
    ] {
      expect as_others_get_it(show, file) == as_jpeg
    }

    as_png = as_others_get_it(show, pixel)
    for file in [png_with("eXIf", exif()), png_with("tEXt", concat(["Comment", [0], home]))] {
      expect as_others_get_it(show, file) == as_png
    }

    expect as_png != as_jpeg
  })
}

// A JPEG's frame header has its height and then its width.
fn width_and_height(jpeg: [u8]) -> (Int, Int)? {
  at = try jpeg.find_bytes([0xff, 0xc0, 0, 17, 8])
  (Int(try jpeg.be16(at + 7)), Int(try jpeg.be16(at + 5)))
}

// The frame header then says that it's larger than its data, and a browser fills in the rest.
fn stretched_jpeg(width: u16, height: u16) -> List<u8> {
  at = plain_jpeg.find_bytes([0xff, 0xc0, 0, 17, 8]) else panic("it has a frame header")
  var bytes = concat([plain_jpeg[..at + 5]])
  bytes.put_be16(height)
  bytes.put_be16(width)
  concat([bytes, plain_jpeg[at + 9..]])
}

test "a photo stays the way up that it was taken, and a large one keeps its shape" with test_tabs {
  play(() => {
    show = set_up(spring, :planned)
    _ = show.ann.send(show.entering("Sea", 80))
    expect width_and_height(as_others_get_it(show, camera_jpeg())) == (32, 16)
    expect width_and_height(as_others_get_it(show, camera_jpeg(orientation: 6))) == (16, 32)
    expect width_and_height(thumbnail_of_sea(show)) == (16, 32)
    expect width_and_height(as_others_get_it(show, stretched_jpeg(3_000, 4_000))) == (1_536, 2_048)
    expect width_and_height(thumbnail_of_sea(show)) == (384, 512)
  })
}

test "the page says so if a file isn't a picture" with test_tabs {
  play(() => {
    show = set_up(spring, :planned)
    _ = show.ann.send(show.entering("Sea", 80))
    tab = show.ann.open_tab(show.address())
    tab.add_file("sea.png", "image/png", "Not a picture")
    tab.type(css("input[type=file]"), "sea.png")
    expect becomes_true(5s, () => tab.has_text(css("#own"), "Choose a JPEG, PNG or WebP picture."))
    expect show.entry("Sea").photo_version is none
  })
}
