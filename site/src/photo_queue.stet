// Fetches pictures in turn. A browser makes only six connections to a server, so if it were left to
// ask for a page's pictures all at once, a query or a ballot would have to wait behind them.
import browser
import tab
import web
import ../../share/pictures { Kind }

// A place on the page that's waiting for a picture.
data Wish { address: Url, kind: Kind, place: Element, failures: Int = 0 }

var wishes: List<Wish> = []
var fetched = Map<Text, File>()  // by address

// This is none until the picture has come.
pub fn file(address: Url?) -> File? { @fetched.get(Str(try address)) }

// Shows nothing, but keeps the picture in its queue.
pub view Awaited(address: Url, kind: Kind) {
  if file(address) is none {
    <span key={Str(address)} on.mount={@wishes.push(Wish { address, kind, place: element })}></span>
  }
}

// Each kind has a queue of its own, so that a thumbnail never waits for a whole photo.
task fetch_all {
  run while tab.visible  // since all of a browser's tabs share its connections

  _ = await all(() => await fetch_in_turn(:thumbnail), () => await fetch_in_turn(:photo))
}

fn fetch_in_turn(kind: Kind) {
  loop {
    await until @wishes.any(wish => wish.kind == kind)
    @wishes.retain(wish => wish.place.is_connected and file(wish.address) is none)
    next = @wishes
      .filter(wish => wish.kind == kind)
      .min_by(wish => (wish.failures, distance_from_view(wish.place)))?.address
    if next is some(address) { await fetch(address) }
  }
}

fn fetch(address: Url) {
  // The server has the browser check that what it has kept is still right, and still allowed.
  reply = await web.send(address, web.Request { stale_ok: true, is_unattended: true })
  if reply is :response(response) and response.ok() {
    media_type = response.header("content-type") else ""
    @fetched[Str(address)] = Files.from_bytes("photo", media_type, response.body)
  } else {
    for edit wish in @wishes {
      if wish.address == address { wish.failures += 1 }
    }

    await sleep(3s)
  }
}

// In pixels, and 0 for what's in sight.
fn distance_from_view(place: Element) -> Int {
  box = place.get_bounding_client_rect()
  down = max(-box.bottom, box.top - F64(window.inner_height))
  across = max(-box.right, box.left - F64(window.inner_width))
  max(down, across).to_int_clamped(0, Int.max_value())
}
