// Fetches photos in turn. A browser makes only six connections to a server, so if it were left to
// ask for a page's pictures all at once, a query or a ballot would have to wait behind them.
import browser
import tab
import web

// A place on the page that's waiting for a photo.
data Wish { address: Url, place: Element, failures: Int = 0 }

var wishes: List<Wish> = []
var fetched = Map<Text, File>()  // by address

pub view QueuedPhoto(address: Url) {
  if @fetched.get(Str(address)) is some(file) {
    <img file={file} alt="" draggable="false"/>
  } else {
    <span key={Str(address)} on.mount={@wishes.push(Wish { address, place: element })}></span>
  }
}

task fetch_in_turn {
  run while tab.visible  // since all of a browser's tabs share its connections

  loop {
    await until not @wishes.is_empty()
    @wishes.retain(wish => wish.place.is_connected and not @fetched.has(Str(wish.address)))
    address = copy @wishes.min_by(wish => (wish.failures, distance_from_view(wish.place)))?.address
      else continue
    await fetch(address)
  }
}

fn fetch(address: Url) {
  // The server has the browser check that what it has kept is still right, and still allowed.
  reply = await web.send(address, web.Request { stale_ok: true, is_unattended: true })
  if reply is :response(response) and response.ok() {
    kind = response.header("content-type") else ""
    @fetched[Str(address)] = Files.from_bytes("photo", kind, response.body)
  } else {
    for edit wish in @wishes {
      if wish.address == address { wish.failures += 1 }
    }

    await sleep(3s)
  }
}

// In pixels, and 0 for what's in sight.
fn distance_from_view(place: Element) -> Int {
  box = place.get_bounding_client_rect()
  max(-box.bottom, box.top - F64(window.inner_height)).to_int_clamped(0, Int.max_value())
}
