// A ballot is saved as it's seen, even if a row is still lifted.
import calls { Edit }
import test_tabs { BrowserTab, css }
import server/scenarios { becomes_true, wait }
import ./examples { Example, plan_with }
import ./helpers { Show, set_up }
import ./main { play }
import ./paintings { Details }
import ./voting

with scenarios, test_tabs

const dealt: List<Text> = ["Market", "Drums", "Boats", "Hills", "Sea", "Palms", "Rain"]
const rain_fifth: List<Text> = ["Market", "Drums", "Boats", "Hills", "Rain", "Sea", "Palms"]

// Each member's ballot starts in its own order, so the paintings are named to suit Bo's.
fn dealt_to_bo() -> Show {
  show = set_up(Example { plan: plan_with([("Front", 900)], 10) }, :planned)
  blank = Details { title: "Untitled", width: 60 }
  for _ in dealt { _ = show.ann.send(Server.paintings.enter(show.id, blank)) }
  for at, id in show.bo.send(Server.voting.my_ballot(show.id)).ranking {
    _ = show.ann.send(Server.paintings.change(id, Edit.of(blank, Details {
      title: dealt[at],
      width: 60,
    })))
  }

  show.open()
  show
}

// This is none until Bo has cast a ballot.
fn saved_order(show: Show) -> List<Text>? {
  paper = show.bo.send(Server.voting.my_ballot(show.id))
  if paper.revision == 0 { return none }
  titles = Map.of(show.overview().entries, it => (it.id, it.details.title))
  paper.ranking.map(id => Text(titles[id]))
}

test "a row that's moved by the keys is cast where it is, unless Escape has put it back" {
  set_time_limit(2m)
  (last_key, expected) = each(("", rain_fifth), ("space", rain_fifth), ("escape", dealt))
  play(() => {
    show = dealt_to_bo()
    tab = show.bo.open_tab(show.address())
    expect tab.texts(css("#ballot cite")) == dealt
    tab.focus("Move Rain")
    for key in ["space", "up", "up", last_key] {
      if key != "" { tab.press(key) }
    }

    tab.click("Cast my ballot")
    expect saved_order(show) == expected
    expect tab.texts(css("#ballot cite")) == expected
    expect tab.has_text(css("#ballot"), "This ballot is cast.")
  })
}

// A lifted row keeps its place in the document, so this goes by where the titles are drawn.
fn seen_order(tab: BrowserTab) -> List<Text> {
  wait(1s)  // for the rows to stop sliding
  (titles, boxes) = (tab.texts(css("#ballot cite")), tab.bounding_boxes(css("#ballot cite")))
  List
    .filled_by(titles.size, at => at)
    .sorted_by(at => boxes[at].y.to_int_clamped(-9_999, 9_999))
    .map(at => titles[at])
}

type Moving = by_keys | by_handle_and_keys | by_dragging | by_keys_and_tab
type Casting = by_click | by_tap | by_enter
type Earlier = no_ballot | a_ballot | a_ballot_on_its_way

fn move_hills(tab: BrowserTab, moving: Moving) {
  match moving {
    :by_keys => for key in ["space", "up", "up"] { tab.press_in("Move Hills", key) }
    :by_keys_and_tab => for key in ["space", "up", "tab"] { tab.press_in("Move Hills", key) }
    :by_handle_and_keys => {
      tab.click("Move Hills")
      tab.press("down")
    }
    :by_dragging => tab.drag("Move Hills", "Move Drums")
  }
}

fn press_cast(tab: BrowserTab, casting: Casting) {
  match casting {
    :by_click => tab.click("Cast my ballot")
    :by_tap => tab.tap("Cast my ballot")
    :by_enter => tab.press_in("Cast my ballot", "enter")
  }
}

fn says_cast(tab: BrowserTab) -> Bool { tab.has_text(css("#ballot"), "This ballot is cast.") }

test "however a row is moved and the button is pressed, what's cast is the order on the screen" {
  set_time_limit(10m)
  (earlier, moving, casting) = (each(Earlier.all), each(Moving.all), each(Casting.all))
  play(() => {
    show = dealt_to_bo()
    tab = show.bo.open_tab(show.address())
    tab.resize(1280, 1200)
    if earlier is :a_ballot_on_its_way {
      tab.set_network(:lost_reply(3), only: "/_calls/voting/cast")
    }

    if earlier is not :no_ballot { tab.click("Cast my ballot") }

    move_hills(tab, moving)
    seen = seen_order(tab)
    expect becomes_true(1m, () => says_cast(tab) or tab.is_enabled("Cast my ballot"))
    if not says_cast(tab) { press_cast(tab, casting) }
    expect becomes_true(1m, () => says_cast(tab))
    expect saved_order(show) == seen and seen_order(tab) == seen
  })
}

test "an order that's cast while an earlier one is on its way isn't dropped unseen" {
  set_time_limit(2m)
  play(() => {
    show = dealt_to_bo()
    tab = show.bo.open_tab(show.address())
    tab.set_network(:lost_reply(3), only: "/_calls/voting/cast")
    tab.click("Cast my ballot")
    for key in ["space", "up", "up", "space"] { tab.press_in("Move Rain", key) }
    expect becomes_true(1m, () => tab.is_enabled("Cast my ballot"))
    tab.click("Cast my ballot")
    expect becomes_true(1m, () => says_cast(tab))
    expect saved_order(show) == rain_fifth
  })
}
