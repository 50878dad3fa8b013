// Arranging a ballot on the page, and casting it.
import calls { Edit }
import test_tabs { BrowserTab, css }
import server/scenarios { becomes_true, wait }
import ./account { joined, signed_in }
import ./examples { Example, plan_with, spring, two_untitled }
import ./helpers { Show, set_up }
import ./main { play }
import ./paintings { Details }
import ./swaps { Pick }
import ./voting

with scenarios, test_tabs

test "a member ranks everyone else's work, and the secretary sees only that they have" {
  play(() => {
    show = set_up(spring, :opened)
    (tab, desk) = (show.ann.open_tab("/"), show.secretary.open_tab(show.address()))
    expect tab.is_visible("You haven’t voted yet")
    tab.click("Spring")
    expect tab.texts(css("#aside cite")) == ["Sea", "Market"]
    at_first = tab.texts(css("#ballot cite"))
    expect at_first.sorted() == ["Boats", "Drums", "Hills"]

    tab.click("Move {at_first[2]}")
    for key in ["up", "up", "enter"] { tab.press(key) }
    tab.click("Paintings")
    tab.click("My ballot")
    tab.click("Cast my ballot")
    tab.reload()
    expect tab.texts(css("#ballot cite")) == [at_first[2], at_first[0], at_first[1]]
    expect tab.texts(css("#ballot .place")) == ["1", "2", "3"] and tab.is_disabled("Cast my ballot")
    expect becomes_true(15s, () => desk.is_visible("1 ballot is in. Still to vote: Admin, bo, cy."))
    tab.visit("/")
    expect tab.is_visible("Your ballot is in")
    expect show.bo.open_tab("/").is_visible("You haven’t voted yet")
  })
}

test "a ballot is cast once, whatever the network does" {
  play(() => {
    show = set_up(spring, :opened)
    tab = show.ann.open_tab(show.address())
    tab.set_network(each(:lost_request(1), :lost_reply(1), :repeat(5s)))
    tab.click("Cast my ballot")
    wait(45s)
    expect show.ann.send(Server.voting.my_ballot(show.id)).revision == 1
    expect tab.has_text(css("#ballot"), "This ballot is cast.")
  })
}

test "the secretary opens the vote, and a member's page turns to their ballot" {
  play(() => {
    show = set_up(spring, :planned)
    _ = show.ann.send(show.entering("Sea", 80))
    _ = show.bo.send(show.entering("Boats", 45))
    (tab, desk) = (show.ann.open_tab(show.address()), show.secretary.open_tab(show.address()))
    expect desk.is_visible("2 paintings so far, 125 cm in all.")
      and not tab.is_visible("Open the vote")
    desk.click("Open the vote")
    desk.click("Open it")
    expect becomes_true(15s, () => tab.texts(css("#ballot cite")) == ["Boats"])
  })
}

test "a member who painted all that's left can still cast the fifth ballot" {
  play(() => {
    show = set_up(spring, :planned)
    for title in ["Sea", "Market"] { _ = show.ann.send(show.entering(title, 80)) }
    show.open()
    for member in [copy show.bo, copy show.cy, copy show.secretary, joined("di")] {
      member.send(show.casting(["Market", "Sea"]))
    }

    tab = show.ann.open_tab(show.address())
    tab.click("Cast an empty ballot")
    expect tab.is_visible("Your ballot is in.")
    show.close()
    expect show.standings() == ["Market first", "Sea extra"]
  })
}

test "a painting that's withdrawn drops off a ballot that's being arranged" {
  play(() => {
    show = set_up(spring, :opened)
    tab = show.ann.open_tab(show.address())
    tab.click("Move {tab.texts(css("#ballot cite"))[0]}")
    for key in ["down", "enter"] { tab.press(key) }
    rest = tab.texts(css("#ballot cite")).filter(title => title != "Hills")
    show.cy.send(show.withdrawing("Hills"))
    expect becomes_true(15s, () => tab.texts(css("#ballot cite")) == rest)
    tab.click("Cast my ballot")
    expect tab.has_text(css("#ballot"), "This ballot is cast.")
  })
}

test "a row that's moved back while the ballot is on its way stays where it was put" {
  play(() => {
    show = set_up(spring, :opened)
    tab = show.ann.open_tab(show.address())
    at_first = tab.texts(css("#ballot cite"))
    tab.click("Move {at_first[0]}")
    for key in ["down", "enter"] { tab.press(key) }
    tab.set_network(:late_request(10s))
    tab.click("Cast my ballot")
    tab.click("Move {at_first[0]}")
    for key in ["up", "enter"] { tab.press(key) }
    expect tab.texts(css("#ballot cite")) == at_first
    tab.set_network(:ok)
    wait(30s)
    expect tab.texts(css("#ballot cite")) == at_first
  })
}

test "a member can leave freely once a withdrawal has undone their only change" {
  play(() => {
    show = set_up(spring, :opened)
    show.ann.send(show.casting(["Hills", "Boats", "Drums"]))
    tab = show.ann.open_tab(show.address())
    tab.click("Move Hills")
    for key in ["down", "enter"] { tab.press(key) }
    show.cy.send(show.withdrawing("Hills"))
    wait(30s)
    expect tab.has_text(css("#ballot"), "This ballot is cast.")
    tab.click("How it works")
    expect tab.address() == "/how-it-works"
  })
}

test "after the close a judge sees how they ranked what's left, and Di that she didn't vote" {
  play(() => {
    show = set_up(two_untitled, :closed)
    ids = show.overview().entries.map(it => it.id)
    (anns, cys) = (Pick { painting_id: ids[0], wall: 1 }, Pick { painting_id: ids[2], wall: 0 })
    show.secretary.send(Server.swaps.swap(show.id, anns, cys))
    show.secretary.send(Server.paintings.withdraw_as_secretary(cys.painting_id, "Damaged"))

    di = show.member(:di).open_tab("{show.address()}?tab=ballot")
    expect di.texts(css("#ballot p")) == ["You didn’t cast a ballot before the vote closed."]
    expect di.texts(css("#aside h3, #aside cite")) == ["You stand aside from", "Rain"]

    judge = signed_in("judge0").open_tab("{show.address()}?tab=ballot")
    expect judge.is_visible("How you ranked them")
    expect judge.texts(css("#ballot .place")) == ["1", "2", "3", "4", "5", "6"]
    expect judge.texts(css("#ballot cite"))
      == ["Untitled", "Hills", "Market", "Rain", "Drums", "Palms"]
    expect judge.texts(css("#ballot .words > small > :first-child"))[0] == "ann"
  })
}

type BallotStep = swap_top_two | cast_slowly | let_it_arrive | withdraw_top | look_at_paintings

test "whatever happens meanwhile, a ballot stays as it's arranged, and says if that's cast" {
  set_time_limit(10m)

  // Each run needs Chromium, so this tries every way to follow a move, and no longer sequences.
  steps: [BallotStep; 4] = [
    :swap_top_two,
    each(BallotStep.all),
    each(BallotStep.all),
    each(:cast_slowly, :let_it_arrive),
  ]
  play(() => {
    show = set_up(spring, :opened)
    var arranged: List<Text> = ["Hills", "Boats", "Drums"]
    show.ann.send(show.casting(arranged.map(title => title[..])))
    var sent = copy arranged, tab = show.ann.open_tab(show.address())
    tab.set_network(:late_request(3s), only: "/_calls/voting/cast", optional: true)
    for step in steps {
      match step {
        :swap_top_two => {
          tab.focus("Move {arranged[0]}")
          for key in ["enter", "down", "enter"] { tab.press(key) }
          arranged.swap(0, 1)
        }
        :cast_slowly => if tab.is_enabled("Cast my ballot") {
          tab.click("Cast my ballot")
          sent = copy arranged
        }
        :let_it_arrive => wait(4s)
        :withdraw_top => if arranged.size > 2 {
          gone = arranged.remove(0)
          painter = if gone == "Hills" { show.cy } else { show.bo }
          painter.send(show.withdrawing(gone))
          sent.retain(title => title != gone)
          expect becomes_true(15s, () => not tab.is_visible("Move {gone}"))
        }
        :look_at_paintings => for pane in ["Paintings", "My ballot"] { tab.click(pane) }
      }

      expect tab.texts(css("#ballot cite")) == arranged
    }

    wait(8s)
    saved = show.ann.send(Server.voting.my_ballot(show.id)).ranking
    expect saved == sent.map(title => show.entry(title).id)
    expect tab.texts(css("#ballot cite")) == arranged
    expect tab.has_text(css("#ballot"), "This ballot is cast.") == (sent == arranged)

    // It asks before leaving an order that isn't cast, and a test answers no.
    tab.click("How it works")
    expect (tab.address() == "/how-it-works") == (sent == arranged)
  })
}

// ## A ballot is saved as it's seen, even if a row is still lifted

const dealt: List<Text> = ["Market", "Drums", "Boats", "Hills", "Sea", "Palms", "Rain"]
const rain_fifth: List<Text> = ["Market", "Drums", "Boats", "Hills", "Rain", "Sea", "Palms"]

// Each member's ballot starts in its own order, so the paintings are named to suit Bo's.
fn dealt_to_bo() -> Show {
  show = set_up(Example { plan: plan_with([("Front", 900)], 10) }, :planned)
  blank = Details { title: "Untitled", width: 60 }
  for _ in dealt { _ = show.ann.send(Server.paintings.enter(show.id, blank)) }
  for at, id in show.bo.send(Server.voting.my_ballot(show.id)).ranking {
    _ = show.ann.send(Server.paintings.change(id, Edit.of(blank, Details {
      title: dealt[at],
      width: 60,
    })))
  }

  show.open()
  show
}

// This is none until Bo has cast a ballot.
fn saved_order(show: Show) -> List<Text>? {
  paper = show.bo.send(Server.voting.my_ballot(show.id))
  if paper.revision == 0 { return none }
  titles = Map.of(show.overview().entries, it => (it.id, it.details.title))
  paper.ranking.map(id => Text(titles[id]))
}

test "a row that's moved by the keys is cast where it is, unless Escape has put it back" {
  set_time_limit(2m)
  (last_key, expected) = each(("", rain_fifth), ("space", rain_fifth), ("escape", dealt))
  play(() => {
    show = dealt_to_bo()
    tab = show.bo.open_tab(show.address())
    expect tab.texts(css("#ballot cite")) == dealt
    tab.focus("Move Rain")
    for key in ["space", "up", "up", last_key] {
      if key != "" { tab.press(key) }
    }

    tab.click("Cast my ballot")
    expect saved_order(show) == expected
    expect tab.texts(css("#ballot cite")) == expected
    expect tab.has_text(css("#ballot"), "This ballot is cast.")
  })
}

// A lifted row keeps its place in the document, so this goes by where the titles are drawn.
fn seen_order(tab: BrowserTab) -> List<Text> {
  wait(1s)  // for the rows to stop sliding
  (titles, boxes) = (tab.texts(css("#ballot cite")), tab.bounding_boxes(css("#ballot cite")))
  List
    .filled_by(titles.size, at => at)
    .sorted_by(at => boxes[at].y.to_int_clamped(-9_999, 9_999))
    .map(at => titles[at])
}

type Moving = by_keys | by_handle_and_keys | by_dragging | by_keys_and_tab
type Casting = by_click | by_tap | by_enter
type Earlier = no_ballot | a_ballot | a_ballot_on_its_way

fn move_hills(tab: BrowserTab, moving: Moving) {
  match moving {
    :by_keys => for key in ["space", "up", "up"] { tab.press_in("Move Hills", key) }
    :by_keys_and_tab => for key in ["space", "up", "tab"] { tab.press_in("Move Hills", key) }
    :by_handle_and_keys => {
      tab.click("Move Hills")
      tab.press("down")
    }
    :by_dragging => tab.drag("Move Hills", "Move Drums")
  }
}

fn press_cast(tab: BrowserTab, casting: Casting) {
  match casting {
    :by_click => tab.click("Cast my ballot")
    :by_tap => tab.tap("Cast my ballot")
    :by_enter => tab.press_in("Cast my ballot", "enter")
  }
}

fn says_cast(tab: BrowserTab) -> Bool { tab.has_text(css("#ballot"), "This ballot is cast.") }

test "however a row is moved and the button is pressed, what's cast is the order on the screen" {
  set_time_limit(10m)
  (earlier, moving, casting) = (each(Earlier.all), each(Moving.all), each(Casting.all))
  play(() => {
    show = dealt_to_bo()
    tab = show.bo.open_tab(show.address())
    tab.resize(1280, 1200)
    if earlier is :a_ballot_on_its_way {
      tab.set_network(:lost_reply(3), only: "/_calls/voting/cast")
    }

    if earlier is not :no_ballot { tab.click("Cast my ballot") }

    move_hills(tab, moving)
    seen = seen_order(tab)
    expect becomes_true(1m, () => says_cast(tab) or tab.is_enabled("Cast my ballot"))
    if not says_cast(tab) { press_cast(tab, casting) }
    expect becomes_true(1m, () => says_cast(tab))
    expect saved_order(show) == seen and seen_order(tab) == seen
  })
}

test "an order that's cast while an earlier one is on its way isn't dropped unseen" {
  set_time_limit(2m)
  play(() => {
    show = dealt_to_bo()
    tab = show.bo.open_tab(show.address())
    tab.set_network(:lost_reply(3), only: "/_calls/voting/cast")
    tab.click("Cast my ballot")
    for key in ["space", "up", "up", "space"] { tab.press_in("Move Rain", key) }
    expect becomes_true(1m, () => tab.is_enabled("Cast my ballot"))
    tab.click("Cast my ballot")
    expect becomes_true(1m, () => says_cast(tab))
    expect saved_order(show) == rain_fifth
  })
}
