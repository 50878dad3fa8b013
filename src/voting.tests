import test_tabs { css }
import server/scenarios { anonymous, becomes_true, wait }
import ./account { joined }
import ./examples { spring }
import ./helpers { set_up }
import ./main { play }
import ./paintings { Details }
import ./photos { picture }

with scenarios

test "only the secretary opens the vote, once, and with something to compare" {
  play(() => {
    show = set_up(spring, :planned)
    opening = Server.voting.open(show.id)
    _ = show.ann.send(show.entering("Sea", 80))
    expect show.secretary.send(opening) fails e and e.message.contains("at least two")
    _ = show.bo.send(show.entering("Boats", 80))
    expect show.ann.send(show.casting(["Boats"])) fails e and e.message.contains("hasn't opened")
    expect show.ann.send(opening) fails e and e.kind is :forbidden
    show.secretary.send(opening)
    expect show.secretary.send(opening) fails e and e.message.contains("Entries have closed")
  })
}

test "once the vote is open, no entry can be added, changed or removed" {
  play(() => {
    show = set_up(spring, :opened)
    sea = show.entry("Sea")
    narrower = calls.Edit.of(sea.details, Details { title: "Sea", width: 10 })
    for reply in [
      show.cy.post_call(show.entering("Late", 50)),
      show.ann.post_call(Server.paintings.change(sea.id, narrower)),
      show.ann.post_call(Server.paintings.remove(sea.id, Seen.of(sea.details))),
      show.ann.post_call(Server.photos.set(sea.id, picture())),
    ] {
      expect reply.contains("Entries have closed")
    }
  })
}

test "a ballot is refused if it has one's own work, a gap, a repeat or a stray" {
  play(() => {
    show = set_up(spring, :opened)
    for call in [
      show.casting(["Sea", "Boats", "Drums", "Hills"]),
      show.casting(["Sea", "Boats", "Drums"]),
      show.casting(["Boats", "Drums"]),
      show.casting(["Boats", "Drums", "Drums"]),
      show.casting(["Boats", "Drums", "Hills", "Hills"]),
      Server.voting.cast(show.id, ["a", "b", "c"], Seen.of(0)),
    ] {
      expect show.ann.send(call) fails e and e.message.starts_with("Rank each")
    }

    expect show.overview().ballot_count == 0
  })
}

test "a second ballot replaces the first, unless it comes from a page that's behind" {
  play(() => {
    show = set_up(spring, :opened)
    first = show.casting(["Boats", "Drums", "Hills"])
    show.ann.send(first)
    show.ann.send(show.casting(["Hills", "Drums", "Boats"], seen_revision: 1))
    expect show.ann.send(first) fails e and e.code == "changed_elsewhere"
    expect show.ann.send(Server.voting.my_ballot(show.id)).ranking[0] == show.entry("Hills").id
    expect show.overview().ballot_count == 1
  })
}

test "members who rank the same paintings each get their own ballot back, even after the close" {
  play(() => {
    (show, di) = (set_up(spring, :opened), joined("di"))
    asking = Server.voting.my_ballot(show.id)
    blank = show.secretary.send(asking)
    titles: [Str; 5] = ["Hills", "Sea", "Drums", "Market", "Boats"]
    ids = titles.map(title => show.entry(title).id)
    di.send(show.casting(titles))
    expect show.secretary.send(asking) == blank and blank.revision == 0

    show.secretary.send(show.casting(titles.reversed()))
    show.reach_quorum()
    show.close()
    expect di.send(asking) == BallotPaper { ranking: ids, revision: 1 }
    expect show.secretary.send(asking) == BallotPaper { ranking: ids.reversed(), revision: 1 }
    expect show.ann.send(asking).revision == 0
    expect anonymous().send(asking) fails e and e.kind is :signed_out
  })
}

test "members' ballots don't all start in the same order" {
  ids = List.filled_by(20, number => "painting {number}")
  expect starting_order("ann", ids) != starting_order("bo", ids)
}

// ## Through the page

test "a member ranks everyone else's work, and the secretary sees only that they have"
    with test_tabs {
  play(() => {
    show = set_up(spring, :opened)
    (tab, desk) = (show.ann.open_tab("/"), show.secretary.open_tab(show.address()))
    expect tab.is_visible("You haven’t voted yet")
    tab.click("Spring")
    expect tab.texts(css("#aside cite")) == ["Sea", "Market"]
    dealt = tab.texts(css("#ballot cite"))
    expect dealt.sorted() == ["Boats", "Drums", "Hills"]

    tab.click("Move {dealt[2]}")
    for key in ["up", "up", "enter"] { tab.press(key) }
    tab.click("Paintings")
    tab.click("My ballot")
    tab.click("Cast my ballot")
    tab.reload()
    expect tab.texts(css("#ballot cite")) == [dealt[2], dealt[0], dealt[1]]
    expect tab.texts(css("#ballot .place")) == ["1", "2", "3"] and tab.is_disabled("Cast my ballot")
    expect becomes_true(15s, () => desk.is_visible("1 ballot is in. Still to vote: Admin, bo, cy."))
    tab.visit("/")
    expect tab.is_visible("Your ballot is in")
    expect show.bo.open_tab("/").is_visible("You haven’t voted yet")
  })
}

test "a ballot is cast once, whatever the network does" with test_tabs {
  play(() => {
    show = set_up(spring, :opened)
    tab = show.ann.open_tab(show.address())
    tab.set_network(each(:lost_request(1), :lost_reply(1), :repeat(5s)))
    tab.click("Cast my ballot")
    wait(45s)
    expect show.ann.send(Server.voting.my_ballot(show.id)).revision == 1
    expect tab.has_text(css("#ballot"), "This ballot is cast.")
  })
}

test "the secretary opens the vote, and a member's page turns to their ballot" with test_tabs {
  play(() => {
    show = set_up(spring, :planned)
    _ = show.ann.send(show.entering("Sea", 80))
    _ = show.bo.send(show.entering("Boats", 45))
    (tab, desk) = (show.ann.open_tab(show.address()), show.secretary.open_tab(show.address()))
    expect desk.is_visible("2 paintings so far, 125 cm in all.")
      and not tab.is_visible("Open the vote")
    desk.click("Open the vote")
    desk.click("Open it")
    expect becomes_true(15s, () => tab.texts(css("#ballot cite")) == ["Boats"])
  })
}

test "a member who painted all that's left can still cast the fifth ballot" with test_tabs {
  play(() => {
    show = set_up(spring, :planned)
    for title in ["Sea", "Market"] { _ = show.ann.send(show.entering(title, 80)) }
    show.open()
    for member in [copy show.bo, copy show.cy, copy show.secretary, joined("di")] {
      member.send(show.casting(["Market", "Sea"]))
    }

    tab = show.ann.open_tab(show.address())
    tab.click("Cast an empty ballot")
    expect tab.is_visible("Your ballot is in.")
    show.close()
    expect show.standings() == ["Market first", "Sea extra"]
  })
}

test "a painting that's withdrawn drops off a ballot that's being arranged" with test_tabs {
  play(() => {
    show = set_up(spring, :opened)
    tab = show.ann.open_tab(show.address())
    tab.click("Move {tab.texts(css("#ballot cite"))[0]}")
    for key in ["down", "enter"] { tab.press(key) }
    rest = tab.texts(css("#ballot cite")).filter(title => title != "Hills")
    show.cy.send(show.withdrawing("Hills"))
    expect becomes_true(15s, () => tab.texts(css("#ballot cite")) == rest)
    tab.click("Cast my ballot")
    expect tab.has_text(css("#ballot"), "This ballot is cast.")
  })
}

test "a row that's moved back while the ballot is on its way stays where it was put"
    with test_tabs {
  play(() => {
    show = set_up(spring, :opened)
    tab = show.ann.open_tab(show.address())
    dealt = tab.texts(css("#ballot cite"))
    tab.click("Move {dealt[0]}")
    for key in ["down", "enter"] { tab.press(key) }
    tab.set_network(:late_request(10s))
    tab.click("Cast my ballot")
    tab.click("Move {dealt[0]}")
    for key in ["up", "enter"] { tab.press(key) }
    expect tab.texts(css("#ballot cite")) == dealt
    tab.set_network(:ok)
    wait(30s)
    expect tab.texts(css("#ballot cite")) == dealt
  })
}

test "a member can leave freely once a withdrawal has undone their only change" with test_tabs {
  play(() => {
    show = set_up(spring, :opened)
    show.ann.send(show.casting(["Hills", "Boats", "Drums"]))
    tab = show.ann.open_tab(show.address())
    tab.click("Move Hills")
    for key in ["down", "enter"] { tab.press(key) }
    show.cy.send(show.withdrawing("Hills"))
    wait(30s)
    expect tab.has_text(css("#ballot"), "This ballot is cast.")
    tab.click("How it works")
    expect tab.address() == "/how-it-works"
  })
}

type BallotStep = swap_top_two | cast_slowly | let_it_arrive | withdraw_top | look_at_paintings

test "whatever happens meanwhile, a ballot stays as it's arranged, and says if that's cast"
    with test_tabs {
  set_time_limit(10m)

  // Each run needs Chromium, so this tries every way to follow a move, and no longer sequences.
  steps: [BallotStep; 4] = [
    :swap_top_two,
    each(BallotStep.all),
    each(BallotStep.all),
    each(:cast_slowly, :let_it_arrive),
  ]
  play(() => {
    show = set_up(spring, :opened)
    var arranged: List<Text> = ["Hills", "Boats", "Drums"]
    show.ann.send(show.casting(arranged.map(title => title[..])))
    var sent = copy arranged, tab = show.ann.open_tab(show.address())
    tab.set_network(:late_request(3s), only: "/_calls/voting/cast", optional: true)
    for step in steps {
      match step {
        :swap_top_two => {
          tab.focus("Move {arranged[0]}")
          for key in ["enter", "down", "enter"] { tab.press(key) }
          arranged.swap(0, 1)
        }
        :cast_slowly => if tab.is_enabled("Cast my ballot") {
          tab.click("Cast my ballot")
          sent = copy arranged
        }
        :let_it_arrive => wait(4s)
        :withdraw_top => if arranged.size > 2 {
          gone = arranged.remove(0)
          painter = if gone == "Hills" { show.cy } else { show.bo }
          painter.send(show.withdrawing(gone))
          sent.retain(title => title != gone)
          expect becomes_true(15s, () => not tab.is_visible("Move {gone}"))
        }
        :look_at_paintings => for pane in ["Paintings", "My ballot"] { tab.click(pane) }
      }

      expect tab.texts(css("#ballot cite")) == arranged
    }

    wait(8s)
    saved = show.ann.send(Server.voting.my_ballot(show.id)).ranking
    expect saved == sent.map(title => show.entry(title).id)
    expect tab.texts(css("#ballot cite")) == arranged
    expect tab.has_text(css("#ballot"), "This ballot is cast.") == (sent == arranged)

    // It asks before leaving an order that isn't cast, and a test answers no.
    tab.click("How it works")
    expect (tab.address() == "/how-it-works") == (sent == arranged)
  })
}
