// Who may withdraw a painting, what that does to the count and the walls, and what members see.
import calls { Edit, Seen }
import json
import tasks
import test_tabs { css }
import server/scenarios { becomes_true, kill, start }
import ./examples {
  Example, palms_fits_east, palms_fits_west, room_for_two, sea_by_the_door, spring, three_walls,
}
import ./helpers { hanging_lists, set_up }
import ./main { play }
import ./paintings { Details, Notice }
import ./people { id_of }
import ./selection { Move }
import ./voting
import ./exhibitions

with scenarios

// ## Who may withdraw a painting

test "only its painter can withdraw a painting without a reason" {
  play(() => {
    show = set_up(spring, :closed)
    for other in [copy show.bo, copy show.secretary] {
      expect other.send(show.withdrawing("Sea")) fails e
        and e.message == "That isn't your painting."
    }
  })
}

test "a painting can't be withdrawn while it can still be removed" {
  play(() => {
    show = set_up(spring, :planned)
    _ = show.ann.send(show.entering("Sea", 80))
    expect show.ann.send(show.withdrawing("Sea")) fails e and e.message.contains("just remove")
  })
}

test "only a secretary withdraws another's painting, with a reason, and the first reason stands" {
  play(() => {
    show = set_up(room_for_two, :closed)
    sam = show.secretary
    sam.send(Server.people.set_disabled(id_of(sam, "ann"), true))
    (sea, path) = (show.entry("Sea").id, "/_calls/paintings/withdraw_as_secretary")
    expect show.bo.send(show.withdrawing_for("Sea", "Mine now")) fails e and e.kind is :forbidden
    expect sam.send(show.withdrawing("Sea")) fails e and e.kind is :forbidden
    expect sam.post(path, json.fill(`{"id": ?}`, sea)).status() == 400
    for reason in [Text(""), Text("   "), "é".repeat(201)] {
      expect sam.post(path, json.fill(`{"id": ?, "reason": ?}`, sea, reason))
        .contains("Give a reason")
    }

    expect not show.entry("Sea").is_withdrawn
    sam.send(show.withdrawing_for("Sea", "Never delivered"))
    expect show.standings() == ["Market first", "Sea withdrawn", "Hills first"]
    seen = show.member(:di).send(Server.exhibitions.one(show.id))
    expect seen.entries.map(it => it.notice)
      == [some(Notice { secretary: "sam", reason: "Never delivered" }), none, none]

    sam.send(show.withdrawing_for("Sea", "Sold"))
    kill()
    start([])
    expect show.member(:di).send(Server.exhibitions.one(show.id)) == seen
  })
}

test "a reason can have 200 characters, and a second withdrawal leaves the first as it was" {
  play(() => {
    (show, longest) = (set_up(room_for_two, :opened), "é".repeat(200))
    show.ann.send(show.withdrawing("Sea"))
    show.secretary.send(show.withdrawing_for("Sea", "Sold"))
    show.secretary.send(show.withdrawing_for("Hills", longest))
    show.bo.send(show.withdrawing("Hills"))
    expect show.entry("Sea").notice is none and show.entry("Hills").notice?.reason == longest
  })
}

test "a secretary withdraws their own painting without a reason" with test_tabs {
  play(() => {
    show = set_up(room_for_two, :entered)
    _ = show.secretary.send(show.entering("Drums", 50))
    show.open()
    desk = show.secretary.open_tab("{show.address()}?tab=paintings")
    desk.click("Withdraw Drums")
    desk.click("Withdraw it")
    expect show.entry("Drums").is_withdrawn and show.entry("Drums").notice is none
  })
}

test "if a painter and the secretary withdraw a painting at once, the first stands" {
  play(() => {
    show = set_up(spring, :closed)
    racers = [
      (copy show.ann, show.withdrawing("Sea")),
      (copy show.secretary, show.withdrawing_for("Sea", "Sold")),
    ]
    simulate(only: [], () => {
      seen = tasks.map_index(2, i => {
        expect racers[i].0.post_call(racers[i].1).status() == 200
        show.overview()
      })

      expect seen[0] == seen[1] and show.overview().selection?.changes.size == 1
    })
  })
}

// ## During the vote

test "a painting that's withdrawn during the vote isn't counted, and spoils no ballot" {
  play(() => {
    show = set_up(spring, :opened)
    show.bo.send(show.casting(["Hills", "Sea", "Market"]))
    show.ann.send(show.withdrawing("Sea"))
    show.cy.send(show.casting(["Market", "Sea", "Drums", "Boats"]))
    expect show.bo.send(Server.voting.my_ballot(show.id)).ranking.size == 2
    show.reach_quorum()
    show.close()
    expect show.standings() == ["Hills first", "Market first", "Drums first", "Boats extra"]
  })
}

test "the secretary can't touch an entry before the vote, and then withdraws it from the count" {
  play(() => {
    show = set_up(room_for_two, :entered)
    (sam, sea) = (show.secretary, show.entry("Sea"))
    narrower = Edit.of(sea.details, Details { title: "Sea", width: 10 })
    expect sam.send(show.withdrawing_for("Sea", "Early")) fails e
      and e.message.contains("still open")
    expect sam.send(Server.paintings.change(sea.id, narrower)) fails e and e.kind is :forbidden
    expect sam.send(Server.paintings.remove(sea.id, Seen.of(sea.details))) fails e
      and e.kind is :forbidden

    show.open()
    show.cast_all()
    sam.send(show.withdrawing_for("Market", "Damaged"))
    show.close()
    expect show.overview().ballot_count == 5 and show.standings() == ["Sea first", "Hills first"]
  })
}

test "members see what the secretary withdrew during the vote, then and on the wall"
    with test_tabs {
  play(() => {
    show = set_up(room_for_two, :entered)
    desk = show.secretary.open_tab(show.address())
    expect desk.is_visible("Market") and not desk.is_visible("Withdraw Market")
    show.open()
    show.cast_all()
    show.secretary.send(show.withdrawing_for("Market", "Damaged"))
    notice = "Withdrawn by sam, as secretary: “Damaged”"
    expect show.cy.open_tab("{show.address()}?tab=paintings").texts(css("#own .withdrawn > p"))
      == [notice]

    show.ann.send(show.withdrawing("Sea"))
    show.close()
    expect show.bo.open_tab(show.address()).texts(css("#earlier-changes p"))
      == ["“Market” was left out of the count.", notice]
  })
}

test "if every painting is withdrawn, the vote closes on no ballots, and the walls are empty"
    with test_tabs {
  play(() => {
    example = Example { ..sea_by_the_door, paintings: [("Sea", :ann, 100), ("Hills", :bo, 120)] }
    show = set_up(example, :opened)
    show.ann.send(show.withdrawing("Sea"))
    show.secretary.send(show.withdrawing_for("Hills", "Sold"))
    show.close()

    tab = show.bo.open_tab(show.address())
    expect tab.texts(css(".stats dd")) == ["0 of 0", "0", "0 cm", "540 cm"]
    expect tab.texts(css(".one-wall > p")) == List.filled(3, Text("This wall is empty."))
    expect tab.texts(css("#reserves > p")) == ["No painting is waiting."]
    expect tab.texts(css("aside h2, aside p")) == [
      "During the vote",
      "“Hills” was left out of the count.",
      "Withdrawn by sam, as secretary: “Sold”",
    ]
  })
}

// ## After the close

test "a painter's own reserve comes before another's second work that's ranked higher" {
  play(() => {
    show = set_up(spring, :closed)
    show.bo.send(show.withdrawing("Boats"))
    kill()
    start([])
    expect show.standings()
      == ["Sea first", "Market reserve", "Boats withdrawn", "Hills first", "Drums first"]
  })
}

test "a first from the reserves goes on the wall just vacated" {
  play(() => {
    show = set_up(palms_fits_west, :closed)
    expect show.standings()
      == ["Sea first on East", "Hills first on West", "Market extra on East", "Palms reserve"]
    show.bo.send(show.withdrawing("Hills"))
    expect show.standings()
      == ["Sea first on East", "Hills withdrawn", "Market extra on East", "Palms first on West"]
  })
}

test "an extra that gives way moves to a wall that it fits" {
  play(() => {
    show = set_up(palms_fits_east, :closed)
    expect show.standings()
      == ["Sea first on East", "Hills first on West", "Market extra on East", "Palms reserve"]
    show.bo.send(show.withdrawing("Hills"))
    expect show.standings()
      == ["Sea first on East", "Hills withdrawn", "Market extra on West", "Palms first on East"]
  })
}

test "withdrawals take effect in the order that they were made, and each only once" {
  play(() => {
    show = set_up(spring, :closed)
    show.cy.send(show.withdrawing("Hills"))
    show.ann.send(show.withdrawing("Sea"))
    show.cy.send(show.withdrawing("Hills"))
    changes = show.overview().selection?.changes else panic("the vote is closed")
    expect changes.map(it => it.moves) == ["Market", "Drums"].map(title => List.filled(1, Move {
      painting_id: show.entry(title).id,
      from: none,
      to: 0,
    }))
  })
}

test "two painters can withdraw at once" {
  play(() => {
    show = set_up(spring, :closed)
    racers = [(copy show.ann, show.withdrawing("Sea")), (copy show.bo, show.withdrawing("Boats"))]
    simulate(only: [], () => {
      _ = tasks.map_index(2, i => racers[i].0.post_call(racers[i].1))
    })

    expect show.standings()
      == ["Sea withdrawn", "Market first", "Boats withdrawn", "Hills first", "Drums first"]
  })
}

// ## The list of changes

test "a withdrawal brings in reserves, and everyone's wall says so" with test_tabs {
  play(() => {
    show = set_up(spring, :closed)
    (ann, bo) = (show.ann.open_tab(show.address()), show.bo.open_tab(show.address()))
    ann.click("Paintings")
    ann.click("Withdraw Sea")
    ann.click("Withdraw it")
    expect ann.texts(css("#own .badge")) == ["Withdrawn"] and not ann.is_visible("Withdraw Sea")

    // 60 + 90 + 70 + 50 and three gaps fill the wall exactly.
    expect becomes_true(15s, () => bo.texts(css(".stats dd")) == ["4 of 4", "3", "300 cm", "0 cm"])
    expect bo.texts(css("#hung cite")) == ["Market", "Boats", "Hills", "Drums"]
    expect bo.texts(css("#hung .badge")) == ["Yours", "Yours", "Extra work"]
    expect bo.texts(css("#changes p")) == [
      "“Sea” was withdrawn, and left Main wall. “Market” came in on Main wall. “Drums” came in on Main wall.",
    ]
  })
}

test "the secretary withdraws an absent painter's work, and the reserve comes in" with test_tabs {
  play(() => {
    show = set_up(room_for_two, :closed)
    show.secretary.send(Server.people.set_disabled(id_of(show.secretary, "ann"), true))
    (desk, di) =
      (show.secretary.open_tab(show.address()), show.member(:di).open_tab(show.address()))
    desk.click("Paintings")
    desk.click("Withdraw Sea")
    desk.type("Reason", "   ")
    desk.click("Withdraw it")
    expect desk.is_visible("Give a reason of up to 200 characters.")
    desk.type("Reason", "Never delivered")
    desk.click("Withdraw it")
    expect show.standings() == ["Market first", "Sea withdrawn", "Hills first"]
    expect not desk.is_visible("Withdraw Sea") and desk.count(css("dialog")) == 0

    notice = "Withdrawn by sam, as secretary: “Never delivered”"
    expect becomes_true(15s, () => di.texts(css("#hung cite")) == ["Market", "Hills"])
    expect di.texts(css("#changes p"))
      == ["“Sea” was withdrawn, and left Main wall. “Hills” came in on Main wall.", notice]
    expect di.count(css("#earlier-changes")) == 0
    di.click("Paintings")
    expect di.texts(css(".withdrawn > p")) == [notice] and not di.is_visible("Withdraw Hills")
  })
}

test "the page explains a second work's giving way, and previews only what's hung" with test_tabs {
  play(() => {
    example = Example {
      plan: spring.plan,
      paintings: [
        ("Sea", :ann, 100), ("Market", :ann, 60), ("Boats", :bo, 100), ("Hills", :cy, 150),
      ],
    }

    show = set_up(example, :closed)
    show.bo.send(show.withdrawing("Boats"))

    tab = show.ann.open_tab("/")
    expect tab.is_visible("4 entries") and tab.count(css(".preview .thumbnail")) == 2
    tab.click("Spring")
    expect tab.texts(css("#changes p")) == [
      "“Boats” was withdrawn, and left Main wall. “Hills” came in on Main wall. “Market” left Main wall, giving way to another member’s first work.",
    ]
    expect tab.texts(css("#reserves cite")) == ["Market"]
  })
}

test "the list of changes says which wall each work left or came to" with test_tabs {
  play(() => {
    show = set_up(three_walls, :closed)
    show.ann.send(show.withdrawing("Sea"))
    for title in ["Boats", "Rain"] { show.secretary.send(show.withdrawing_for(title, "Sold")) }
    show.ann.send(show.withdrawing("Market"))

    tab = show.bo.open_tab(show.address())
    expect hanging_lists(tab)
      == ["Front: Drums 15–185 cm", "Door: Hills 0–100 cm", "Back: Palms 55–105 cm"]
    expect tab.texts(css("#changes p:first-child")) == [
      "“Market” was withdrawn, and left Front. “Drums” came in on Front.",
      "“Rain” was withdrawn, and left Front.",
      "“Boats” was withdrawn, and left Front.",
      "“Sea” was withdrawn, and left Back. “Palms” came in on Back.",
    ]
  })
}

test "a wall that a withdrawal doesn't reach is untouched, and a reserve leaves none"
    with test_tabs {
  play(() => {
    show = set_up(palms_fits_west, :closed)
    is_hung = each(true, false)
    show.bo.send(show.withdrawing(if is_hung { "Hills" } else { "Palms" }))
    tab = show.bo.open_tab(show.address())
    expect hanging_lists(tab)[0] == "East: Sea 0–50 cm, Market 50–100 cm"
    if is_hung {
      expect hanging_lists(tab)[1] == "West: Palms 35–85 cm"
    } else {
      expect tab.texts(css("#changes p")) == ["“Palms” was withdrawn from the reserves."]
    }
  })
}

test "a work that changed walls is reported as moved" with test_tabs {
  play(() => {
    show = set_up(palms_fits_east, :closed)
    show.bo.send(show.withdrawing("Hills"))
    tab = show.ann.open_tab(show.address())
    expect hanging_lists(tab) == ["East: Sea 0–100 cm, Palms 100–180 cm", "West: Market 5–55 cm"]
    expect tab.texts(css("#changes p")) == [
      "“Hills” was withdrawn, and left West. “Palms” came in on East. “Market” moved from East to West.",
    ]
  })
}
