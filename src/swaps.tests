// Which swaps are taken, and what they do. swap_pages.tests has the dialog that makes one.
import calls { Edit }
import tasks
import test_tabs { css }
import server/scenarios { anonymous, kill, start, wait }
import ./account { signed_in }
import ./examples { Example, plan_with, sea_by_the_door, spring, two_untitled }
import ./exhibitions
import ./helpers { Show, hanging_lists, set_up }
import ./main { play }
import ./paintings

with scenarios

test "the lists, the drawings and the count follow a swap, and members see who made it"
    with test_tabs {
  play(() => {
    show = set_up(sea_by_the_door, :closed)
    show.secretary.send(show.swapping("Boats", "Sea"))
    tab = show.member(:di).open_tab(show.address())
    expect hanging_lists(tab) == [
      "Front: Sea 0–100 cm, Market 110–170 cm, Rain 180–250 cm",
      "Door: Boats 10–100 cm",
      "Back: Hills 30–150 cm",
    ]
    expect tab.texts(css(".one-wall hgroup p"))[0] == "250 cm of 250 cm used, 0 cm left over"
    expect tab.texts(css(".wall .place")) == ["1", "4", "5", "3", "2"]
    expect tab.texts(css("#changes p")) == [
      "“Sea” moved from Door to Front. “Boats” moved from Front to Door.",
      "Swapped by sam, as secretary.",
    ]

    tab.click("The count")
    expect tab.texts(css("#order tbody tr > *"))[..6]
      == ["Sea", "ann", "Hung as a first work", "Front", "100", "1"]
  })
}

test "a later withdrawal finds a swapped painting on its new wall, and a restart changes nothing"
    with test_tabs {
  play(() => {
    show = set_up(sea_by_the_door, :closed)
    show.secretary.send(show.swapping("Sea", "Boats"))
    wait(1h)
    show.cy.send(show.withdrawing("Boats"))
    seen = show.overview()
    kill()
    start([])
    expect show.overview() == seen and show.standings()[6] == "Palms extra on Door"

    tab = show.bo.open_tab(show.address())
    expect hanging_lists(tab)[1] == "Door: Palms 0–110 cm"
    expect tab.texts(css("#changes p")) == [
      "“Boats” was withdrawn, and left Door. “Palms” came in on Door.",
      "“Sea” moved from Door to Front. “Boats” moved from Front to Door.",
      "Swapped by sam, as secretary.",
    ]
    expect tab.texts(css("#changes small")) == ["Mar 1, 2027, 10:00 AM", "Mar 1, 2027, 9:00 AM"]
  })
}

// README.md warns that the record doesn't tell the two apart.
test "two paintings with one title are swapped and withdrawn as themselves" with test_tabs {
  play(() => {
    show = set_up(two_untitled, :closed)
    (sam, ids) = (show.secretary, show.overview().entries.map(it => it.id))
    (anns, cys) = (Pick { painting_id: ids[0], wall: 1 }, Pick { painting_id: ids[2], wall: 0 })
    sam.send(Server.swaps.swap(show.id, anns, cys))
    wait(1h)
    sam.send(Server.paintings.withdraw_as_secretary(cys.painting_id, "Damaged"))
    _ = sam.send(Server.account.rename(Edit.of("sam", "Samuel")))

    di = show.member(:di).open_tab(show.address())
    expect hanging_lists(di) == [
      "Front: Untitled 0–100 cm, Market 110–170 cm, Rain 180–250 cm",
      "Door: Palms 0–110 cm",
      "Back: Hills 30–150 cm",
    ]
    expect di.texts(css("#hung .words > small > :first-child"))[0] == "ann"
    expect di.texts(css("#changes h2, #changes p, #changes small")) == [
      "Since the vote closed",
      "“Untitled” was withdrawn, and left Door. “Palms” came in on Door.",
      "Withdrawn by Samuel, as secretary: “Damaged”",
      "Mar 1, 2027, 10:00 AM",
      "“Untitled” moved from Door to Front. “Untitled” moved from Front to Door.",
      "Swapped by Samuel, as secretary.",
      "Mar 1, 2027, 9:00 AM",
    ]

    di.click("Paintings")
    expect di.texts(css(".withdrawn .caption > :not(small), .badge"))
      == ["Untitled", "cy", "Withdrawn"]
  })
}

test "a withdrawal can make room for a swap, after which a first is still a first" with test_tabs {
  play(() => {
    show = set_up(sea_by_the_door, :closed)
    expect show.refusal(show.swapping("Sea", "Market"))
      == "Front would need 280 cm, and has only 250 cm."
    show.cy.send(show.withdrawing("Boats"))
    show.secretary.send(show.swapping("Sea", "Market"))
    expect show.standings() == [
      "Sea first on Front", "Hills first on Back", "Boats withdrawn", "Market extra on Door",
      "Rain first on Front", "Drums reserve", "Palms reserve",
    ]
    expect hanging_lists(show.ann.open_tab(show.address()))[..2]
      == ["Front: Sea 35–135 cm, Rain 145–215 cm", "Door: Market 25–85 cm"]
  })
}

test "a swap needs two of the exhibition's paintings that hang on different walls, and fit" {
  play(() => {
    show = set_up(sea_by_the_door, :closed)
    for (one, other, reason) in [
      ("Sea", "Hills", "Door would need 120 cm, and has only 110 cm."),
      ("Boats", "Rain", "Choose two paintings that hang on different walls."),
      ("Sea", "Sea", "Choose two paintings that hang on different walls."),
      ("Sea", "Palms", "“Palms” is in reserve, so it can’t be swapped."),
    ] {
      expect show.refusal(show.swapping(one, other)) == reason
      expect show.refusal(show.swapping(other, one)) == reason
    }

    elsewhere = Show { ..show, id: show.secretary.send(Server.exhibitions.create(spring.plan)) }
    _ = show.cy.send(elsewhere.entering("Sky", 90))
    expect show.refusal(Server.swaps.swap(show.id, show.pick("Sea"), elsewhere.pick("Sky")))
      == "“Sky” isn’t in this exhibition."

    swapping = show.swapping("Sea", "Boats")
    show.cy.send(show.withdrawing("Boats"))
    expect show.refusal(swapping) == "“Boats” has been withdrawn, so it can’t be swapped."
  })
}

test "only a secretary swaps, and only once the vote is closed" {
  play(() => {
    show = set_up(sea_by_the_door, :voted)
    expect show.refusal(show.swapping("Sea", "Boats")) == "The vote is still open."
    show.close()
    expect show.ann.post_call(show.swapping("Sea", "Boats")).status() == 403
    expect anonymous().post_call(show.swapping("Sea", "Boats")).status() == 401
    expect show.overview().selection?.changes.size == 0
  })
}

test "swapping the same two again puts them back, and both swaps are listed" {
  play(() => {
    show = set_up(sea_by_the_door, :closed)
    at_the_close = show.standings()
    for _ in 0..2 { show.secretary.send(show.swapping("Sea", "Boats")) }
    expect show.standings() == at_the_close and show.overview().selection?.changes.size == 2
  })
}

test "a swap is refused if either painting has left the wall where the secretary saw it" {
  play(() => {
    show = set_up(sea_by_the_door, :closed)
    show.cy.send(show.withdrawing("Boats"))
    late = [show.swapping("Market", "Hills"), show.swapping("Hills", "Market")]
    show.secretary.send(show.swapping("Rain", "Hills"))
    for call in late {
      expect show.refusal(call)
        == "“Hills” has moved to Front since you picked it, so your swap wasn’t made."
    }
  })
}

test "a swap that would make room for a reserve is refused" {
  play(() => {
    example = Example {
      plan: plan_with([("East", 100), ("West", 100)], 0),
      paintings: [("Sea", :ann, 40), ("Hills", :bo, 40), ("Boats", :cy, 60), ("Rain", :di, 60)],
    }

    show = set_up(example, :closed)
    expect show.refusal(show.swapping("Sea", "Boats"))
      == "That swap would make room for “Rain”, which is in reserve. Works aren’t shuffled to make room."
  })
}

// README.md warns of this.
test "a swap of equal widths is refused for a reserve that fits only with an extra down"
    with test_tabs {
  play(() => {
    example = Example {
      plan: plan_with([("East", 80), ("West", 100)], 0),
      paintings: [("Sea", :ann, 50), ("Hills", :bo, 50), ("Drums", :cy, 70), ("Market", :ann, 50)],
      secretary: :sam,
    }

    show = set_up(example, :closed)
    expect show.refusal(show.swapping("Sea", "Market"))
      == "That swap would make room for “Drums”, which is in reserve. Works aren’t shuffled to make room."
    expect show.standings()[3] == "Market extra on West"
    expect hanging_lists(show.bo.open_tab(show.address()))
      == ["East: Sea 15–65 cm", "West: Hills 0–50 cm, Market 50–100 cm"]
  })
}

test "of two secretaries who swap the same two at once, just one does" {
  play(() => {
    show = set_up(sea_by_the_door, :closed)
    racers = [
      (copy show.secretary, show.swapping("Sea", "Boats")),
      (signed_in("admin"), show.swapping("Boats", "Sea")),
    ]
    simulate(only: [], () => {
      statuses = tasks.map_index(2, i => racers[i].0.post_call(racers[i].1).status())
      expect statuses.count(it => it == 200) == 1 and show.overview().selection?.changes.size == 1
      expect show.standings()[0] == "Sea first on Front"
    })
  })
}

test "a swap that races a withdrawal is either made before it, or refused" {
  play(() => {
    show = set_up(sea_by_the_door, :closed)
    racers = [
      (copy show.secretary, show.swapping("Sea", "Boats")),
      (copy show.cy, show.withdrawing("Boats")),
    ]
    simulate(only: [], () => {
      statuses = tasks.map_index(2, i => racers[i].0.post_call(racers[i].1).status())
      (is_swapped, standings) = (statuses[0] == 200, show.standings())
      expect statuses[1] == 200 and standings[2] == "Boats withdrawn"
      expect standings[0] == if is_swapped { "Sea first on Front" } else { "Sea first on Door" }
      expect standings[6] == if is_swapped { "Palms extra on Door" } else { "Palms reserve" }
    })
  })
}
