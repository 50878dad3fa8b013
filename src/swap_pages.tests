// How a secretary makes a swap on the page.
import test_tabs { css }
import server/scenarios { becomes_true, wait }
import ./account { joined, signed_in }
import ./examples { crowded, sea_by_the_door, spring }
import ./helpers { hanging_lists, set_up }
import ./main { play }

with scenarios, test_tabs

test "the secretary picks a painting, is offered those that it can be swapped with, and confirms" {
  play(() => {
    show = set_up(sea_by_the_door, :closed)
    (tab, di) = (show.secretary.open_tab(show.address()), show.member(:di).open_tab(show.address()))
    tab.click("Swap Sea")
    expect tab.texts(css("#partners cite")) == ["Boats"]
      and tab.texts(css("#partners .title > span")) == ["on Front"]
    tab.click("Choose Boats")
    expect tab.has_text(
      css("dialog"),
      "“Sea” moves from Door to Front, and “Boats” from Front to Door.",
    )
    expect show.standings()[0] == "Sea first on Door"

    tab.click("Swap them")
    expect tab.count(css("dialog")) == 0
    expect hanging_lists(tab)[..2]
      == ["Front: Sea 0–100 cm, Market 110–170 cm, Rain 180–250 cm", "Door: Boats 10–100 cm"]
    expect becomes_true(15s, () => hanging_lists(di) == hanging_lists(tab))
  })
}

test "the secretary is told if nothing can be swapped with a painting, until something can" {
  play(() => {
    show = set_up(sea_by_the_door, :closed)
    tab = show.secretary.open_tab(show.address())
    tab.click("Swap Hills")
    expect tab.is_visible("Nothing can be swapped with “Hills”.")
    show.cy.send(show.withdrawing("Boats"))

    // Market would fit too, but would leave room on Back for Palms, which is in reserve.
    expect becomes_true(15s, () => tab.texts(css("#partners cite")) == ["Rain"])
    expect not tab.is_visible("Nothing can be swapped with “Hills”.")
    tab.click("Cancel")
    expect tab.count(css("dialog")) == 0
  })
}

test "only a secretary is offered a swap, and only where there's more than one wall" {
  play(() => {
    has_one_wall = each(false, true)
    show = if has_one_wall { set_up(spring, :closed) } else { set_up(sea_by_the_door, :closed) }
    buttons = css("button", text: "Swap")
    expect show.ann.open_tab(show.address()).count(buttons) == 0
    expect show.secretary.open_tab(show.address()).count(buttons)
      == if has_one_wall { 0 } else { 5 }
  })
}

test "a swap is made and listed once, whatever the network does" {
  play(() => {
    show = set_up(sea_by_the_door, :closed)
    tab = show.secretary.open_tab(show.address())
    tab.click("Swap Sea")
    tab.click("Choose Boats")
    tab.set_network(each(:lost_request(1), :lost_reply(1), :repeat(5s)))
    tab.click("Swap them")
    wait(45s)
    expect tab.count(css("dialog")) == 0 and tab.count(css("#changes li")) == 1
    expect show.standings()[0] == "Sea first on Front"
  })
}

test "a swap that another secretary has just made isn't undone, though the page has caught up" {
  play(() => {
    show = set_up(sea_by_the_door, :closed)
    tab = show.secretary.open_tab(show.address())
    tab.click("Swap Sea")
    tab.click("Choose Boats")
    signed_in("admin").send(show.swapping("Sea", "Boats"))
    if each(false, true) {
      expect becomes_true(15s, () => tab.count(css("#changes li")) == 1)
    }

    tab.click("Swap them")
    expect tab.has_text(css("dialog"), "“Sea” has moved to Front since you picked it")
    expect show.standings()[0] == "Sea first on Front"

    tab.click("Back")
    expect becomes_true(15s, () => tab.is_visible("“Sea” is no longer on Door."))
    expect tab.count(css("#partners li")) == 0
  })
}

test "on a phone a swap needs no sideways scrolling, and its buttons aren't printed" {
  play(() => {
    show = set_up(crowded, :closed)
    tab = show.secretary.open_tab(show.address())
    tab.resize(360, 800)
    expect not tab.overflows_horizontally(css("html"))
    for button in [".one-wall:first-child li:first-child", "#partners li:last-child"] {
      tab.click(css("{button} button.small"))
      expect not tab.overflows_horizontally(css("dialog"))
    }

    tab.click("Swap them")
    expect tab.count(css("#changes li")) == 1
    tab.set_printing(true)
    expect not tab.is_visible(css("button", text: "Swap"))
  })
}

test "the guide explains swapping" {
  play(() => {
    tab = joined("ann").open_tab("/how-it-works")
    for rule in ["a secretary can swap two paintings", "would make room for a reserve is refused"] {
      expect tab.has_text(css(".guide"), rule)
    }
  })
}
