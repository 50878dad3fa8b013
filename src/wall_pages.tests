// What members see of the walls, the reserves and the drawings.
import test_tabs { css }
import server/scenarios { becomes_true }
import ./account { joined }
import ./examples { crowded, spring, three_walls, with_a_nook }
import ./helpers { hanging_lists, set_up }
import ./main { play }
import ./paintings { Details }

with scenarios, test_tabs

test "members see the walls' names and widths, and after the close what hangs on each" {
  play(() => {
    show = set_up(three_walls, :voted)
    tab = show.bo.open_tab(show.address())
    expect tab.texts(css(".facts li"))[..3] == ["Front: 200 cm", "Door: 100 cm", "Back: 160 cm"]

    show.close()
    expect becomes_true(15s, () => tab.count(css(".one-wall")) == 3)
    expect hanging_lists(tab) == [
      "Front: Market 5–65 cm, Boats 75–145 cm, Rain 155–195 cm",
      "Door: Hills 0–100 cm",
      "Back: Sea 20–140 cm",
    ]
    expect tab.texts(css(".one-wall hgroup p")) == [
      "190 cm of 200 cm used, 10 cm left over",
      "100 cm of 100 cm used, 0 cm left over",
      "120 cm of 160 cm used, 40 cm left over",
    ]
    expect tab.texts(css(".wall .place")) == ["2", "4", "6", "3", "1"]
    expect tab.texts(css(".stats dd")) == ["5 of 7", "4", "410 cm", "50 cm"]
    expect tab.texts(css("#hung .badge")) == ["Extra work", "Yours"]
    expect tab.texts(css("#reserves cite")) == ["Drums", "Palms"]

    tab.click("The count")
    expect tab.texts(css("#order tbody tr > *")).chunks(6).map(row => row[3])
      == ["Back", "Front", "Door", "Front", "", "Front", ""]
  })
}

test "an empty wall says so, and counts toward what's left over" {
  play(() => {
    show = set_up(with_a_nook, :closed)
    tab = show.cy.open_tab(show.address())
    expect hanging_lists(tab) == ["East: Sea 20–80 cm", "West: Hills 20–80 cm", "Nook: "]
    expect tab.texts(css(".one-wall:nth-child(3) > p")) == ["This wall is empty."]
    expect tab.count(css(".one-wall > p")) == 1
    expect tab.texts(css(".stats dd")) == ["2 of 3", "2", "120 cm", "130 cm"]
    expect tab.texts(css("#reserves cite")) == ["Boats"]
  })
}

test "the guide explains which wall a work goes on" {
  play(() => {
    tab = joined("ann").open_tab("/how-it-works")
    for rule in ["leaves the least room", "never shuffled", "on the wall just vacated"] {
      expect tab.has_text(css(".guide"), rule)
    }
  })
}

// ## The drawings

fn is_near(pixels: F64, expected: F64) -> Bool { (pixels - expected).abs() < 0.5 }

test "the walls are drawn to one scale, on a desk, on a phone and on paper" {
  play(() => {
    show = set_up(with_a_nook, :closed)
    tab = show.cy.open_tab(show.address())
    for (width, is_printing) in [(1280, false), (360, false), (720, true)] {
      tab.resize(width, 800)
      tab.set_printing(is_printing)
      [east, west, nook] = tab.bounding_boxes(css(".wall .hung")) else panic("it has three walls")
      expect east.width > 200.0 and is_near(west.width, east.width)
      expect is_near(nook.width, east.width / 2.0)

      // Sea hangs from 20 to 80 cm of East's 100, so its number is in the middle.
      sea = tab.bounding_boxes(css(".wall .place"))[0]
      expect is_near(sea.x + sea.width / 2.0, east.x + east.width / 2.0)
    }
  })
}

test "on a phone the numbers are legible and apart, and only the drawings scroll" {
  play(() => {
    show = set_up(crowded, :closed)
    show.ann.send(show.withdrawing("Study"))
    tab = show.ann.open_tab(show.address())
    tab.resize(360, 800)
    numbers = tab.bounding_boxes(css(".wall .place"))
    expect numbers.size == 29 and numbers.all(it => it.width >= 7.0 and it.height >= 14.0)
    for at in 1..numbers.size { expect not numbers[at].overlaps(numbers[at - 1]) }
    expect not tab.overflows_horizontally(css("html"))
    expect tab.overflows_horizontally(css(".one-wall:first-child .scroller"))

    tab.set_printing(true)
    expect tab.bounding_boxes(css(".wall .room")).all(it => it.x + it.width <= 360.0)
  })
}

// Nobody can correct a height once the vote has opened.
test "one painter's mistyped height doesn't squash the drawing of the wall" {
  play(() => {
    show = set_up(spring, :planned)
    sea = Details { title: "Sea", width: 100, height: 8_000 }
    _ = show.ann.send(Server.paintings.enter(show.id, sea))
    _ = show.bo.send(show.entering("Boats", 90))
    show.open()
    show.cy.send(show.casting(["Sea", "Boats"]))
    show.reach_quorum()
    show.close()

    tab = show.bo.open_tab(show.address())
    tab.resize(1280, 800)
    expect tab.bounding_box(css(".wall .hung")).width > 300.0
    expect tab.has_text(css("#hung"), "100 × 8,000 cm")
  })
}
