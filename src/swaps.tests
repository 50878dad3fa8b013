// Swaps, in an exhibition that the owner worked out by hand.
import test_tabs { css }
import server/scenarios
import ./account { signed_in }
import ./helpers { Show }
import ./main { play }
import ./people { invited }
import ./wall_pages { hanging_lists }
import ./walls { counted, judged, planned }

with scenarios

// Its secretary is Sam. At the close, Sea is on Door and Hills on Back. Front has Boats, Market and
// Rain, of which Market is an extra.
pub fn sea_by_the_door() -> Show {
  show = planned(10, [("Front", 250), ("Door", 110), ("Back", 180)])
  judged(Show { ..show, secretary: invited("sam", :secretary).0 }, [
    ("Sea", :ann, 100),
    ("Hills", :bo, 120),
    ("Boats", :cy, 90),
    ("Market", :ann, 60),
    ("Rain", :di, 70),
    ("Drums", :eve, 200),
    ("Palms", :bo, 110),
  ])
}

test "the lists, the drawings and the count follow a swap, and members see who made it"
    with test_tabs {
  play(() => {
    show = counted(sea_by_the_door())
    show.secretary.send(show.swapping("Boats", "Sea"))
    tab = signed_in("di").open_tab(show.address())
    expect hanging_lists(tab) == [
      "Front: Sea 0–100 cm, Market 110–170 cm, Rain 180–250 cm",
      "Door: Boats 10–100 cm",
      "Back: Hills 30–150 cm",
    ]
    expect tab.texts(css(".one-wall hgroup p"))[0] == "250 cm of 250 cm used, 0 cm left over"
    expect tab.texts(css(".wall .place")) == ["1", "4", "5", "3", "2"]
    expect tab.texts(css("#changes p")) == [
      "“Sea” moved from Door to Front. “Boats” moved from Front to Door.",
      "Swapped by sam, as secretary.",
    ]

    tab.click("The count")
    expect tab.texts(css("#order tbody tr > *"))[..6]
      == ["Sea", "ann", "Hung as a first work", "Front", "100", "1"]
  })
}
