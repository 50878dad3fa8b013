// A ballot is saved as it's seen, even if a row is still lifted.
import calls { Edit }
import test_tabs { css }
import server/scenarios
import ./helpers { Show }
import ./main { play }
import ./paintings { Details }
import ./voting
import ./walls { planned }

with scenarios, test_tabs

const dealt: List<Text> = ["Market", "Drums", "Boats", "Hills", "Sea", "Palms", "Rain"]
const rain_fifth: List<Text> = ["Market", "Drums", "Boats", "Hills", "Rain", "Sea", "Palms"]

// Each member's ballot starts in its own order, so the paintings are named to suit Bo's.
fn dealt_to_bo() -> Show {
  show = planned(10, [("Front", 900)])
  blank = Details { title: "Untitled", width: 60 }
  for _ in dealt { _ = show.ann.send(Server.paintings.enter(show.id, blank)) }
  for at, id in show.bo.send(Server.voting.my_ballot(show.id)).ranking {
    _ = show.ann.send(Server.paintings.change(id, Edit.of(blank, Details {
      title: dealt[at],
      width: 60,
    })))
  }

  show.secretary.send(Server.voting.open(show.id))
  show
}

// This is none until Bo has cast a ballot.
fn saved_order(show: Show) -> List<Text>? {
  paper = show.bo.send(Server.voting.my_ballot(show.id))
  if paper.revision == 0 { return none }
  titles = Map.of(show.overview().entries, it => (it.id, it.details.title))
  paper.ranking.map(id => Text(titles[id]))
}

test "a row that's moved by the keys is cast where it is, unless Escape has put it back" {
  set_time_limit(2m)
  (last_key, expected) = each(("", rain_fifth), ("space", rain_fifth), ("escape", dealt))
  play(() => {
    show = dealt_to_bo()
    tab = show.bo.open_tab(show.address())
    expect tab.texts(css("#ballot cite")) == dealt
    tab.focus("Move Rain")
    for key in ["space", "up", "up", last_key] {
      if key != "" { tab.press(key) }
    }

    tab.click("Cast my ballot")
    expect saved_order(show) == expected
    expect tab.texts(css("#ballot cite")) == expected
    expect tab.has_text(css("#ballot"), "This ballot is cast.")
  })
}
