// What the scenes share: a small cooperative, and the steps of an exhibition.
import calls { Edit, ExportCall, Seen }
import server/scenarios { TestClient }
import ../share/measures { Gap, Layout, Length, Wall, one_wall }
import ./account { joined, signed_in }
import ./closing
import ./exhibitions { Overview, Plan }
import ./paintings { Details, Entry, Reason }
import ./swaps { Pick }
import ./voting

// An exhibition, and those who take part in it.
pub data Show {
  id: Text,
  secretary: TestClient,
  ann: TestClient,
  bo: TestClient,
  cy: TestClient,
  layout: Layout = spring.layout,
}

pub const spring = Plan { title: "Spring", layout: one_wall(300, gap: 10), entry_limit: 2 }

pub fn walls_of(walls: [(Str, Length)], gap: Gap) -> Layout {
  Layout {
    walls: List.filled_by(walls.size, id => Wall { id, name: walls[id].0, width: walls[id].1 }),
    gap,
  }
}

pub fn open_for_entries() -> Show {
  secretary = signed_in("admin")
  id = secretary.send(Server.exhibitions.create(spring))
  Show { id, secretary, ann: joined("ann"), bo: joined("bo"), cy: joined("cy") }
}

pub fn open_for_votes() -> Show {
  show = open_for_entries()
  _ = show.ann.send(show.entering("Sea", 100))
  _ = show.ann.send(show.entering("Market", 60))
  _ = show.bo.send(show.entering("Boats", 90))
  _ = show.bo.send(show.entering("Drums", 50))
  _ = show.cy.send(show.entering("Hills", 70))
  show.secretary.send(Server.voting.open(show.id))
  show
}

// The jury's order is Sea, Market, Boats, Hills, Drums. The first works take 280 cm with their
// gaps, which leaves Market and Drums in reserve.
pub fn closed() -> Show {
  show = open_for_votes()
  show.cast_all()
  show.reach_quorum()
  show.secretary.send(show.closing_vote())
  show
}

pub fn Show.closing_vote(self) -> ExportCall<()> { Server.closing.close(@id, Seen.of(@layout)) }

pub fn Show.replanning(self, change: fn(edit Layout)) -> ExportCall<Plan> {
  saved = @overview().plan
  var edited = copy saved
  change(edit edited.layout)
  Server.exhibitions.change(@id, Edit.of(saved, edited))
}

pub fn Show.cast_all(self) {
  @ann.send(@casting(["Boats", "Hills", "Drums"]))
  @bo.send(@casting(["Sea", "Market", "Hills"]))
  @cy.send(@casting(["Sea", "Market", "Boats", "Drums"]))
}

// Invites judges until five ballots are in. They come in twos that rank in opposite orders, so they
// change no majority.
pub fn Show.reach_quorum(self) {
  ids = @overview().entries.map(entry => entry.id)
  for number in @overview().ballot_count..5 by 2 {
    joined("judge{number}").send(Server.voting.cast(@id, ids, Seen.of(0)))
    joined("judge{number + 1}").send(Server.voting.cast(@id, ids.reversed(), Seen.of(0)))
  }
}

// In the jury's order, as in "Sea first", or "Sea first on East" if there are several walls.
pub fn Show.standings(self) -> List<Text> {
  overview = @overview()
  titles = Map.of(overview.entries, entry => (entry.id, entry.details.title))
  placings = overview.selection?.placings else panic("the vote isn't closed")
  walls = overview.plan.layout.walls
  on = walls.map(wall => if walls.size > 1 { " on {wall.name}" } else { Text("") })
  placings.map(it => {
    title = titles.get(it.painting_id) else panic("only entries are placed")
    match it.standing {
      :first(wall) => "{title} first{on[wall]}"
      :extra(wall) => "{title} extra{on[wall]}"
      :reserve => "{title} reserve"
      :withdrawn => "{title} withdrawn"
    }
  })
}

pub fn Show.casting(self, titles: [Str], seen_revision: Int = 0) -> ExportCall<()> {
  Server.voting.cast(@id, titles.map(title => @entry(title).id), Seen.of(seen_revision))
}

pub fn Show.address(self) -> Text { "/exhibitions/{@id}" }

pub fn Show.entering(self, title: Str, width: Length) -> ExportCall<Text> {
  Server.paintings.enter(@id, Details { title, width })
}

pub fn Show.withdrawing(self, title: Str) -> ExportCall<()> {
  Server.paintings.withdraw(@entry(title).id)
}

pub fn Show.withdrawing_for(self, title: Str, reason: Reason) -> ExportCall<()> {
  Server.paintings.withdraw_as_secretary(@entry(title).id, reason)
}

// The painting, and the wall that it's on now, or the first if it isn't hung.
pub fn Show.pick(self, title: Str) -> Pick {
  painting_id = @entry(title).id
  placings = @overview().selection?.placings else []
  wall = placings.first_where(it => it.painting_id == painting_id)?.standing.wall() else 0
  Pick { painting_id, wall }
}

pub fn Show.swapping(self, one: Str, other: Str) -> ExportCall<()> {
  Server.swaps.swap(@id, @pick(one), @pick(other))
}

pub fn Show.overview(self) -> Overview { @secretary.send(Server.exhibitions.one(@id)) }

pub fn Show.entry(self, title: Str) -> Entry {
  entries = @overview().entries
  copy entries.first_where(entry => entry.details.title == title) else panic("it isn't entered")
}
