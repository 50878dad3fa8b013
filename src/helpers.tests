// What the scenes share. Each gets its exhibition from `set_up`, as in `set_up(spring, :opened)`,
// and examples.tests has the exhibitions. account.tests and people.tests give it anyone else.
import calls { Edit, ExportCall, Seen }
import codec
import test_tabs { BrowserTab, css }
import server/scenarios { TestClient }
import ../share/measures { Layout, Length }
import ../share/pictures { max_photo, max_thumbnail }
import ./account { joined, signed_in }
import ./closing
import ./examples { Example, Member }
import ./exhibitions { Overview, Plan }
import ./paintings { Details, Entry, Reason }
import ./people { invited }
import ./swaps { Pick }
import ./voting

// ## Setting up an exhibition

// An exhibition on the server, and those who take part in it. `layout` is as it was first planned.
pub data Show {
  id: Text,
  secretary: TestClient,
  ann: TestClient,
  bo: TestClient,
  cy: TestClient,
  layout: Layout,
  ballots: List<(Member, List<Text>)> = [],
}

pub type Step = planned | entered | opened | voted | closed

// Takes the example through each step, up to and including `last`.
pub fn set_up(example: Example, last: Step) -> Show {
  secretary = match example.secretary {
    :admin => signed_in("admin")
    :sam => invited("sam", :secretary).0
  }

  show = Show {
    id: secretary.send(Server.exhibitions.create(example.plan)),
    secretary,
    ann: joined("ann"),
    bo: joined("bo"),
    cy: joined("cy"),
    layout: example.plan.layout,
    ballots: example.ballots,
  }

  for step in Step.all[..=Int(last)] {
    match step {
      :planned => {}
      :entered => for (title, painter, width) in example.paintings {
        _ = show.member(painter).send(show.entering(title, width))
      }
      :opened => show.open()
      :voted => show.vote()
      :closed => show.close()
    }
  }

  show
}

// Di and Eve are invited when they're first needed.
pub fn Show.member(self, who: Member) -> TestClient {
  match who {
    :ann => copy @ann
    :bo => copy @bo
    :cy => copy @cy
    :di | :eve => {
      everyone = @secretary.send(Server.people.list())
      has_joined = everyone.any(it => it.email == "{who.name}@example.com")
      if has_joined { signed_in(who.name) } else { joined(who.name) }
    }
  }
}

pub fn Show.open(self) { @secretary.send(Server.voting.open(@id)) }

// Gets in enough ballots to close on.
fn Show.vote(self) {
  if @ballots.is_empty() {
    ids = @overview().entries.map(entry => entry.id)
    for number in 0..5 {
      joined("judge{number}").send(Server.voting.cast(@id, ids, Seen.of(0)))
    }
  } else {
    @cast_all()
    @reach_quorum()
  }
}

// Casts the ballots that the example gives these members.
pub fn Show.cast(self, voters: [Member]) {
  for (voter, titles) in @ballots {
    if voters.has(voter) {
      @member(voter).send(@casting(titles.map(title => title[..])))
    }
  }
}

pub fn Show.cast_all(self) { @cast(Member.all) }

// Invites judges until five ballots are in. They come in twos that rank in opposite orders, so they
// change no majority.
pub fn Show.reach_quorum(self) {
  ids = @overview().entries.map(entry => entry.id)
  for number in @overview().ballot_count..5 by 2 {
    joined("judge{number}").send(Server.voting.cast(@id, ids, Seen.of(0)))
    joined("judge{number + 1}").send(Server.voting.cast(@id, ids.reversed(), Seen.of(0)))
  }
}

// Closes the vote on the walls as they are now.
pub fn Show.close(self) {
  @secretary.send(Server.closing.close(@id, Seen.of(@overview().plan.layout)))
}

// ## Requests, for anyone to send

pub fn Show.casting(self, titles: [Str], seen_revision: Int = 0) -> ExportCall<()> {
  Server.voting.cast(@id, titles.map(title => @entry(title).id), Seen.of(seen_revision))
}

pub fn Show.entering(self, title: Str, width: Length) -> ExportCall<Text> {
  Server.paintings.enter(@id, Details { title, width })
}

pub fn Show.withdrawing(self, title: Str) -> ExportCall<()> {
  Server.paintings.withdraw(@entry(title).id)
}

pub fn Show.withdrawing_for(self, title: Str, reason: Reason) -> ExportCall<()> {
  Server.paintings.withdraw_as_secretary(@entry(title).id, reason)
}

// The painting, and the wall that it's on now, or the first if it isn't hung.
pub fn Show.pick(self, title: Str) -> Pick {
  painting_id = @entry(title).id
  placings = @overview().selection?.placings else []
  wall = placings.first_where(it => it.painting_id == painting_id)?.standing.wall() else 0
  Pick { painting_id, wall }
}

pub fn Show.swapping(self, one: Str, other: Str) -> ExportCall<()> {
  Server.swaps.swap(@id, @pick(one), @pick(other))
}

// This has seen the walls as they were first planned.
pub fn Show.closing_vote(self) -> ExportCall<()> { Server.closing.close(@id, Seen.of(@layout)) }

pub fn Show.replanning(self, change: fn(edit Layout)) -> ExportCall<Plan> {
  saved = @overview().plan
  var edited = copy saved
  change(edit edited.layout)
  Server.exhibitions.change(@id, Edit.of(saved, edited))
}

// ## Reading it back

pub fn Show.address(self) -> Text { "/exhibitions/{@id}" }

pub fn Show.overview(self) -> Overview { @secretary.send(Server.exhibitions.one(@id)) }

pub fn Show.entry(self, title: Str) -> Entry {
  entries = @overview().entries
  copy entries.first_where(entry => entry.details.title == title) else panic("it isn't entered")
}

// In the jury's order, as in "Sea first", or "Sea first on East" if there are several walls.
pub fn Show.standings(self) -> List<Text> {
  overview = @overview()
  titles = Map.of(overview.entries, entry => (entry.id, entry.details.title))
  placings = overview.selection?.placings else panic("the vote isn't closed")
  walls = overview.plan.layout.walls
  on = walls.map(wall => if walls.size > 1 { " on {wall.name}" } else { Text("") })
  placings.map(it => {
    title = titles.get(it.painting_id) else panic("only entries are placed")
    match it.standing {
      :first(wall) => "{title} first{on[wall]}"
      :extra(wall) => "{title} extra{on[wall]}"
      :reserve => "{title} reserve"
      :withdrawn => "{title} withdrawn"
    }
  })
}

// What the secretary is told. A refusal has to leave everything as it was.
pub fn Show.refusal(self, call: ExportCall<()>) -> Text {
  before = @overview()
  @secretary.send(call) catch e {
    expect @overview() == before
    return e.message
  }

  panic("it wasn't refused")
}

// Each wall's name and hanging list, as in "Door: Hills 0–100 cm".
pub fn hanging_lists(tab: BrowserTab) -> List<Text> {
  names = tab.texts(css(".one-wall h2"))
  List.filled_by(names.size, at => {
    wall = ".one-wall:nth-child({at + 1})"
    (titles, spans) = (tab.texts(css("{wall} cite")), tab.texts(css("{wall} .number")))
    "{names[at]}: {List.filled_by(titles.size, row => "{titles[row]} {spans[row]}").join(", ")}"
  })
}

// ## Pictures

pub const pixel = codec.from_base64(
  "iVBORw0KGgoAAAANSUhEUgAAAAEAAAABCAYAAAAfFcSJAAAADUlEQVR42mP8z8DwHwAFBQIAX8jx0gAAAABJRU5ErkJggg=="
) else panic("that's base64")

// 32 pixels wide and 16 high, with nothing in it but the picture.
pub const plain_jpeg: [u8] = embed "golden/red_and_blue.jpg"

pub fn picture(bytes: [u8] = pixel) -> calls.Upload<max_photo> {
  calls.Upload { client_file_name: "a.png", client_content_type: "image/png", bytes }
}

pub fn thumbnail(bytes: [u8] = pixel) -> calls.Upload<max_thumbnail> {
  calls.Upload { client_file_name: "a.png", client_content_type: "image/png", bytes }
}
