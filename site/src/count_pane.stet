// How the result was reached: who voted, the jury's whole order, and the preferences that were
// skipped.
import fields
import icons { Icon }
import extra/data_table { DataTable }
import ../../share/quorum { quorum }
import ../../share/standing { Standing }
import ../../src/closing { Workings }
import ../../src/exhibitions { Overview }
import ../../src/selection { Selection }
import ./catalog { Catalog }
import ./hung_walls { ranked }

pub view CountPane(show: Overview, chosen: Selection) {
  live reply = Server.closing.workings(show.id)
  live workings = @reply else none
  live voters = Server.closing.voter_names(show.id)

  <div class="sections">
    <dl class="stats">
      <div><dt>"Ballots counted"</dt><dd>"{show.ballot_count}"</dd></div>
      if @workings is some(workings) {
        <div><dt>"Preferences locked in"</dt><dd>{workings.locked_count.with_commas()}</dd></div>
        <div><dt>"Skipped as circles"</dt><dd>{workings.skipped.size.with_commas()}</dd></div>
      }
    </dl>
    if show.ballot_count < quorum {
      <p class="muted">
        "With so few ballots, the voters’ names and the head-to-head preferences are kept back, since they would show how someone voted."
      </p>
    }
    if @voters is some(some(names)) { <Voters names={names}/> }
    <JuryOrder show={show} chosen={chosen}/>
    if @workings is some(workings) and not workings.skipped.is_empty() {
      <SkippedPairs show={show} workings={workings}/>
    }
  </div>
}

view Voters(names: List<Text>) {
  <section class="stack" id="voters">
    <h2>"Who voted"</h2>
    <ul class="facts">
      for at, name in names key at { <li><Icon name={icons.vote}/>{name}</li> }
    </ul>
  </section>
}

data OrderRow { place: Int, title: Text, painter: Text, width: Int, outcome: Text, wall: Text }

OrderRow is fields.Fields

table outcome_text(standing: Standing) -> Str {
  :first(_)  => "Hung as a first work"
  :extra(_)  => "Hung as an extra work"
  :reserve   => "In reserve"
  :withdrawn => "Withdrawn"
}

view JuryOrder(show: Overview, chosen: Selection) {
  live rows = ranked(show.entries, chosen).map(work => OrderRow {
    place: work.place,
    title: work.entry.details.title,
    painter: work.entry.painter,
    width: work.entry.details.width,
    outcome: outcome_text(work.standing),
    wall: if work.standing.wall() is some(at) { show.plan.layout.walls[at].name } else { "" },
  })

  live columns = [
    data_table.column("title", "Painting"),
    data_table.column("painter", "Painter", filter: true),
    data_table.column("outcome", "Outcome", filter: true),
    data_table.column("wall", "Wall", filter: true),
    data_table.column("width", "Width (cm)"),
    data_table.column("place", "Place", cell_class: "card-top"),
  ]
  live table = data_table.table(@rows, row => "{row.place}", @columns, default_sort: "place")

  <section class="stack" id="order">
    <h2>"The jury’s order"</h2>
    <DataTable table={@table} label="The jury’s order"/>
  </section>
}

data SkippedRow { id: Text, winner: Text, loser: Text }

SkippedRow is fields.Fields

view SkippedPairs(show: Overview, workings: Workings) {
  live catalog = Catalog.of(show.entries)
  live rows = workings.skipped.map(pair => SkippedRow {
    id: "{pair.winner_id} {pair.loser_id}",
    winner: @catalog.entry(pair.winner_id).details.title,
    loser: @catalog.entry(pair.loser_id).details.title,
  })

  live columns = [
    data_table.column("winner", "A majority preferred"),
    data_table.column("loser", "Over"),
  ]
  live table = data_table.table(@rows, row => row.id, @columns)

  <section class="stack" id="skipped">
    <hgroup>
      <h2>"Skipped preferences"</h2>
      <p>
        "Each of these would have formed a circle with preferences that were at least as strong."
      </p>
    </hgroup>
    <data_table.Table table={@table} label="Skipped preferences"/>
    <data_table.Footer table={@table} label="Pages of skipped preferences"/>
  </section>
}
