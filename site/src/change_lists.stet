// What members are told of withdrawals and swaps, beside the walls.
import locale
import ../../share/measures { Wall }
import ../../src/exhibitions { Overview }
import ../../src/selection { Change, Move }
import ./catalog { Catalog, quoted_title }
import ./entry_rows { WithdrawalNotice }

pub view ChangeLists(show: Overview, changes: List<Change>) {
  <aside class="sections">
    if not changes.is_empty() { <SinceTheClose show={show} changes={changes}/> }
    <DuringTheVote show={show} changes={changes}/>
  </aside>
}

view SinceTheClose(show: Overview, changes: List<Change>) {
  live catalog = Catalog.of(show.entries)
  live walls = show.plan.layout.walls

  <section class="stack" id="changes">
    <h2>"Since the vote closed"</h2>
    <ol class="list">
      for change in changes.reversed() key change.event.id {
        <li>
          <div>
            match change.event.act {
              :withdrawal(id) => {
                <p>{describe_withdrawal(@catalog, @walls, id, change)}</p>
                if @catalog.entry(id).notice is some(notice) { <WithdrawalNotice notice={notice}/> }
              }
              :swap(_, _, secretary) => {
                <p>{describe_moves(@catalog, @walls, change.moves)}</p>
                <p>"Swapped by " <bdi>{secretary}</bdi> ", as secretary."</p>
              }
            }
            <small>{locale.date_time(change.event.at)}</small>
          </div>
        </li>
      }
    </ol>
  </section>
}

// What a secretary withdrew before the count never reached the wall, but may have changed who did.
view DuringTheVote(show: Overview, changes: List<Change>) {
  live left_out = show.entries.filter(entry => {
    entry.notice is not none and not changes.any(it => it.event.act == :withdrawal(entry.id))
  })

  if not @left_out.is_empty() {
    <section class="stack" id="earlier-changes">
      <h2>"During the vote"</h2>
      <ul class="list">
        for entry in @left_out {
          <li>
            <div>
              <p>"{quoted_title(entry)} was left out of the count."</p>
              if entry.notice is some(notice) { <WithdrawalNotice notice={notice}/> }
            </div>
          </li>
        }
      </ul>
    </section>
  }
}

fn describe_withdrawal(catalog: Catalog, walls: [Wall], id: Str, change: Change) -> Text {
  withdrawn = quoted_title(catalog.entry(id))
  text = match change.vacated {
    some(wall) => "{withdrawn} was withdrawn, and left {walls[wall].name}."
    none => "{withdrawn} was withdrawn from the reserves."
  }

  if change.moves.is_empty() { return text }
  "{text} {describe_moves(catalog, walls, change.moves)}"
}

// What came in is told first, since it's why anything else had to go.
fn describe_moves(catalog: Catalog, walls: [Wall], moves: [Move]) -> Text {
  moves
    .sorted_by(move => move.from is not none)
    .map(move => "{quoted_title(catalog.entry(move.painting_id))} {journey(walls, move)}.")
    .join(" ")
}

fn journey(walls: [Wall], move: Move) -> Text {
  match (move.from, move.to) {
    (none, some(to)) => "came in on {walls[to].name}"
    (some(from), some(to)) => "moved from {walls[from].name} to {walls[to].name}"
    (some(from), none) => "left {walls[from].name}, giving way to another member’s first work"
    (none, none) => panic("a move is to or from a wall")
  }
}
