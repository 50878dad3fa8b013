// The result: the wall, a list to hang it from, and the reserves.
import icons { Icon }
import locale
import ../../share/measures { Wall }
import ../../src/exhibitions { Overview }
import ../../src/selection { Change, Move, Selection }
import ./entry_rows { EntryLine, WithdrawalNotice }
import ./plan_parts { cm }
import ./wall_drawing { WallDrawing }
import ./wall_plan { WallPlan, ranked }

pub view WallPane(show: Overview, chosen: Selection) {
  live plan =
    WallPlan(show.plan.layout.walls[0], show.plan.layout.gap, ranked(show.entries, chosen))

  <div class="sections">
    <div class="stack">
      <WallDrawing plan={@plan}/>
      <Totals plan={@plan}/>
    </div>
    <div class="with-aside">
      <HangingList plan={@plan}/>
      <aside class="sections">
        <Reserves plan={@plan}/>
        if not chosen.changes.is_empty() { <Changes show={show} changes={chosen.changes}/> }
        <EarlierChanges show={show} changes={chosen.changes}/>
      </aside>
    </div>
  </div>
}

view Totals(plan: WallPlan) {
  <dl class="stats">
    <div>
      <dt>"Paintings hung"</dt>
      <dd>"{plan.spots.size} of {plan.spots.size + plan.reserves.size}"</dd>
    </div>
    <div>
      <dt>"Painters shown"</dt><dd>"{plan.spots.count(it => it.work.standing is :first(_))}"</dd>
    </div>
    <div><dt>"Wall used, with gaps"</dt><dd>{cm(plan.used)}</dd></div>
    <div><dt>"Left over"</dt><dd>{cm(plan.wall.width - plan.used)}</dd></div>
  </dl>
}

view HangingList(plan: WallPlan) {
  <section class="stack" id="hung">
    <div class="row">
      <hgroup>
        <h2>"From left to right"</h2>
        <p>"Numbered by the jury’s order, and measured from the wall’s left end."</p>
      </hgroup>
      <button class="ghost end screen-only wide-only" on.click={Window.print()}>
        <Icon name={icons.printer}/>"Print"
      </button>
    </div>
    if plan.spots.is_empty() { <p class="empty">"There’s nothing left to hang."</p> }
    <ol class="list">
      for spot in plan.spots key spot.work.id {
        entry = spot.work.entry
        <li>
          <EntryLine entry={entry} place={spot.work.place}>
            if entry.is_mine { <span class="badge primary">"Yours"</span> }
            if spot.work.standing is :extra(_) { <span class="badge">"Extra work"</span> }
          </EntryLine>
          <span class="number muted">
            "{spot.left.with_commas()}–{cm(spot.left + entry.details.width)}"
          </span>
        </li>
      }
    </ol>
  </section>
}

view Reserves(plan: WallPlan) {
  <section class="stack" id="reserves">
    <hgroup>
      <h2>"In reserve"</h2>
      <p>
        "Each needs its own width and a {cm(plan.gap)} gap. If room opens up, painters who have nothing hung come first."
      </p>
    </hgroup>
    if plan.reserves.is_empty() { <p class="empty">"No painting is waiting."</p> }
    <ol class="list">
      for work in plan.reserves {
        <li>
          <EntryLine entry={work.entry} place={work.place}>
            if work.entry.is_mine { <span class="badge primary">"Yours"</span> }
          </EntryLine>
        </li>
      }
    </ol>
  </section>
}

view Changes(show: Overview, changes: List<Change>) {
  <section class="stack" id="changes">
    <h2>"Since the vote closed"</h2>
    <ol class="list">
      for change in changes.reversed() {
        <li>
          <div>
            <p>{describe(show, change)}</p>
            if show.entries.first_where(it => it.id == change.withdrawn)?.notice is some(notice) {
              <WithdrawalNotice notice={notice}/>
            }
            <small>{locale.date_time(change.at)}</small>
          </div>
        </li>
      }
    </ol>
  </section>
}

// What a secretary withdrew before the count never reached the wall, but may have changed who did.
view EarlierChanges(show: Overview, changes: List<Change>) {
  live left_out = show.entries.filter(entry => {
    entry.notice is not none and not changes.any(it => it.withdrawn == entry.id)
  })

  if not @left_out.is_empty() {
    <section class="stack" id="earlier-changes">
      <h2>"During the vote"</h2>
      <ul class="list">
        for entry in @left_out {
          <li>
            <div>
              <p>"“{entry.details.title}” was left out of the count."</p>
              if entry.notice is some(notice) { <WithdrawalNotice notice={notice}/> }
            </div>
          </li>
        }
      </ul>
    </section>
  }
}

fn describe(show: Overview, change: Change) -> Text {
  withdrawn = quoted_title(show, change.withdrawn)
  var text = match change.vacated {
    some(wall) => "{withdrawn} was withdrawn, and left {show.plan.layout.walls[wall].name}."
    none => "{withdrawn} was withdrawn from the reserves."
  }

  // What came in is told first, since it's why anything else had to go.
  for move in change.moves.sorted_by(it => it.from is not none) {
    text.add(" {quoted_title(show, move.painting_id)} {journey(show.plan.layout.walls, move)}.")
  }

  text
}

fn journey(walls: [Wall], move: Move) -> Text {
  match (move.from, move.to) {
    (none, some(to)) => "came in on {walls[to].name}"
    (some(from), some(to)) => "moved from {walls[from].name} to {walls[to].name}"
    (some(from), none) => "left {walls[from].name}, giving way to another member’s first work"
    (none, none) => panic("a move is to or from a wall")
  }
}

fn quoted_title(show: Overview, id: Str) -> Text {
  entry = show.entries.first_where(it => it.id == id) else panic("only entries are hung")
  "“{entry.details.title}”"
}
