// The result: each wall with a list to hang it from, and the reserves.
import icons { Icon }
import locale
import ../../share/measures { Gap, Wall }
import ../../src/exhibitions { Overview }
import ../../src/selection { Change, Move, Selection }
import ./entry_rows { EntryLine, WithdrawalNotice }
import ./plan_parts { cm }
import ./swap_dialog { SwapDialog }
import ./wall_drawing { Scale, WallDrawing }
import ./wall_plan { Ranked, WallPlan, ranked, wall_plans }

pub view WallPane(show: Overview, chosen: Selection, is_secretary: Bool) {
  live works = ranked(show.entries, chosen)
  live plans = wall_plans(show.plan.layout, @works)
  live scale = Scale.of(@plans)
  live reserves = @works.filter(work => work.standing is :reserve)
  live can_swap = is_secretary and show.plan.layout.walls.size > 1

  // This is a copy, so it keeps the wall where the secretary saw the painting.
  var picked: Ranked? = none

  <div class="sections">
    <div class="stack">
      <Totals plans={@plans} reserve_count={@reserves.size}/>
      <div class="row">
        <p class="muted">
          "Paintings are numbered by the jury’s order, and measured from their own wall’s left end."
        </p>
        <button class="ghost end screen-only wide-only" on.click={Window.print()}>
          <Icon name={icons.printer}/>"Print"
        </button>
      </div>
    </div>
    <div class="sections" id="hung">
      for plan in @plans key plan.wall.id {
        <OneWall plan={plan} scale={@scale} can_swap={@can_swap} on.pick={@picked = value}/>
      }
    </div>
    <div class="with-aside">
      <Reserves reserves={@reserves} gap={show.plan.layout.gap}/>
      <aside class="sections">
        if not chosen.changes.is_empty() { <Changes show={show} changes={chosen.changes}/> }
        <EarlierChanges show={show} changes={chosen.changes}/>
      </aside>
    </div>
  </div>
  if @picked is some(work) {
    <SwapDialog show={show} works={@works} picked={work} on.close={@picked = none}/>
  }
}

view Totals(plans: List<WallPlan>, reserve_count: Int) {
  hung = plans.sum(plan => plan.spots.size)
  painters = plans.sum(plan => plan.spots.count(it => it.work.standing is :first(_)))

  <dl class="stats">
    <div><dt>"Paintings hung"</dt><dd>"{hung} of {hung + reserve_count}"</dd></div>
    <div><dt>"Painters shown"</dt><dd>"{painters}"</dd></div>
    <div><dt>"Wall used, with gaps"</dt><dd>{cm(plans.sum(plan => plan.used))}</dd></div>
    <div><dt>"Left over"</dt><dd>{cm(plans.sum(plan => plan.wall.width - plan.used))}</dd></div>
  </dl>
}

view OneWall(plan: WallPlan, scale: Scale, can_swap: Bool, on.pick: Ranked) {
  <section class="stack one-wall">
    <hgroup>
      <h2>{plan.wall.name}</h2>
      <p>
        "{cm(plan.used)} of {cm(plan.wall.width)} used, {cm(plan.wall.width - plan.used)} left over"
      </p>
    </hgroup>
    <WallDrawing plan={plan} scale={scale}/>
    if plan.spots.is_empty() {
      <p class="muted">"This wall is empty."</p>
    } else {
      <HangingList plan={plan} can_swap={can_swap} on.pick={on.pick(value)}/>
    }
  </section>
}

view HangingList(plan: WallPlan, can_swap: Bool, on.pick: Ranked) {
  <ol class="list" aria-label="{plan.wall.name}, from left to right">
    for spot in plan.spots key spot.work.id {
      entry = spot.work.entry
      <li>
        <EntryLine entry={entry} place={spot.work.place}>
          if entry.is_mine { <span class="badge primary">"Yours"</span> }
          if spot.work.standing is :extra(_) { <span class="badge">"Extra work"</span> }
        </EntryLine>
        <div class="row-end">
          <span class="number muted">
            "{spot.left.with_commas()}–{cm(spot.left + entry.details.width)}"
          </span>
          if can_swap {
            <button
              class="small screen-only"
              aria-label="Swap {entry.details.title}"
              on.click={on.pick(spot.work)}
            >
              "Swap"
            </button>
          }
        </div>
      </li>
    }
  </ol>
}

view Reserves(reserves: List<Ranked>, gap: Gap) {
  <section class="stack" id="reserves">
    <hgroup>
      <h2>"In reserve"</h2>
      <p>
        "Each needs its own width on one wall, and a {cm(gap)} gap beside any neighbor. If room opens up, painters who have nothing hung come first."
      </p>
    </hgroup>
    if reserves.is_empty() { <p class="empty">"No painting is waiting."</p> }
    <ol class="list">
      for work in reserves {
        <li>
          <EntryLine entry={work.entry} place={work.place}>
            if work.entry.is_mine { <span class="badge primary">"Yours"</span> }
          </EntryLine>
        </li>
      }
    </ol>
  </section>
}

view Changes(show: Overview, changes: List<Change>) {
  <section class="stack" id="changes">
    <h2>"Since the vote closed"</h2>
    <ol class="list">
      for change in changes.reversed() key change.event.id {
        <li>
          <div>
            match change.event.act {
              :withdrawal(id) => {
                <p>{describe_withdrawal(show, id, change)}</p>
                if show.entries.first_where(it => it.id == id)?.notice is some(notice) {
                  <WithdrawalNotice notice={notice}/>
                }
              }
              :swap(_, _, secretary) => {
                <p>{describe_moves(show, change.moves)}</p>
                <p>"Swapped by " <bdi>{secretary}</bdi> ", as secretary."</p>
              }
            }
            <small>{locale.date_time(change.event.at)}</small>
          </div>
        </li>
      }
    </ol>
  </section>
}

// What a secretary withdrew before the count never reached the wall, but may have changed who did.
view EarlierChanges(show: Overview, changes: List<Change>) {
  live left_out = show.entries.filter(entry => {
    entry.notice is not none and not changes.any(it => it.event.act == :withdrawal(entry.id))
  })

  if not @left_out.is_empty() {
    <section class="stack" id="earlier-changes">
      <h2>"During the vote"</h2>
      <ul class="list">
        for entry in @left_out {
          <li>
            <div>
              <p>"“{entry.details.title}” was left out of the count."</p>
              if entry.notice is some(notice) { <WithdrawalNotice notice={notice}/> }
            </div>
          </li>
        }
      </ul>
    </section>
  }
}

fn describe_withdrawal(show: Overview, id: Str, change: Change) -> Text {
  withdrawn = quoted_title(show, id)
  text = match change.vacated {
    some(wall) => "{withdrawn} was withdrawn, and left {show.plan.layout.walls[wall].name}."
    none => "{withdrawn} was withdrawn from the reserves."
  }

  if change.moves.is_empty() { text } else { "{text} {describe_moves(show, change.moves)}" }
}

// What came in is told first, since it's why anything else had to go.
fn describe_moves(show: Overview, moves: [Move]) -> Text {
  moves
    .sorted_by(move => move.from is not none)
    .map(move => "{quoted_title(show, move.painting_id)} {journey(show.plan.layout.walls, move)}.")
    .join(" ")
}

fn journey(walls: [Wall], move: Move) -> Text {
  match (move.from, move.to) {
    (none, some(to)) => "came in on {walls[to].name}"
    (some(from), some(to)) => "moved from {walls[from].name} to {walls[to].name}"
    (some(from), none) => "left {walls[from].name}, giving way to another member’s first work"
    (none, none) => panic("a move is to or from a wall")
  }
}

fn quoted_title(show: Overview, id: Str) -> Text {
  entry = show.entries.first_where(it => it.id == id) else panic("only entries are hung")
  "“{entry.details.title}”"
}
