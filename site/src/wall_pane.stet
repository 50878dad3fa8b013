// The result: each wall with a list to hang it from, and the reserves.
import icons { Icon }
import ../../share/measures { Gap }
import ../../src/exhibitions { Overview }
import ../../src/selection { Selection }
import ./change_lists { ChangeLists }
import ./entry_rows { EntryLine }
import ./plan_parts { cm }
import ./swap_dialog { SwapDialog }
import ./wall_drawing { Scale, WallDrawing }
import ./wall_plan { Ranked, WallPlan, ranked, wall_plans }

pub view WallPane(show: Overview, chosen: Selection, is_secretary: Bool) {
  live works = ranked(show.entries, chosen)
  live plans = wall_plans(show.plan.layout, @works)
  live scale = Scale.of(@plans)
  live reserves = @works.filter(work => work.standing is :reserve)
  live can_swap = is_secretary and show.plan.layout.walls.size > 1

  // This is a copy, so it keeps the wall where the secretary saw the painting.
  var picked: Ranked? = none

  <div class="sections">
    <div class="stack">
      <Totals plans={@plans} reserve_count={@reserves.size}/>
      <div class="row">
        <p class="muted">
          "Paintings are numbered by the jury’s order, and measured from their own wall’s left end."
        </p>
        <button class="ghost end screen-only wide-only" on.click={Window.print()}>
          <Icon name={icons.printer}/>"Print"
        </button>
      </div>
    </div>
    <div class="sections" id="hung">
      for plan in @plans key plan.wall.id {
        <OneWall plan={plan} scale={@scale} can_swap={@can_swap} on.pick={@picked = value}/>
      }
    </div>
    <div class="with-aside">
      <Reserves reserves={@reserves} gap={show.plan.layout.gap}/>
      <ChangeLists show={show} changes={chosen.changes}/>
    </div>
  </div>
  if @picked is some(work) {
    <SwapDialog show={show} works={@works} picked={work} on.close={@picked = none}/>
  }
}

view Totals(plans: List<WallPlan>, reserve_count: Int) {
  hung = plans.sum(plan => plan.spots.size)
  painters = plans.sum(plan => plan.spots.count(it => it.work.standing is :first(_)))

  <dl class="stats">
    <div><dt>"Paintings hung"</dt><dd>"{hung} of {hung + reserve_count}"</dd></div>
    <div><dt>"Painters shown"</dt><dd>"{painters}"</dd></div>
    <div><dt>"Wall used, with gaps"</dt><dd>{cm(plans.sum(plan => plan.used))}</dd></div>
    <div><dt>"Left over"</dt><dd>{cm(plans.sum(plan => plan.wall.width - plan.used))}</dd></div>
  </dl>
}

view OneWall(plan: WallPlan, scale: Scale, can_swap: Bool, on.pick: Ranked) {
  <section class="stack one-wall">
    <hgroup>
      <h2>{plan.wall.name}</h2>
      <p>
        "{cm(plan.used)} of {cm(plan.wall.width)} used, {cm(plan.wall.width - plan.used)} left over"
      </p>
    </hgroup>
    <WallDrawing plan={plan} scale={scale}/>
    if plan.spots.is_empty() {
      <p class="muted">"This wall is empty."</p>
    } else {
      <HangingList plan={plan} can_swap={can_swap} on.pick={on.pick(value)}/>
    }
  </section>
}

view HangingList(plan: WallPlan, can_swap: Bool, on.pick: Ranked) {
  <ol class="list" aria-label="{plan.wall.name}, from left to right">
    for spot in plan.spots key spot.work.id {
      entry = spot.work.entry
      <li>
        <EntryLine entry={entry} place={spot.work.place}>
          if entry.is_mine { <span class="badge primary">"Yours"</span> }
          if spot.work.standing is :extra(_) { <span class="badge">"Extra work"</span> }
        </EntryLine>
        <div class="row-end">
          <span class="number muted">
            "{spot.left.with_commas()}–{cm(spot.left + entry.details.width)}"
          </span>
          if can_swap {
            <button
              class="small screen-only"
              aria-label="Swap {entry.details.title}"
              on.click={on.pick(spot.work)}
            >
              "Swap"
            </button>
          }
        </div>
      </li>
    }
  </ol>
}

view Reserves(reserves: List<Ranked>, gap: Gap) {
  <section class="stack" id="reserves">
    <hgroup>
      <h2>"In reserve"</h2>
      <p>
        "Each needs its own width on one wall, and a {cm(gap)} gap beside any neighbor. If room opens up, painters who have nothing hung come first."
      </p>
    </hgroup>
    if reserves.is_empty() { <p class="empty">"No painting is waiting."</p> }
    <ol class="list">
      for work in reserves {
        <li>
          <EntryLine entry={work.entry} place={work.place}>
            if work.entry.is_mine { <span class="badge primary">"Yours"</span> }
          </EntryLine>
        </li>
      }
    </ol>
  </section>
}
