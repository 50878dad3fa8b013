// The result: each wall with a list to hang it from, and the reserves.
import icons { Icon }
import ../../share/measures { Gap }
import ../../src/exhibitions { Overview }
import ../../src/selection { Selection }
import ./change_lists { ChangeLists }
import ./entry_rows { EntryLine }
import ./hung_walls { HungWall, Ranked, hung_walls, ranked }
import ./plan_parts { cm }
import ./swap_dialog { SwapDialog }
import ./wall_drawing { Scale, WallDrawing }

pub view WallPane(show: Overview, chosen: Selection, is_secretary: Bool) {
  live works = ranked(show.entries, chosen)
  live walls = hung_walls(show.plan.layout, @works)
  live scale = Scale.of(@walls)
  live reserves = @works.filter(work => work.standing is :reserve)
  live can_swap = is_secretary and show.plan.layout.walls.size > 1

  // This is a copy, so it keeps the wall where the secretary saw the painting.
  var picked: Ranked? = none

  <div class="sections">
    <div class="stack">
      <Totals walls={@walls} reserve_count={@reserves.size}/>
      <div class="row">
        <p class="muted">
          "Paintings are numbered by the jury’s order, and measured from their own wall’s left end."
        </p>
        <button class="ghost end screen-only wide-only" on.click={Window.print()}>
          <Icon name={icons.printer}/>"Print"
        </button>
      </div>
    </div>
    <div class="sections" id="hung">
      for hung in @walls key hung.wall.id {
        <OneWall hung={hung} scale={@scale} can_swap={@can_swap} on.pick={@picked = value}/>
      }
    </div>
    <div class="with-aside">
      <Reserves reserves={@reserves} gap={show.plan.layout.gap}/>
      <ChangeLists show={show} changes={chosen.changes}/>
    </div>
  </div>
  if @picked is some(work) {
    <SwapDialog show={show} works={@works} picked={work} on.close={@picked = none}/>
  }
}

view Totals(walls: List<HungWall>, reserve_count: Int) {
  hung_count = walls.sum(hung => hung.spots.size)
  painters = walls.sum(hung => hung.spots.count(it => it.work.standing is :first(_)))

  <dl class="stats">
    <div><dt>"Paintings hung"</dt><dd>"{hung_count} of {hung_count + reserve_count}"</dd></div>
    <div><dt>"Painters shown"</dt><dd>"{painters}"</dd></div>
    <div><dt>"Wall used, with gaps"</dt><dd>{cm(walls.sum(hung => hung.used))}</dd></div>
    <div><dt>"Left over"</dt><dd>{cm(walls.sum(hung => hung.wall.width - hung.used))}</dd></div>
  </dl>
}

view OneWall(hung: HungWall, scale: Scale, can_swap: Bool, on.pick: Ranked) {
  <section class="stack one-wall">
    <hgroup>
      <h2>{hung.wall.name}</h2>
      <p>
        "{cm(hung.used)} of {cm(hung.wall.width)} used, {cm(hung.wall.width - hung.used)} left over"
      </p>
    </hgroup>
    <WallDrawing hung={hung} scale={scale}/>
    if hung.spots.is_empty() {
      <p class="muted">"This wall is empty."</p>
    } else {
      <HangingList hung={hung} can_swap={can_swap} on.pick={on.pick(value)}/>
    }
  </section>
}

view HangingList(hung: HungWall, can_swap: Bool, on.pick: Ranked) {
  <ol class="list" aria-label="{hung.wall.name}, from left to right">
    for spot in hung.spots key spot.work.id {
      entry = spot.work.entry
      <li>
        <EntryLine entry={entry} place={spot.work.place}>
          if entry.is_mine { <span class="badge primary">"Yours"</span> }
          if spot.work.standing is :extra(_) { <span class="badge">"Extra work"</span> }
        </EntryLine>
        <div class="row-end">
          <span class="number muted">
            "{spot.left.with_commas()}–{cm(spot.left + entry.details.width)}"
          </span>
          if can_swap {
            <button
              class="small screen-only"
              aria-label="Swap {entry.details.title}"
              on.click={on.pick(spot.work)}
            >
              "Swap"
            </button>
          }
        </div>
      </li>
    }
  </ol>
}

view Reserves(reserves: List<Ranked>, gap: Gap) {
  <section class="stack" id="reserves">
    <hgroup>
      <h2>"In reserve"</h2>
      <p>
        "Each needs its own width on one wall, and a {cm(gap)} gap beside any neighbor. If room opens up, painters who have nothing hung come first."
      </p>
    </hgroup>
    if reserves.is_empty() { <p class="empty">"No painting is waiting."</p> }
    <ol class="list">
      for work in reserves {
        <li>
          <EntryLine entry={work.entry} place={work.place}>
            if work.entry.is_mine { <span class="badge primary">"Yours"</span> }
          </EntryLine>
        </li>
      }
    </ol>
  </section>
}
