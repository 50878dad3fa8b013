// What's on the walls. That isn't saved, but is worked out from the verdict, the withdrawals and
// the swaps, so it can't disagree with them.
part selection_claims

import ../share/measures { Layout }
import ../share/standing { Standing }
import ./access
import ./account
import ./jury/hanging { Hanging, Placed, Work }
import ./state { State }
import ./validity { is_valid }

pub data Placing { key painting_id: Text, standing: Standing }

// A painting that has to be carried. Each end is a wall's position, or none for the reserves.
pub data Move { painting_id: Text, from: Size?, to: Size? }

// Something that was done after the close. The ids are paintings', and `secretary` is a name.
pub type Act = withdrawal(painting_id: Text) | swap(one_id: Text, other_id: Text, secretary: Text)

// `id` sorts after those of earlier events.
pub data Event { id: Text, at: Moment, act: Act }

// What one event did. `vacated` is the wall that a withdrawn painting hung on, and `moves` has the
// other paintings, in the jury's order.
pub data Change { event: Event, vacated: Size?, moves: List<Move> }

// `placings` are in the jury's order, and `changes` are oldest first.
pub data Selection { placings: List<Placing>, changes: List<Change> }

// This is none until the vote is closed.
pub fn of(db: State, exhibition_id: Str) -> Selection? {
  spec show = db.exhibitions.row(exhibition_id)
  claim if is_valid(db) {
    succeeds and (result is not none) == (show?.stage == :closed)
  }

  claim if succeeds and is_valid(db) and result is some(chosen) {
    show?.plan.layout is some(layout)
      and db.verdicts.row(exhibition_id)?.order is some(ids)
      and chosen.is_right_for(db, exhibition_id, layout, ids)
  }

  (hung, changes) = try work_out(db, exhibition_id)
  placings = hung.works.map(it => Placing { painting_id: it.work.id, standing: it.standing })
  chosen = Selection { placings, changes }

  spec ids = db.verdicts.row(exhibition_id)?.order else []
  spec order = ids.map(id => saved_work(db, id))
  proof always_fair(hung.layout, order, chosen.changes.map(it => it.event))
  prove identical(chosen.works(db), hung.works)
  proof history_has_every_withdrawal(chosen.changes.map(it => it.event), db, exhibition_id, ids)
  prove if ids.all_distinct(id => id) { order.all_distinct(work => work.id) }
  chosen
}

// The same walls, for deciding on a swap. This refuses an exhibition whose vote isn't closed.
pub fn hanging_of(db: State, exhibition_id: Str) -> Hanging {
  spec show = db.exhibitions.row(exhibition_id)
  claim if is_valid(db) { succeeds == (show?.stage == :closed) }
  claim if succeeds and is_valid(db) {
    result.layout == show?.plan.layout
      and of(db, exhibition_id) is some(chosen)
      and result.works == chosen.works(db)
      and every it in result.works { db.paintings.row(it.work.id)?.exhibition_id == exhibition_id }
  }

  _ = access.exhibition_at(db, exhibition_id, :closed)
  (work_out(db, exhibition_id) else panic("a closed vote has its verdict")).0
}

// The walls as they are now, and the changes that led there. This is none until there's a verdict.
fn work_out(db: State, exhibition_id: Str) -> (Hanging, List<Change>)? {
  ids = (try access.verdict(db, exhibition_id)).order
  layout = access.exhibition(db, exhibition_id).plan.layout
  replay(layout, ids.map(id => work_for(db, id)), history(db, exhibition_id, ids))
}

// Hangs the walls, and then takes each event in turn.
fn replay(layout: Layout, order: [Work], events: [Event]) -> (Hanging, List<Change>) {
  claim result.0.layout == layout and result.0.works == hanging_after(layout, order, events)
  claim result.1.map(it => it.event) == events

  var hung = hanging.hang(layout, order), changes = List<Change>()
  for at, event in events {
    // So far, it's the hanging that the rules allow after the earlier events.
    invariant hung.layout == layout and hung.works == hanging_after(layout, order, events[..at])

    was = hung.works.map(it => it.standing.wall())
    vacated = if event.act is :withdrawal(id) { hung.wall_of(id) } else { none }
    match event.act {
      :withdrawal(id) => hung.withdraw(id)
      :swap(one_id, other_id, _) => hung.swap(one_id, other_id)
    }

    changes.push(Change { event, vacated, moves: moves_since(was, hung) })
  }

  (hung, changes)
}

// All that has been done since the close, oldest first. `ids` is the jury's order.
fn history(db: State, exhibition_id: Str, ids: [Text]) -> List<Event> {
  claim if every id in ids { db.paintings.row(id) is not none } { succeeds }
  claim if succeeds { is_the_history(result, db, exhibition_id, ids) }

  (withdrawals_among(db, ids) + swaps_in(db, exhibition_id)).sorted_by(event => event.id)
}

fn withdrawals_among(db: State, ids: [Text]) -> List<Event> {
  claim if every id in ids { db.paintings.row(id) is not none } { succeeds }
  claim if succeeds {
    every event: Event { result.has(event) == is_saved_withdrawal(event, db, ids) }
  }

  claim if succeeds and ids.all_distinct(id => id) { result.all_distinct(event => event) }

  var found = List<Event>()
  for id in ids {
    if access.painting(db, id).withdrawal is some(it) {
      found.push(Event { id: it.id, at: it.at, act: :withdrawal(id) })
    }
  }

  found
}

fn swaps_in(db: State, exhibition_id: Str) -> List<Event> {
  claim every event: Event { result.has(event) == is_saved_swap(event, db, exhibition_id) }
  claim result.all_distinct(event => event)

  access.swaps(db, exhibition_id).map(((id, it)) => Event {
    id,
    at: it.at,
    act: :swap(it.one_id, it.other_id, account.name_of(db, it.secretary_id)),
  })
}

// `was` has the wall that each work was on.
fn moves_since(was: [Size?], hung: Hanging) -> List<Move> {
  var moves = List<Move>()
  for at, it in hung.works {
    (from, to) = (was[at], it.standing.wall())
    if from != to and it.standing is not :withdrawn {
      moves.push(Move { painting_id: it.work.id, from, to })
    }
  }

  moves
}

fn work_for(db: State, id: Str) -> Work {
  claim succeeds == (db.paintings.row(id) is not none)
  claim if succeeds { result == saved_work(db, id) }

  painting = access.painting(db, id)
  Work { id, painter: painting.painter_id, width: painting.details.width }
}
