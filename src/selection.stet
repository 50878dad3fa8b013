// What's on the walls. That isn't saved, but is worked out from the verdict and the withdrawals, so
// it can't disagree with them.
part selection_claims

import ../share/measures { Layout }
import ../share/standing { Standing }
import ./access
import ./jury/hanging { Hanging, Placed, Work }
import ./state { State, Withdrawal }
import ./validity { is_valid }

pub data Placing { key painting_id: Text, standing: Standing }

// A painting that has to be carried. Each end is a wall's position, or none for the reserves.
pub data Move { painting_id: Text, from: Size?, to: Size? }

// What one withdrawal did. `withdrawn` is a painting's id, and `vacated` is the wall that it hung
// on. `moves` has the other paintings, in the jury's order.
pub data Change { key withdrawn: Text, at: Moment, vacated: Size?, moves: List<Move> }

// `placings` are in the jury's order, and `changes` are oldest first.
pub data Selection { placings: List<Placing>, changes: List<Change> }

// This is none until the vote is closed.
pub fn of(db: State, exhibition_id: Str) -> Selection? {
  spec show = db.exhibitions.row(exhibition_id)
  claim if is_valid(db) {
    succeeds and (result is not none) == (show?.stage == :closed)
  }

  claim if succeeds and is_valid(db) and result is some(chosen) {
    show?.plan.layout is some(layout)
      and db.verdicts.row(exhibition_id)?.order is some(ids)
      and chosen.is_right_for(db, layout, ids)
  }

  verdict = try access.verdict(db, exhibition_id)
  select(db, access.exhibition(db, exhibition_id).plan.layout, verdict.order)
}

fn select(db: State, layout: Layout, ids: [Text]) -> Selection {
  claim if every id in ids { db.paintings.row(id) is not none } { succeeds }
  claim if succeeds and ids.all_distinct(id => id) { result.is_right_for(db, layout, ids) }

  order = ids.map(id => work_for(db, id))
  (hung, changes) = replay(layout, order, withdrawals_among(db, ids))
  placings = hung.works.map(it => Placing { painting_id: it.work.id, standing: it.standing })
  chosen = Selection { placings, changes }
  proof always_fair(layout, order, chosen.changes.map(it => it.withdrawn))
  prove identical(chosen.works(db), hung.works)
  chosen
}

// Hangs the walls, and then takes each withdrawal in turn.
fn replay(
  layout: Layout,
  order: [Work],
  withdrawals: [(Text, Withdrawal)],
) -> (Hanging, List<Change>) {
  spec gone = withdrawals.map(it => it.0)
  claim result.0.layout == layout and result.0.works == hanging_after(layout, order, gone)
  claim result.1.map(it => it.withdrawn) == gone

  var hung = hanging.hang(layout, order), changes = List<Change>()
  for at, (id, withdrawal) in withdrawals {
    // So far, it's the hanging that the rules allow after the earlier withdrawals.
    invariant hung.layout == layout and hung.works == hanging_after(layout, order, gone[..at])

    was = hung.works.map(it => it.standing.wall())
    vacated = hung.wall_of(id)
    hung.withdraw(id)
    changes.push(Change {
      withdrawn: id,
      at: withdrawal.at,
      vacated,
      moves: moves_since(was, hung),
    })
  }

  (hung, changes)
}

// Oldest first, each with its painting's id.
fn withdrawals_among(db: State, ids: [Text]) -> List<(Text, Withdrawal)> {
  claim if every id in ids { db.paintings.row(id) is not none } { succeeds }
  claim if succeeds { are_the_withdrawals(result.map(it => it.0), db, ids) }

  var found = List<(Text, Withdrawal)>()
  for at, id in ids {
    invariant every it in found {
      ids[..at].has(it.0) and db.paintings.row(it.0)?.withdrawal == it.1
    }

    invariant every done in ids[..at] {
      db.paintings.row(done)?.withdrawal is none or any it in found { it.0 == done }
    }

    invariant if ids.all_distinct(it => it) { found.all_distinct(it => it.0) }

    if access.painting(db, id).withdrawal is some(withdrawal) { found.push((id, withdrawal)) }
  }

  found.sorted_by(((_, withdrawal)) => withdrawal.id)
}

// `was` has the wall that each work was on.
fn moves_since(was: [Size?], hung: Hanging) -> List<Move> {
  var moves = List<Move>()
  for at, it in hung.works {
    (from, to) = (was[at], it.standing.wall())
    if from != to and it.standing is not :withdrawn {
      moves.push(Move { painting_id: it.work.id, from, to })
    }
  }

  moves
}

fn work_for(db: State, id: Str) -> Work {
  claim succeeds == (db.paintings.row(id) is not none)
  claim if succeeds { result == saved_work(db, id) }

  painting = access.painting(db, id)
  Work { id, painter: painting.painter_id, width: painting.details.width }
}
