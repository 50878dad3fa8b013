// What's on the wall. That isn't saved, but is worked out from the verdict and the withdrawals, so
// it can't disagree with them.
part selection_claims

import ../share/measures { Layout }
import ./access
import ./jury/hanging { Hanging, Row, Work, has_no_repeat, has_painter, span }
import ./state { State, Withdrawal }
import ./validity { is_valid }

// A painter's `first` work on the wall comes before anyone's `extra` one.
pub type Standing = first | extra | reserve | withdrawn

pub data Placing { key painting_id: Text, standing: Standing }

// What one withdrawal did to the wall. Each Text is a painting's id.
pub data Change { key withdrawn: Text, at: Moment, brought_in: List<Text>, taken_down: List<Text> }

// `placings` are in the jury's order, and `changes` are oldest first.
pub data Selection { placings: List<Placing>, changes: List<Change> }

// This is none until the vote is closed.
pub fn of(db: State, exhibition_id: Str) -> Selection? {
  spec show = db.exhibitions.row(exhibition_id)
  claim if is_valid(db) {
    succeeds and (result is not none) == (show?.stage == :closed)
  }

  claim if succeeds and is_valid(db) and result is some(chosen) {
    show?.plan.layout is some(layout)
      and db.verdicts.row(exhibition_id)?.order is some(ids)
      and chosen.is_right_for(db, layout, ids)
  }

  verdict = try access.verdict(db, exhibition_id)
  select(db, access.exhibition(db, exhibition_id).plan.layout, verdict.order)
}

fn select(db: State, layout: Layout, ids: [Text]) -> Selection {
  claim if every id in ids { db.paintings.row(id) is not none } { succeeds }
  claim if succeeds and ids.all_distinct(id => id) { result.is_right_for(db, layout, ids) }

  order = ids.map(id => work_for(db, id))
  withdrawals = withdrawals_among(db, ids)
  (hung, remaining, changes) = replay(layout, order, withdrawals)
  placings = order.map(work => Placing {
    painting_id: work.id,
    standing: standing_of(work, hung, remaining),
  })

  chosen = Selection { placings, changes }
  prove order == ids.map(id => saved_work(db, id))
  prove if ids.all_distinct(id => id) { has_no_repeat(order) }
  proof placings_show_the_hanging(chosen, db, order, hung, remaining)
  chosen
}

// Hangs the wall, and then takes each withdrawal in turn. The list has the works that remain.
fn replay(
  layout: Layout,
  order: [Work],
  withdrawals: [(Text, Withdrawal)],
) -> (Hanging, List<Work>, List<Change>) {
  spec gone = withdrawals.map(it => it.0)
  claim result.0.layout == layout
    and result.0.is_fair_to(result.1)
    and result.0.row() == row_after(layout, order, gone)
  claim if has_no_repeat(order) { result.0.has_none_twice() }
  claim result.1 == left_after(order, gone)
  claim result.2.map(it => it.withdrawn) == gone

  var hung = hanging.hang(layout, order), remaining: List<Work> = order, changes = List<Change>()
  for at, (id, withdrawal) in withdrawals {
    invariant hung.layout == layout and hung.is_fair_to(remaining)
    invariant hung.row() == row_after(layout, order, gone[..at])
    invariant remaining == left_after(order, gone[..at])

    remaining.retain(work => work.id != id)
    next = hung.refilled(remaining)
    (brought_in, taken_down) = (only_in(next, hung, remaining), only_in(hung, next, remaining))
    changes.push(Change { withdrawn: id, at: withdrawal.at, brought_in, taken_down })
    hung = next
  }

  (hung, remaining, changes)
}

// Oldest first, each with its painting's id.
fn withdrawals_among(db: State, ids: [Text]) -> List<(Text, Withdrawal)> {
  claim if every id in ids { db.paintings.row(id) is not none } { succeeds }
  claim if succeeds { are_the_withdrawals(result.map(it => it.0), db, ids) }

  var found = List<(Text, Withdrawal)>()
  for at, id in ids {
    invariant every it in found {
      ids[..at].has(it.0) and db.paintings.row(it.0)?.withdrawal == it.1
    }

    invariant every done in ids[..at] {
      db.paintings.row(done)?.withdrawal is none or any it in found { it.0 == done }
    }

    invariant if ids.all_distinct(it => it) { found.all_distinct(it => it.0) }

    if access.painting(db, id).withdrawal is some(withdrawal) { found.push((id, withdrawal)) }
  }

  found.sorted_by(((_, withdrawal)) => withdrawal.id)
}

fn only_in(this: Hanging, other: Hanging, works: [Work]) -> List<Text> {
  works.filter(work => this.has(work) and not other.has(work)).map(work => work.id)
}

fn work_for(db: State, id: Str) -> Work {
  claim succeeds == (db.paintings.row(id) is not none)
  claim if succeeds { result == saved_work(db, id) }

  painting = access.painting(db, id)
  Work { id, painter: painting.painter_id, width: painting.details.width }
}

fn standing_of(work: Work, hung: Hanging, remaining: [Work]) -> Standing {
  if not remaining.has(work) { return :withdrawn }
  if hung.firsts.has(work) { return :first }
  if hung.extras.has(work) { :extra } else { :reserve }
}
