// What's on the wall. That isn't saved, but is worked out from the verdict and the withdrawals, so
// it can't disagree with them.
import ../share/measures { Wall }
import ./access
import ./jury/hanging { Hanging, Work }
import ./state { State, Withdrawal }

// A painter's `first` work on the wall comes before anyone's `extra` one.
pub type Standing = first | extra | reserve | withdrawn

pub data Placing { key painting_id: Text, standing: Standing }

// What one withdrawal did to the wall. Each Text is a painting's id.
pub data Change { key withdrawn: Text, at: Moment, brought_in: List<Text>, taken_down: List<Text> }

// `placings` are in the jury's order, and `changes` are oldest first.
pub data Selection { placings: List<Placing>, changes: List<Change> }

// This is none until the vote is closed.
pub fn of(db: State, exhibition_id: Str, wall: Wall) -> Selection? {
  verdict = try access.verdict(db, exhibition_id)
  order = verdict.order.map(id => work_for(db, id))
  var hung = hanging.hang(wall, order), remaining = copy order, changes = List<Change>()
  for (id, withdrawal) in withdrawals_among(db, verdict.order) {
    remaining.retain(work => work.id != id)
    next = hung.refilled(remaining)
    (brought_in, taken_down) = (only_in(next, hung, remaining), only_in(hung, next, remaining))
    changes.push(Change { withdrawn: id, at: withdrawal.at, brought_in, taken_down })
    hung = next
  }

  placings = order.map(work => Placing {
    painting_id: work.id,
    standing: standing_of(work, hung, remaining),
  })

  Selection { placings, changes }
}

// Oldest first, each with its painting's id.
fn withdrawals_among(db: State, ids: [Text]) -> List<(Text, Withdrawal)> {
  var found = List<(Text, Withdrawal)>()
  for id in ids {
    if access.painting(db, id).withdrawal is some(withdrawal) { found.push((id, withdrawal)) }
  }

  found.sorted_by(((_, withdrawal)) => withdrawal.id)
}

fn only_in(this: Hanging, other: Hanging, works: [Work]) -> List<Text> {
  works.filter(work => this.has(work) and not other.has(work)).map(work => work.id)
}

fn work_for(db: State, id: Str) -> Work {
  painting = access.painting(db, id)
  Work { id, painter: painting.painter_id, width: painting.details.width }
}

fn standing_of(work: Work, hung: Hanging, remaining: [Work]) -> Standing {
  if not remaining.has(work) { return :withdrawn }
  if hung.firsts.has(work) { return :first }
  if hung.extras.has(work) { :extra } else { :reserve }
}
