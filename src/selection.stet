// What's on the wall. That isn't saved, but is worked out from the verdict, so the two can't
// disagree.
import ../share/measures { Wall }
import ./access
import ./jury/hanging { Hanging, Work }
import ./state { State }

// A painter's `first` work on the wall comes before anyone's `extra` one.
pub type Standing = first | extra | reserve

pub data Placing { key painting_id: Text, standing: Standing }

// `placings` are in the jury's order.
pub data Selection { placings: List<Placing> }

// This is none until the vote is closed.
pub fn of(db: State, exhibition_id: Str, wall: Wall) -> Selection? {
  verdict = try access.verdict(db, exhibition_id)
  order = verdict.order.map(id => work_for(db, id))
  hung = hanging.hang(wall, order)
  Selection {
    placings: order.map(work => Placing {
      painting_id: work.id,
      standing: standing_of(work, hung),
    }),
  }
}

fn work_for(db: State, id: Str) -> Work {
  painting = access.painting(db, id)
  Work { id, painter: painting.painter_id, width: painting.details.width }
}

fn standing_of(work: Work, hung: Hanging) -> Standing {
  if hung.firsts.has(work) { return :first }
  if hung.extras.has(work) { :extra } else { :reserve }
}
