// A secretary's swapping of two paintings between walls.
import calls
import server/backend { Staff, Tx }
import ../share/measures { Wall }
import ./access
import ./jury/hanging { Obstacle }
import ./selection
import ./state { State, Swap }
import ./validity { is_valid }

// A painting, and the position of the wall that the secretary saw it on.
pub data Pick { painting_id: Text, wall: Size }

// The paintings that this one can be swapped with, in the jury's order.
export query partners(
  _secretary: Staff,
  db: State,
  exhibition_id: Text,
  painting_id: Text,
) -> List<Text> {
  claim if succeeds {
    hung = selection.hanging_of(db, exhibition_id)
    every id: Text {
      result.has(id) == hanging.may_swap(hung.layout, hung.works, painting_id, id)
    }
  }

  hung = selection.hanging_of(db, exhibition_id)
  hung.works.map(it => it.work.id).filter(id => hung.obstacle_to_swap(painting_id, id) is none)
}

export mutation swap(
  _secretary: Staff,
  edit db: State,
  edit tx: Tx,
  exhibition_id: Text,
  one: Pick,
  other: Pick,
) {
  claim if is_valid(old db) { succeeds == is_allowed(old db, exhibition_id, one, other) }
  claim if succeeds {
    any id: Text {
      db.swaps.row((exhibition_id, id)) is some(it)
        and (old db).swaps.row((exhibition_id, id)) is none
        and (it.one_id, it.other_id, it.at) == (one.painting_id, other.painting_id, tx.now)
    }
  }

  hung = selection.hanging_of(db, exhibition_id)
  for pick in [one, other] {
    if access.painting(db, pick.painting_id).exhibition_id != exhibition_id {
      fail calls.invalid("{quoted_title(db, pick.painting_id)} isn’t in this exhibition.")
    }

    if hung.wall_of(pick.painting_id) is some(wall) and wall != pick.wall {
      (title, name) = (quoted_title(db, pick.painting_id), hung.layout.walls[wall].name)
      fail calls.invalid(
        "{title} has moved to {name} since you picked it, so your swap wasn’t made."
      )
    }
  }

  (one_id, other_id) = (one.painting_id, other.painting_id)
  if hung.obstacle_to_swap(one_id, other_id) is some(obstacle) {
    fail calls.invalid(explain(db, hung.layout.walls, obstacle))
  }

  saved = Swap { one_id, other_id, secretary_id: tx.user_id, at: tx.now }
  db.swaps.insert((exhibition_id, tx.new_id()), saved)
}

spec fn is_allowed(db: State, exhibition_id: Text, one: Pick, other: Pick) -> Bool {
  hung = selection.hanging_of(db, exhibition_id) catch _ { return false }  // It isn't closed.
  hanging.may_swap(hung.layout, hung.works, one.painting_id, other.painting_id)
    and hanging.wall_with(hung.works, one.painting_id) == one.wall
    and hanging.wall_with(hung.works, other.painting_id) == other.wall
}

fn explain(db: State, walls: [Wall], obstacle: Obstacle) -> Text {
  match obstacle {
    :not_hung(id) if access.painting(db, id).withdrawal is none =>
      "{quoted_title(db, id)} is in reserve, so it can’t be swapped."
    :not_hung(id) => "{quoted_title(db, id)} has been withdrawn, so it can’t be swapped."
    :same_wall => "Choose two paintings that hang on different walls."
    :overfills(at, needed) => "{walls[at].name} would need {needed.with_commas()} cm, and has only {walls[at].width.with_commas()} cm."
    :leaves_out(id) => "That swap would make room for {quoted_title(db, id)}, which is in reserve. Works aren’t shuffled to make room."
  }
}

fn quoted_title(db: State, id: Str) -> Text { "“{access.painting(db, id).details.title}”" }
