// The rules that every change to the saved data has to follow. Each is tested as the change is
// made, and each `proved require` shows that no mutation can break it. The mutations check first,
// so that they can refuse in plain words.
import server/saved_state { Tx }
import ./roles { Role }
import ./state { Stage, State }

pub fn for_names(before: State, after: State, edit tx: Tx) {
  only_own_name = after.names.all_changes(before.names, (id, _, _) => id == tx.user_id)
  tx.guard_rule(
    "only a secretary can set someone else's name",
    only_own_name or tx.role >= Role.secretary.rank(),
  )
}

pub fn for_exhibitions(before: State, after: State, edit tx: Tx) {
  is_untouched = after.exhibitions.all_changes(before.exhibitions, (_, _, _) => false)
  kept_secretary = tx.keeps_rule(
    "only a secretary can change an exhibition",
    is_untouched or tx.role >= Role.secretary.rank(),
  )
  proved require kept_secretary

  moves_forward = after.exhibitions.all_changes(before.exhibitions, (_, was, now) => {
    may_move(was?.stage, now?.stage)
  })

  kept_stages = tx.keeps_rule("an exhibition never skips a stage or goes back", moves_forward)
  proved require kept_stages

  wall_is_fixed = after.exhibitions.all_changes(before.exhibitions, (_, was, now) => {
    was?.stage != :closed or was?.plan.wall == now?.plan.wall
  })

  kept_wall = tx.keeps_rule("the wall doesn't change once the vote is closed", wall_is_fixed)
  proved require kept_wall
}

// An exhibition has no stage before it's created, or after it's deleted.
fn may_move(from: Stage?, to: Stage?) -> Bool {
  match (from, to) {
    (none, some(:entering)) | (some(:entering), none) => true
    (some(:entering), some(:voting)) | (some(:voting), some(:closed)) => true
    else => from == to
  }
}
