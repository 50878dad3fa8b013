// The rules that every change to the saved data has to follow. Each is tested as the change is
// made, and each `proved require` shows that no mutation can break it. The mutations check first,
// so that they can refuse in plain words.
import server/private_rows { Private }
import server/saved_state { Tx }
import ./roles { Role }
import ./state { Ballot, Painting, Stage, State }

pub fn for_names(before: State, after: State, edit tx: Tx) {
  only_own_name = after.names.all_changes(before.names, (id, _, _) => id == tx.user_id)
  tx.guard_rule(
    "only a secretary can set someone else's name",
    only_own_name or tx.role >= Role.secretary.rank(),
  )
}

pub fn for_exhibitions(before: State, after: State, edit tx: Tx) {
  is_untouched = after.exhibitions.all_changes(before.exhibitions, (_, _, _) => false)
  kept_secretary = tx.keeps_rule(
    "only a secretary can change an exhibition",
    is_untouched or tx.role >= Role.secretary.rank(),
  )
  proved require kept_secretary

  moves_forward = after.exhibitions.all_changes(before.exhibitions, (_, was, now) => {
    may_move(was?.stage, now?.stage)
  })

  kept_stages = tx.keeps_rule("an exhibition never skips a stage or goes back", moves_forward)
  proved require kept_stages

  wall_is_fixed = after.exhibitions.all_changes(before.exhibitions, (_, was, now) => {
    was?.stage != :closed or was?.plan.wall == now?.plan.wall
  })

  kept_wall = tx.keeps_rule("the wall doesn't change once the vote is closed", wall_is_fixed)
  proved require kept_wall
}

// An exhibition has no stage before it's created, or after it's deleted.
fn may_move(from: Stage?, to: Stage?) -> Bool {
  match (from, to) {
    (none, some(:entering)) | (some(:entering), none) => true
    (some(:entering), some(:voting)) | (some(:voting), some(:closed)) => true
    else => from == to
  }
}

pub fn for_paintings(before: State, after: State, edit tx: Tx) {
  only_own = after.paintings.all_old_rows(before.paintings, it => it.painter_id == tx.user_id)
    and after.paintings.all_new_values(
      before.paintings,
      it => it.painter_id,
      id => id == tx.user_id,
    )
  kept_painters = tx.keeps_rule("only its painter can enter or change a painting", only_own)
  proved require kept_painters

  are_fixed = after.paintings.all_changes(before.paintings, (_, was, now) => {
    (is_open_entry(before, was) and is_open_entry(before, now)) or is_withdrawal(was, now)
  })

  kept_entries = tx.keeps_rule("once the vote opens, an entry can only be withdrawn", are_fixed)
  proved require kept_entries
}

fn is_open_entry(db: State, row: Painting?) -> Bool {
  painting = row else return true
  db.stage_of(painting.exhibition_id) == :entering
}

fn is_withdrawal(was: Painting?, now: Painting?) -> Bool {
  (some(entered), some(withdrawn)) = (was, now) else return false
  entered == Painting { ..withdrawn, withdrawal: none }
}

pub fn for_entry_limits(before: State, after: State, edit tx: Tx) {
  within_limit = after.paintings.all_new_values(
    before.paintings,
    it => (it.exhibition_id, it.painter_id),
    ((id, painter_id)) => {
      after.exhibitions.get(id) is some(show)
        and after.entry_count(id, painter_id) <= show.plan.entry_limit
    },
  )
  kept_limit = tx.keeps_rule("nobody enters more paintings than are allowed", within_limit)
  proved require kept_limit

  fits = after.paintings.all_new_values(
    before.paintings,
    it => (it.exhibition_id, it.details.width),
    ((id, width)) => after.exhibitions.get(id) is some(show) and width <= show.plan.wall.width,
  )
  kept_widths = tx.keeps_rule("nobody enters a painting that's wider than the wall", fits)
  proved require kept_widths
}

pub fn for_ballots(before: State, after: State, edit tx: Tx) {
  only_own = after.ballots.all_changes(before.ballots, (key, _, now) => {
    key.1 == tx.user_id and now is some(ballot) and ballot.owner == tx.user_id
  })

  kept_voters = tx.keeps_rule("only its member can cast or change a ballot", only_own)
  proved require kept_voters

  in_time =
    after.ballots.all_changes(before.ballots, (key, _, _) => before.stage_of(key.0) == :voting)
  kept_time = tx.keeps_rule("ballots only change while the vote is open", in_time)
  proved require kept_time

  stand_aside = after.ballots.all_changes(before.ballots, (_, _, now) => {
    now is some(ballot) and ranks_only_others(after, ballot)
  })

  tx.guard_rule("no ballot ranks its member's own painting, or any painting twice", stand_aside)
}

pub fn ranks_only_others(db: State, sealed: Private<Ballot>) -> Bool {
  ballot = sealed.read(private_rows.read_as(sealed.owner)) else return false
  Set.of(ballot.ranking).size == ballot.ranking.size
    and ballot.ranking.all(id => db.paintings.get(id) is some(it) and it.painter_id != sealed.owner)
}

pub fn for_verdicts(before: State, after: State, edit tx: Tx) {
  is_final = after.verdicts.all_changes(before.verdicts, (id, was, _) => {
    was is none and before.stage_of(id) == :voting and after.stage_of(id) == :closed
  })

  kept_verdicts = tx.keeps_rule("the jury's order is set at the close, and never changes", is_final)
  proved require kept_verdicts
}
