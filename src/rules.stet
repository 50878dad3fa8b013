// What each of the rules in `State.rules` means. Each compares the saved data before and after a
// change, and looks only at the rows that changed.
import unicode
import server/private_rows { Private }
import ../share/measures { Wall }
import ../share/quorum { quorum }
import ./access
import ./state { Ballot, Painting, Plan, Stage, State, max_paintings }

// ## Exhibitions

pub fn stages_move_forward(before: State, after: State) -> Bool {
  after.exhibitions.all_changes(
    before.exhibitions,
    (_, was, now) => may_move(was?.stage, now?.stage),
  )
}

// An exhibition has no stage before it's created, or after it's deleted.
fn may_move(from: Stage?, to: Stage?) -> Bool {
  match (from, to) {
    (none, some(:entering)) | (some(:entering), none) => true
    (some(:entering), some(:voting)) | (some(:voting), some(:closed)) => true
    else => from == to
  }
}

pub fn closed_walls_stay(before: State, after: State) -> Bool {
  after.exhibitions.all_changes(before.exhibitions, (_, was, now) => {
    was?.stage != :closed or was?.plan.layout == now?.plan.layout
  })
}

pub fn walls_have_their_own_names(before: State, after: State) -> Bool {
  after.exhibitions.all_changes(before.exhibitions, (_, was, now) => {
    show = now else return true
    was?.plan.layout == show.plan.layout or repeated_name(show.plan.layout.walls) is none
  })
}

// The position of a wall that has an earlier one's name, whatever the case. The mutations call this
// too, so only its claim would notice a mistake.
pub fn repeated_name(walls: [Wall]) -> Size? {
  claim (result is none) == walls.all_distinct(wall => unicode.name_key(wall.name))

  for at, wall in walls {
    key = unicode.name_key(wall.name)
    if walls[..at].any(earlier => unicode.name_key(earlier.name) == key) { return at }
  }

  none
}

// The rules on paintings look only at those that changed, so this covers the other side. No
// painting suits a plan that has been deleted.
pub fn plans_suit_their_entries(before: State, after: State) -> Bool {
  after.exhibitions.all_changes(before.exhibitions, (id, was, now) => {
    was is none
      or was?.plan == now?.plan
      or access.paintings(after, id).all(((_, it)) => suits(after, it, now?.plan))
  })
}

fn suits(db: State, painting: Painting, planned: Plan?) -> Bool {
  plan = planned else return false
  db.entry_count(painting.exhibition_id, painting.painter_id) <= plan.entry_limit
    and (painting.withdrawal is not none or plan.layout.is_wide_enough_for(painting.details.width))
}

// ## Paintings

pub fn only_painter_or_secretary(
  before: State,
  after: State,
  user_id: Str,
  is_secretary: Bool,
) -> Bool {
  after.paintings.all_changes(before.paintings, (_, was, now) => {
    is_painters_change(was, now, user_id)
      or (is_secretary and is_intervention(before, was, now, user_id))
  })
}

// A painter can't put their own withdrawal down to a secretary.
fn is_painters_change(was: Painting?, now: Painting?, user_id: Str) -> Bool {
  (was is none or was?.painter_id == user_id)
    and (now is none
      or (now?.painter_id == user_id
        and now?.withdrawal?.intervention == was?.withdrawal?.intervention))
}

fn is_intervention(db: State, was: Painting?, now: Painting?, secretary_id: Str) -> Bool {
  is_withdrawal(was, now)
    and not is_open_entry(db, was)
    and now?.withdrawal?.intervention?.secretary_id == secretary_id
}

pub fn entries_stay(before: State, after: State) -> Bool {
  after.paintings.all_changes(before.paintings, (_, was, now) => {
    (is_open_entry(before, was) and is_open_entry(before, now)) or is_withdrawal(was, now)
  })
}

fn is_open_entry(db: State, row: Painting?) -> Bool {
  painting = row else return true
  db.stage_of(painting.exhibition_id) == :entering
}

fn is_withdrawal(was: Painting?, now: Painting?) -> Bool {
  (some(entered), some(withdrawn)) = (was, now) else return false
  entered == Painting { ..withdrawn, withdrawal: none }
}

pub fn entries_are_within_limit(before: State, after: State) -> Bool {
  after.paintings.all_new_values(
    before.paintings,
    it => (it.exhibition_id, it.painter_id),
    ((id, painter_id)) => {
      after.exhibitions.get(id) is some(show)
        and after.entry_count(id, painter_id) <= show.plan.entry_limit
    },
  )
}

// An exhibition that had more before there was a limit keeps them.
pub fn exhibitions_stay_countable(before: State, after: State) -> Bool {
  after.paintings.all_new_values(
    before.paintings,
    it => it.exhibition_id,
    id => after.painting_count(id) <= max_paintings,
  )
}

pub fn entries_fit(before: State, after: State) -> Bool {
  after.paintings.all_new_values(
    before.paintings,
    it => (it.exhibition_id, it.details.width),
    ((id, width)) => after.exhibitions.get(id) is some(show)
      and show.plan.layout.is_wide_enough_for(width),
  )
}

// ## Ballots

pub fn only_own_ballot(before: State, after: State, user_id: Str) -> Bool {
  after.ballots.all_changes(before.ballots, (key, _, now) => {
    (_, voter_id) = key
    voter_id == user_id and now is some(ballot) and ballot.owner == user_id
  })
}

pub fn ballots_are_in_time(before: State, after: State) -> Bool {
  after.ballots.all_changes(before.ballots, (key, _, _) => {
    (exhibition_id, _) = key
    before.stage_of(exhibition_id) == :voting
  })
}

pub fn ballots_rank_all_others(before: State, after: State) -> Bool {
  after.ballots.all_changes(before.ballots, (key, _, now) => {
    (exhibition_id, _) = key
    now is some(ballot) and ranks_all_others(after, exhibition_id, ballot)
  })
}

// It has each of the others' paintings that's in the running, once, and nothing else.
pub fn ranks_all_others(db: State, exhibition_id: Str, sealed: Private<Ballot>) -> Bool {
  ballot = sealed.read(private_rows.read_as(sealed.owner)) else return false
  ballot.ranking.sorted() == access.paintings_to_rank(db, sealed.owner, exhibition_id)
}

// ## Verdicts

pub fn verdicts_are_final(before: State, after: State) -> Bool {
  after.verdicts.all_changes(before.verdicts, (id, was, _) => {
    was is none and before.stage_of(id) == :voting and after.stage_of(id) == :closed
  })
}

// The order has each of this exhibition's paintings that's in the running, once, and no other.
pub fn closing_ranks_every_entry(before: State, after: State) -> Bool {
  after.exhibitions.all_changes(before.exhibitions, (id, was, now) => {
    if was?.stage == :closed or now?.stage != :closed { return true }
    verdict = after.verdicts.get(id) else return false
    verdict.order.sorted() == access.paintings_in_the_running(after, id)
  })
}

pub fn closing_has_a_quorum(before: State, after: State) -> Bool {
  after.exhibitions.all_changes(before.exhibitions, (id, was, now) => {
    if was?.stage == :closed or now?.stage != :closed { return true }
    access.voters(after, id).size >= quorum or access.paintings_in_the_running(after, id).size <= 1
  })
}

// ## Swaps

pub fn swaps_are_signed_and_final(
  before: State,
  after: State,
  user_id: Str,
  is_secretary: Bool,
) -> Bool {
  after.swaps.all_changes(before.swaps, (key, was, now) => {
    (exhibition_id, _) = key
    is_secretary
      and was is none
      and now?.secretary_id == user_id
      and before.stage_of(exhibition_id) == :closed
  })
}
