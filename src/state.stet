// What the server saves. rules.stet says how it may change, and access.stet who may see it.
import time
import server/backend_uploads { SavedFile }
import server/members
import server/private_rows { Private }
import server/saved_state
import server/store
import ../share/measures { Gap, Layout, Length, one_wall }
import ./fair_close
import ./roles { Role }
import ./rules
import ./validity

// A form shows the message that follows each `where`.
pub type UserName = Text
  where not it.is_blank() and it.char_count() <= 100, "Enter a name of up to 100 characters."

pub type Title = Text
  where not it.is_blank() and it.char_count() <= 100, "Enter a title of up to 100 characters."

pub type Reason = Text
  where not it.is_blank() and it.char_count() <= 200, "Give a reason of up to 200 characters."

pub type Note = Text where it.char_count() <= 1_000, "Keep the note to 1,000 characters."
pub type EntryLimit = Int where 1 <= it <= 10, "Choose a number from 1 to 10."

// The count of a larger exhibition may not finish in the time that a request is allowed.
pub const max_paintings = 1_000

// What the secretary decides about an exhibition. `entry_limit` is for each member.
pub data Plan {
  title: Title,
  note: Note = "",
  opening_day: time.Date? = none,
  layout: Layout,
  entry_limit: EntryLimit = 3,
}

pub Plan is store.Row {
  version = 2

  fn upgrade(take old: PlanV1) -> Plan {
    Plan {
      title: old.title,
      note: old.note,
      opening_day: old.opening_day,
      layout: one_wall(old.wall.width, gap: old.wall.gap),
      entry_limit: old.entry_limit,
    }
  }
}

// A plan as it was saved when an exhibition had just one wall.
data PlanV1 {
  title: Title,
  note: Note = "",
  opening_day: time.Date? = none,
  wall: WallV1,
  entry_limit: EntryLimit = 3,
}

data WallV1 { width: Length, gap: Gap = 10 }

pub PlanV1 is store.Row

pub type Stage = entering | voting | closed

pub data Exhibition { plan: Plan, stage: Stage = :entering }

// What a painter says of their painting. The height is only for drawing it.
pub data Details { title: Title, width: Length, height: Length? = none }

// `version` goes in the photo's address, so that an open page notices when it's replaced.
// `thumbnail` is a small copy. A photo that an earlier release saved has none.
pub data Photo { version: Text, file: SavedFile, thumbnail: SavedFile? = none }

// Which secretary withdrew a painting in its painter's place, and why.
pub data Intervention { secretary_id: Text, reason: Reason }

// `id` sorts after those of earlier withdrawals, even if the clock has been set back.
pub data Withdrawal { id: Text, at: Moment, intervention: Intervention? = none }

pub data Painting {
  exhibition_id: Text,
  painter_id: Text,
  details: Details,
  photo: Photo? = none,
  withdrawal: Withdrawal? = none,
}

pub data PaintingIndexes { exhibition: store.Index<Text>, entrant: store.Index<(Text, Text)> }

pub PaintingIndexes is store.Indexes<Text, Painting> {
  fn add_keys(edit self, _id: Text, painting: Painting) {
    @exhibition.add(painting.exhibition_id)
    @entrant.add((painting.exhibition_id, painting.painter_id))
  }
}

// `ranking` has paintings' ids, best first. `revision` counts the times that it's been cast.
pub data Ballot { ranking: List<Text>, revision: Int }

// A majority preferred the winner, but locking that in would have formed a circle.
pub data SkippedPair { winner_id: Text, loser_id: Text }

// The outcome of the count. `order` has paintings' ids, best first. It keeps no scores, since a
// unanimous one would tell how everyone voted.
pub data Verdict { order: List<Text>, locked_count: Int, skipped: List<SkippedPair> }

// Two paintings that a secretary moved, each to the other's wall.
pub data Swap { one_id: Text, other_id: Text, secretary_id: Text, at: Moment }

pub type State {
  // By user id. Show these to others, and not email addresses.
  pub names: store.Table<Text, UserName> = store.Table(),
  pub exhibitions: store.Table<Text, Exhibition> = store.Table(),  // by id

  // By id. Ids sort in the order that they were made, so this is also the order of entry.
  pub paintings: store.Table<Text, Painting, store.InMemory, PaintingIndexes> = store.Table(),

  // By the ids of the exhibition and the voter. main.stet lists all that can look inside one.
  pub ballots: store.Table<(Text, Text), Private<Ballot>> = store.Table(),
  pub verdicts: store.Table<Text, Verdict> = store.Table(),  // by exhibition id

  // By the exhibition's id and its own, which sorts after those of earlier swaps and withdrawals.
  pub swaps: store.Table<(Text, Text), Swap> = store.Table(),
}

pub State is store.Tables

// The rules and the mutations both call these three, so only their claims would notice a mistake.
pub fn State.stage_of(self, exhibition_id: Str) -> Stage? {
  claim result == @exhibitions.row(exhibition_id)?.stage

  @exhibitions.get(exhibition_id)?.stage
}

pub fn State.entry_count(self, exhibition_id: Str, painter_id: Str) -> Int {
  spec entered = @paintings.contents()
    .filter((_, it) => it.exhibition_id == exhibition_id and it.painter_id == painter_id)
  claim result == min(entered.size(), 1 << 50)  // That's as far as the store counts.

  @paintings.count_by(it => it.entrant, (exhibition_id, painter_id))
}

pub fn State.painting_count(self, exhibition_id: Str) -> Int {
  spec entered = @paintings.contents().filter((_, it) => it.exhibition_id == exhibition_id)
  claim result == min(entered.size(), 1 << 50)

  @paintings.count_by(it => it.exhibition, exhibition_id)
}

pub const database = saved_state.Database<State>.new()

// Users sign in with an email address that they've shown is theirs. Their session is in a cookie.
pub const store_options: saved_state.Options = saved_state.Options {
  members: members.Options {
    token_transport: :cookie,
    names: :confirmed_emails,
    // So that an admin who leaves can be removed by another. Any admin can then demote or disable
    // the rest.
    top_role: Role.admin.rank(),
  },
}

pub State is saved_state.Stored {
  keeps_members = true
  keeps_jobs = true
  keeps_files = true
  staff_role = Role.secretary.rank()  // The lowest rank for an export that takes `Staff`.

  // This runs after every change, and if a rule is broken, nothing is saved. Each `proved require`
  // shows that no mutation can break that rule, since each checks first and refuses in plain words.
  fn rules(before: State, after: State, edit tx: saved_state.Tx) {
    // A new table won't compile until it's listed here.
    State { names, exhibitions, paintings: _, ballots: _, verdicts: _, swaps: _ } = after
    is_secretary = tx.role >= Role.secretary.rank()
    only_own_name = names.all_changes(before.names, (id, _, _) => id == tx.user_id)
    same_exhibitions = exhibitions.all_changes(before.exhibitions, (_, _, _) => false)

    tx.guard_rule("only a secretary can set someone else's name", only_own_name or is_secretary)

    kept_secretary =
      tx.keeps_rule("only a secretary can change an exhibition", same_exhibitions or is_secretary)
    proved require kept_secretary

    kept_stages = tx.keeps_rule(
      "an exhibition never skips a stage or goes back",
      rules.stages_move_forward(before, after),
    )
    proved require kept_stages

    kept_wall = tx.keeps_rule(
      "the walls don't change once the vote is closed",
      rules.closed_walls_stay(before, after),
    )
    proved require kept_wall

    kept_names = tx.keeps_rule(
      "no two of an exhibition's walls have the same name",
      rules.walls_have_their_own_names(before, after),
    )
    proved require kept_names

    kept_plans = tx.keeps_rule(
      "a plan isn't changed or deleted so as to strand an entry",
      rules.plans_suit_their_entries(before, after),
    )
    proved require kept_plans

    kept_painters = tx.keeps_rule(
      "only its painter can enter or change a painting, but a secretary can openly withdraw it",
      rules.only_painter_or_secretary(before, after, tx.user_id, is_secretary),
    )
    proved require kept_painters

    kept_entries = tx.keeps_rule(
      "once the vote opens, an entry can only be withdrawn",
      rules.entries_stay(before, after),
    )
    proved require kept_entries

    kept_limit = tx.keeps_rule(
      "nobody enters more paintings than are allowed",
      rules.entries_are_within_limit(before, after),
    )
    proved require kept_limit

    kept_size = tx.keeps_rule(
      "no painting is added to an exhibition that has 1,000",
      rules.exhibitions_stay_countable(before, after),
    )
    proved require kept_size

    kept_widths = tx.keeps_rule(
      "nobody enters a painting that's wider than every wall",
      rules.entries_fit(before, after),
    )
    proved require kept_widths

    kept_voters = tx.keeps_rule(
      "only its member can cast or change a ballot",
      rules.only_own_ballot(before, after, tx.user_id),
    )
    proved require kept_voters

    kept_time = tx.keeps_rule(
      "ballots only change while the vote is open",
      rules.ballots_are_in_time(before, after),
    )
    proved require kept_time

    kept_rankings = tx.keeps_rule(
      "a ballot ranks each of the others' paintings once, and none of its member's own",
      rules.ballots_rank_all_others(before, after),
    )
    proved require kept_rankings

    kept_verdicts = tx.keeps_rule(
      "the jury's order is set at the close, and never changes",
      rules.verdicts_are_final(before, after),
    )
    proved require kept_verdicts

    kept_orders = tx.keeps_rule(
      "a vote closes with an order of just the paintings that are in the running",
      rules.closing_ranks_every_entry(before, after),
    )
    proved require kept_orders

    kept_quorum = tx.keeps_rule(
      "a vote closes with five ballots, unless there's nothing to compare",
      rules.closing_has_a_quorum(before, after),
    )
    proved require kept_quorum

    kept_swaps = tx.keeps_rule(
      "only a secretary swaps paintings, in their own name and after the close, and that's final",
      rules.swaps_are_signed_and_final(before, after, tx.user_id, is_secretary),
    )
    proved require kept_swaps

    // The `if` leaves out the tests that break a rule on purpose.
    if not tx.skips_proof {
      proved require if validity.is_valid(before) { validity.is_valid(after) }
      proved require if validity.is_valid(before) {
        fair_close.every_verdict_is_the_count(before, after)
      }

      proof fair_close.five_ballots_are_enough(after)
      proved require if validity.is_valid(before) {
        fair_close.every_pair_was_judged(before, after)
      }
    }
  }
}
