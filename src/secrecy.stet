// Proves that what's on a ballot makes no difference to what a query sends anyone else, whatever
// their role. The saved verdict stays the same here, so this says nothing of what that gives away.
// Nothing calls this code. Add a function for each new query that reads `db.ballots`.
// `fails nothing` makes sure that refusals are compared too.
import server/backend { Staff, User }
import server/private_rows { Private }
import ./access
import ./closing
import ./exhibitions
import ./state { Ballot, State }
import ./swaps
import ./voting

// Any other ballot, in place of one that has been cast.
pub data Substitute { exhibition_id: Text, voter_id: Text, ballot: Ballot }

pub fn my_ballot_shows_no_other(
  edit db: State,
  user: User,
  id: Text,
  substitute: Substitute,
) -> ProofOnly<Bool> fails nothing {
  claim result

  before = outcome(() => voting.my_ballot(user, db, id))
  if substitute.voter_id == user.id or not substitute.apply(edit db) { return proof_only(true) }
  after = outcome(() => voting.my_ballot(user, db, id))
  proof_only(identical(before, after))
}

pub fn voters_shows_no_ballot(
  edit db: State,
  secretary: Staff,
  id: Text,
  substitute: Substitute,
) -> ProofOnly<Bool> fails nothing {
  claim result

  spec was = db
  before = outcome(() => voting.voters(secretary, db, id))
  if not substitute.apply(edit db) { return proof_only(true) }
  proof same_voters(was, db, id)
  after = outcome(() => voting.voters(secretary, db, id))
  proof_only(identical(before, after))
}

// `exhibitions.list` claims that it sends nothing but these.
pub fn one_shows_no_ballot(
  edit db: State,
  user: User,
  id: Text,
  substitute: Substitute,
) -> ProofOnly<Bool> fails nothing {
  claim result

  spec was = db
  before = outcome(() => exhibitions.one(user, db, id))
  if not substitute.apply(edit db) { return proof_only(true) }
  proof same_voters(was, db, id)
  after = outcome(() => exhibitions.one(user, db, id))
  proof_only(identical(before, after))
}

pub fn workings_shows_no_ballot(
  edit db: State,
  user: User,
  id: Text,
  substitute: Substitute,
) -> ProofOnly<Bool> fails nothing {
  claim result

  spec was = db
  before = outcome(() => closing.workings(user, db, id))
  if not substitute.apply(edit db) { return proof_only(true) }
  proof same_voters(was, db, id)
  after = outcome(() => closing.workings(user, db, id))
  proof_only(identical(before, after))
}

pub fn voter_names_shows_no_ballot(
  edit db: State,
  user: User,
  id: Text,
  substitute: Substitute,
) -> ProofOnly<Bool> fails nothing {
  claim result

  spec was = db
  before = outcome(() => closing.voter_names(user, db, id))
  if not substitute.apply(edit db) { return proof_only(true) }
  proof same_voters(was, db, id)
  after = outcome(() => closing.voter_names(user, db, id))
  proof_only(identical(before, after))
}

pub fn partners_shows_no_ballot(
  edit db: State,
  secretary: Staff,
  id: Text,
  painting_id: Text,
  substitute: Substitute,
) -> ProofOnly<Bool> fails nothing {
  claim result

  before = outcome(() => swaps.partners(secretary, db, id, painting_id))
  if not substitute.apply(edit db) { return proof_only(true) }
  after = outcome(() => swaps.partners(secretary, db, id, painting_id))
  proof_only(identical(before, after))
}

// Returns false if that member hasn't voted. Whether they have is no secret from the secretary.
fn Substitute.apply(self, edit db: State) -> Bool {
  if not db.ballots.has((@exhibition_id, @voter_id)) { return false }
  db.ballots.put((@exhibition_id, @voter_id), Private(@voter_id, @ballot))
  true
}

type Outcome<T, E> = replied(T) | refused(E)

fn outcome<T, E>(call: fn() -> T fails E) -> Outcome<T, E> {
  :replied(call() catch refusal { return :refused(refusal) })
}

proof fn same_voters(a: State, b: State, exhibition_id: Text) {
  require every key: (Text, Text) { (a.ballots.row(key) is none) == (b.ballots.row(key) is none) }
  claim identical(access.voters(a, exhibition_id), access.voters(b, exhibition_id))

  (these, those) = (access.voters(a, exhibition_id), access.voters(b, exhibition_id))
  same_members_sorted(these, those, (x, y) => x < y)
}
