// Who may see and do what. Queries and mutations get their rows from these functions, and don't
// test the user themselves. Everyone who has an account is a member of the cooperative.
import calls
import server/backend { Staff, User }
import server/private_rows
import ./roles { Role }
import ./state { Ballot, Exhibition, Painting, Stage, State, Swap, Verdict }
import ./validity

pub fn is_secretary(user: User) -> Bool { user.role >= Role.secretary.rank() }

// ## Exhibitions
// Every member may see them all. The exports that change one take `Staff`, which is a secretary.

// Newest first, each with its id.
pub fn exhibitions(db: State) -> List<(Text, Exhibition)> {
  claim every (id, it) in result {
    db.exhibitions.row(id) is some(saved) and identical(saved, it)
  }

  claim every id: Text {
    if db.exhibitions.row(id) is not none {
      any row in result { row.0 == id }
    }
  }

  db.exhibitions.all().reversed().to_list()
}

pub fn exhibition(db: State, id: Str) -> Exhibition {
  db.exhibitions.get(id) else fail calls.not_found("There's no such exhibition.")
}

// For something that can only be done at one stage.
pub fn exhibition_at(db: State, id: Str, needed: Stage) -> Exhibition {
  saved = exhibition(db, id)
  if saved.stage != needed { fail calls.invalid(wrong_stage(needed, saved.stage)) }
  saved
}

table wrong_stage(needed: Stage, actual: Stage) -> Str {
  :entering | _         => "Entries have closed, and the paintings have gone to the jury."
  _         | :entering => "The vote hasn't opened yet."
  _         | :voting   => "The vote is still open."
  _         | :closed   => "The secretary has closed the vote."
}

// ## Paintings
// Every member may see every painting, but only its painter may change it. The export that
// withdraws anyone's takes `Staff`.

// In the order of entry, each with its id.
pub fn paintings(db: State, exhibition_id: Str) -> List<(Text, Painting)> {
  claim every (id, it) in result {
    db.paintings.row(id) == it and it.exhibition_id == exhibition_id
  }

  claim every id: Text {
    if db.paintings.row(id)?.exhibition_id == exhibition_id {
      any row in result { row.0 == id }
    }
  }

  claim result.strictly_sorted((a, b) => a.0 < b.0)

  db.paintings.all_with_key(it => it.exhibition, exhibition_id).to_list()
}

pub fn painting(db: State, id: Str) -> Painting {
  db.paintings.get(id) else fail calls.not_found("That painting has been removed.")
}

pub fn own_painting(db: State, user: User, id: Str) -> Painting {
  saved = painting(db, id)
  if saved.painter_id != user.id { fail calls.forbidden("That isn't your painting.") }
  saved
}

// The ids of the paintings that haven't been withdrawn, in the order of entry.
pub fn paintings_in_the_running(db: State, exhibition_id: Str) -> List<Text> {
  claim every id: Text { result.has(id) == validity.is_running(db, id, exhibition_id) }
  claim result.strictly_sorted((a, b) => a < b)

  paintings(db, exhibition_id).filter(((_, it)) => it.withdrawal is none).map(((id, _)) => id)
}

pub fn paintings_to_rank(db: State, voter_id: Str, exhibition_id: Str) -> List<Text> {
  claim every id: Text {
    result.has(id)
      == (validity.is_running(db, id, exhibition_id)
        and db.paintings.row(id)?.painter_id != voter_id)
  }

  claim result.strictly_sorted((a, b) => a < b)

  paintings(db, exhibition_id)
    .filter(((_, it)) => it.withdrawal is none and it.painter_id != voter_id)
    .map(((id, _)) => id)
}

pub fn without_withdrawn(db: State, ids: [Text]) -> List<Text> {
  claim result == ids.filter(id => db.paintings.row(id)?.withdrawal is none)

  ids.filter(id => db.paintings.get(id)?.withdrawal is none)
}

// ## Ballots
// A member sees only their own, whatever their role.

pub fn own_ballot(db: State, user: User, exhibition_id: Str) -> Ballot? {
  claim if result is not none {
    db.ballots.row((exhibition_id, user.id)) is some(row) and row.owner == user.id
  }

  claim result?.ranking == validity.saved_ranking(db, exhibition_id, user.id)

  sealed = try db.ballots.get((exhibition_id, user.id))
  ballot = try sealed.read(private_rows.read_as(user.id))
  copy ballot
}

// Members are told how many there are, and only a secretary who they are.
pub fn voters(db: State, exhibition_id: Str) -> List<Text> {
  claim every id: Text {
    result.has(id) == (db.ballots.row((exhibition_id, id)) is not none)
  }

  claim result.strictly_sorted((a, b) => a < b)

  db.ballots.all().under(exhibition_id).keys().map(((_, voter)) => voter)
}

// Every ballot, without its voter. main.stet claims that only closing the vote calls this.
pub fn rankings_to_count(db: State, _secretary: Staff, exhibition_id: Str) -> List<List<Text>> {
  spec voted = voters(db, exhibition_id)
  claim result.size == voted.size
  claim if validity.is_valid(db) {
    every at, ranking in result {
      validity.saved_ranking(db, exhibition_id, voted[at]) == ranking
    }
  }

  voters(db, exhibition_id).map(voter_id => {
    sealed = db.ballots.get((exhibition_id, voter_id)) else panic("each voter has a ballot")
    sealed.read(private_rows.read_as(sealed.owner))?.ranking else panic("it's read as its owner")
  })
}

// ## Verdicts
// Every member may see them.

pub fn verdict(db: State, exhibition_id: Str) -> Verdict? { db.verdicts.get(exhibition_id) }

// ## Swaps
// Every member may see them. The export that makes one takes `Staff`.

// Each with its own id.
pub fn swaps(db: State, exhibition_id: Str) -> List<(Text, Swap)> {
  claim every (id, it) in result { db.swaps.row((exhibition_id, id)) == it }
  claim every id: Text {
    if db.swaps.row((exhibition_id, id)) is not none {
      any row in result { row.0 == id }
    }
  }

  claim result.strictly_sorted((a, b) => a.0 < b.0)

  db.swaps.all().under(exhibition_id).to_list().map(((key, it)) => (key.1, it))
}
