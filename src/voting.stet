// Opening the vote, and each member's own ballot.
import calls { Seen }
import sha256
import server/backend { Staff, User }
import server/private_rows { Private }
import ./access
import ./state { Ballot, State }
import ./validity

export mutation open(_secretary: Staff, edit db: State, exhibition_id: Text) {
  var exhibition = access.exhibition_at(db, exhibition_id, :entering)
  if access.paintings(db, exhibition_id).size < 2 {
    fail calls.invalid("A vote needs at least two paintings.")
  }

  exhibition.stage = :voting
  db.exhibitions.put(exhibition_id, exhibition)
}

// The ids of the members who have voted, so that the secretary can remind the rest.
export query voters(_secretary: Staff, db: State, exhibition_id: Text) -> List<Text> {
  access.voters(db, exhibition_id)
}

// `ranking` has paintings' ids, best first. `revision` is 0 until the ballot has been cast.
pub data BallotPaper { ranking: List<Text>, revision: Int }

export query my_ballot(user: User, db: State, exhibition_id: Text) -> BallotPaper {
  // A member is shown the order that will be counted.
  claim if succeeds and access.own_ballot(db, user, exhibition_id) is some(own) {
    result.ranking == own.ranking.filter(id => db.paintings.row(id)?.withdrawal is none)
  }

  to_rank = access.paintings_to_rank(db, user.id, exhibition_id)
  if access.own_ballot(db, user, exhibition_id) is some(saved) {
    ranking = access.without_withdrawn(db, saved.ranking)
    return BallotPaper { ranking, revision: saved.revision }
  }

  BallotPaper { ranking: starting_order(user.id, to_rank), revision: 0 }
}

// People move only some of the rows, so a common starting order would favor its top.
fn starting_order(member_id: Str, ids: [Text]) -> List<Text> {
  ids.sorted_by(id => sha256.sha256("{member_id} {id}"))
}

// With `seen_revision`, a ballot that arrives late can't replace a newer one.
export mutation cast(
  user: User,
  edit db: State,
  exhibition_id: Text,
  ranking: List<Text>,
  seen_revision: Seen<Int>,
) {
  // The order that's saved is the one that was sent.
  claim if succeeds {
    validity.saved_ranking(db, exhibition_id, user.id)
      == ranking.filter(id => db.paintings.row(id)?.withdrawal is none)
  }

  _ = access.exhibition_at(db, exhibition_id, :voting)
  revision = access.own_ballot(db, user, exhibition_id)?.revision else 0
  seen_revision.check_unchanged(
    revision,
    message: "You've cast a ballot from somewhere else meanwhile. Cast this one again to replace it.",
  )

  // A painting may have been withdrawn while this was on its way, which isn't the voter's mistake.
  current = access.without_withdrawn(db, ranking)
  if current.sorted() != access.paintings_to_rank(db, user.id, exhibition_id) {
    fail calls.invalid("Rank each of the other members' paintings once, and none of your own.")
  }

  ballot = Ballot { ranking: current, revision: revision + 1 }
  db.ballots.put((exhibition_id, user.id), Private(user.id, ballot))
}
