// Closing the vote, which counts the ballots once and for all.
import calls { Seen }
import server/backend { Staff, User }
import ../share/measures { Wall }
import ../share/quorum { ballots_needed, quorum, shortfall_text }
import ./access
import ./state { SkippedPair, State }
import ./verdicts

// This fixes the wall's measurements too, so they have to be the ones that the secretary saw.
export mutation close(
  secretary: Staff,
  edit db: State,
  exhibition_id: Text,
  seen_wall: Seen<Wall>,
) {
  spec running = access.paintings_in_the_running(old db, exhibition_id)
  spec ballots = access.rankings_to_count(old db, secretary, exhibition_id)
  claim if succeeds {
    db.verdicts.row(exhibition_id) == verdicts.of(running, ballots)
  }

  var exhibition = access.exhibition_at(db, exhibition_id, :voting)
  seen_wall.check_unchanged(exhibition.plan.wall)
  ids = access.paintings_in_the_running(db, exhibition_id)
  rankings = access.rankings_to_count(db, secretary, exhibition_id)
  needed = ballots_needed(rankings.size, ids.size)
  if needed > 0 { fail calls.invalid(shortfall_text(needed)) }

  exhibition.stage = :closed
  db.exhibitions.put(exhibition_id, exhibition)
  db.verdicts.insert(exhibition_id, verdicts.of(ids, rankings))
}

pub data Workings { locked_count: Int, skipped: List<SkippedPair> }

// This is none if too few members voted.
export query workings(_user: User, db: State, exhibition_id: Text) -> Workings? {
  spec voted = access.voters(db, exhibition_id)
  claim if succeeds and voted.size >= 5 { result is not none }

  // A majority of one or two judges would tell how each voted. So whichever two painters stood
  // aside from a pair, at least three other members have ranked it.
  claim if succeeds and result is not none {
    every painter: Text {
      every rival: Text {
        voted.count(voter => voter != painter and voter != rival) >= 3
      }
    }
  }

  verdict =
    access.verdict(db, exhibition_id) else fail calls.not_found("That vote hasn't been counted.")
  if access.voters(db, exhibition_id).size < quorum { return none }
  Workings { locked_count: verdict.locked_count, skipped: verdict.skipped }
}
