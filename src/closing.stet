// Closing the vote, which counts the ballots once and for all, and what members see of that.
import calls { Seen }
import text_search
import unicode
import server/backend { Staff, User }
import ../share/measures { Layout }
import ../share/quorum { ballots_needed, quorum, shortfall_text }
import ./access
import ./account
import ./state { SkippedPair, State }
import ./verdicts

// This fixes the walls and the gap too, so they have to be as the secretary saw them.
export mutation close(
  secretary: Staff,
  edit db: State,
  exhibition_id: Text,
  seen_layout: Seen<Layout>,
) {
  spec running = access.paintings_in_the_running(old db, exhibition_id)
  spec ballots = access.rankings_to_count(old db, secretary, exhibition_id)
  claim if succeeds {
    db.verdicts.row(exhibition_id) == verdicts.of(running, ballots)
  }

  var exhibition = access.exhibition_at(db, exhibition_id, :voting)
  seen_layout.check_unchanged(exhibition.plan.layout)
  ids = access.paintings_in_the_running(db, exhibition_id)
  rankings = access.rankings_to_count(db, secretary, exhibition_id)
  needed = ballots_needed(rankings.size, ids.size)
  if needed > 0 { fail calls.invalid(shortfall_text(needed)) }

  exhibition.stage = :closed
  db.exhibitions.put(exhibition_id, exhibition)
  db.verdicts.insert(exhibition_id, verdicts.of(ids, rankings))
}

// A name for each ballot, in alphabetical order. This is none until five or more have been counted.
export query voter_names(_user: User, db: State, exhibition_id: Text) -> List<Text>? {
  spec voted = access.voters(db, exhibition_id)
  spec is_public = db.exhibitions.row(exhibition_id)?.stage == :closed and voted.size >= 5
  claim succeeds and (result is not none) == is_public
  claim if succeeds and result is some(names) {
    is_permutation(names, voted.map(id => db.names.row(id) else ""))
  }

  voters = access.voters(db, exhibition_id)
  if db.stage_of(exhibition_id) != :closed or voters.size < quorum { return none }

  // Folding ignores case and accents, so that Élodie comes before Eve and not after Zoé.
  voters.map(id => account.name_of(db, id)).sorted_by(name => text_search.fold(unicode.trim(name)))
}

pub data Workings { locked_count: Int, skipped: List<SkippedPair> }

// This is none if too few members voted.
export query workings(_user: User, db: State, exhibition_id: Text) -> Workings? {
  spec voted = access.voters(db, exhibition_id)
  claim if succeeds and voted.size >= 5 { result is not none }

  // A majority of one or two judges would tell how each voted. So whichever two painters stood
  // aside from a pair, at least three other members have ranked it.
  claim if succeeds and result is not none {
    every painter: Text {
      every rival: Text {
        voted.count(voter => voter != painter and voter != rival) >= 3
      }
    }
  }

  verdict =
    access.verdict(db, exhibition_id) else fail calls.not_found("That vote hasn't been counted.")
  if access.voters(db, exhibition_id).size < quorum { return none }
  Workings { locked_count: verdict.locked_count, skipped: verdict.skipped }
}
