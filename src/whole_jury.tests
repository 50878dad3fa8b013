// Takes the server through random exhibitions beside a slow model, which is written from NOTES.md
// and shares no code with it. This covers what the proofs leave out: that a fair request succeeds,
// that ids sort in the order in which things were done, and what each change is said to have moved.
import calls { Seen }
import random
import server/scenarios { TestClient, kill, start }
import ../share/measures { Wall }
import ./account { joined }
import ./examples { spring }
import ./helpers { Show, set_up }
import ./jury/hanging { Work }
import ./jury/slow_hanging { ModelWalls }
import ./main { play }
import ./paintings
import ./selection { Move, Placing }
import ./swaps { Pick }
import ./voting

data Piece { id: Text, painter: Int, width: Int }
data Link { winner: Int, loser: Int, share: F64 }

fn leads_to(locked: [Link], from: Int, to: Int) -> Bool {
  from == to or locked.any(it => it.winner == from and leads_to(locked, it.loser, to))
}

fn jury_order(pieces: [Piece], ballots: [List<Text>]) -> List<Piece> {
  var majorities = List<Link>(), locked = List<Link>()
  for winner, a in pieces {
    for loser, b in pieces {
      with_both = ballots.filter(ballot => ballot.has(a.id) and ballot.has(b.id))
      wins = with_both.count(ballot => (ballot.find(a.id) else 0) < (ballot.find(b.id) else 0))
      if 2 * wins > with_both.size {
        majorities.push(Link { winner, loser, share: F64(wins) / F64(with_both.size) })
      }
    }
  }

  for link in majorities.sorted_by(it => (-it.share, it.winner, -it.loser)) {
    if not leads_to(locked, link.loser, link.winner) { locked.push(link) }
  }

  var order = List<Piece>(), waiting: List<Int> = List.filled_by(pieces.size, at => at)
  while waiting.find_where(low => not locked.any(it => it.loser == low and waiting.has(it.winner)))
      is some(next) {
    order.push(pieces[waiting.remove(next)])
  }

  order
}

fn Piece.work(self) -> Work { Work { id: @id, painter: "{@painter}", width: @width } }

fn placings(model: ModelWalls, order: [Work], remaining: [Work]) -> List<Placing> {
  order.map(work => Placing { painting_id: work.id, standing: model.standing_of(work, remaining) })
}

// The model doesn't ask who withdrew a painting, so the secretary has to have the painter's effect.
fn withdraw(show: Show, painter: TestClient, id: Text, is_absent: Bool = false) {
  if is_absent {
    show.secretary.send(Server.paintings.withdraw_as_secretary(id, "Absent"))
  } else {
    painter.send(Server.paintings.withdraw(id))
  }
}

fn moves(before: ModelWalls, after: ModelWalls, remaining: [Work]) -> List<Move> {
  remaining
    .map(it => Move { painting_id: it.id, from: before.wall_of(it), to: after.wall_of(it) })
    .filter(it => it.from != it.to)
}

// Tries to swap `one` with each painting until that's taken, and returns the walls after it.
fn try_swaps(show: Show, model: ModelWalls, one: Work, remaining: [Work]) -> ModelWalls {
  expect show.secretary.send(Server.swaps.partners(show.id, one.id))
    == remaining.filter(it => model.swapped(one, it, remaining) is not none).map(it => it.id)
  for other in remaining {
    picks = [one, other].map(it => Pick { painting_id: it.id, wall: model.wall_of(it) else 0 })
    swapping = Server.swaps.swap(show.id, picks[0], picks[1])
    if model.swapped(one, other, remaining) is some(next) {
      show.secretary.send(swapping)
      expect show.overview().selection?.changes.last()?.moves == moves(model, next, remaining)
      return next
    }

    expect show.secretary.send(swapping) fails e and e.kind is :invalid
  }

  copy model
}

test "a whole exhibition agrees with a slow model" (seed: u32) with scenarios {
  set_time_limit(2m)
  play(() => {
    var show = set_up(spring, :planned), rng = random.new(seed)
    walls = List.filled_by(1 + rng.below(3), id => Wall {
      id,
      name: "Wall {id}",
      width: 10 * (15 + rng.below(16)),
    })

    show.layout = show.secretary.send(show.replanning(layout => { layout.walls = walls })).layout
    members = [
      copy show.ann,
      copy show.bo,
      copy show.cy,
      copy show.secretary,
      joined("di"),
      joined("eve"),
    ]
    var pieces = List<Piece>(), ballots = Map<Int, List<Text>>()
    var painters: List<Int> = [0, 0, 1, 1, 2, 2, 3, 3]
    rng.shuffle(edit painters)
    for painter in painters[..3 + rng.below(6)] {
      width = 10 * (2 + rng.below(14))
      pieces.push(Piece {
        id: members[painter].send(show.entering("Untitled", width)),
        painter,
        width,
      })
    }

    // Some members vote twice and some never, and a painting may be withdrawn between ballots.
    show.open()
    turnout = 5 + rng.below(2)
    while ballots.size < turnout {
      if ballots.size < 5 and pieces.size > 1 {
        expect show.secretary.send(show.closing_vote()) fails e
          and e.message.contains("so {5 - ballots.size} more")
      } else if rng.below(4) == 0 {
        break
      }

      voter = rng.below(members.size)
      var ranking = pieces.filter(it => it.painter != voter).map(it => it.id)
      rng.shuffle(edit ranking)
      revision = members[voter].send(Server.voting.my_ballot(show.id)).revision
      members[voter].send(Server.voting.cast(show.id, ranking, Seen.of(revision)))
      ballots[voter] = ranking
      if rng.below(16) == 0 and not pieces.is_empty() {
        gone = pieces.remove(rng.below(pieces.size))
        withdraw(show, members[gone.painter], gone.id, is_absent: rng.below(2) == 0)
      }
    }

    show.close()
    order = jury_order(pieces, ballots.values()).map(it => it.work())
    var remaining = copy order, model = ModelWalls { layout: show.layout }.rehung(order)
    expect show.overview().selection?.placings == placings(model, order, remaining)
    while not remaining.is_empty() {
      model = try_swaps(show, model, remaining[rng.below(remaining.size)], remaining)
      gone = remaining.remove(rng.below(remaining.size))
      painter = gone.painter.to_int() else panic("painters are numbered")
      withdraw(show, members[painter], gone.id, is_absent: rng.below(2) == 0)
      if rng.below(8) == 0 {
        kill()
        start([])
      }

      next = model.rehung(remaining, vacated: model.wall_of(gone))
      chosen = show.overview().selection else panic("it's closed")
      expect chosen.placings == placings(next, order, remaining)
      change = chosen.changes.last() else panic("something was withdrawn")
      expect change.event.act == :withdrawal(gone.id) and change.vacated == model.wall_of(gone)
      expect change.moves == moves(model, next, remaining)
      model = next
    }
  })
}
