// Tideman's ranked pairs, which turns the ballots into one order.
import ./locks { Locks }
import ./preferences { Preference }

// `order` is best first. `skipped` are the preferences that would have formed a circle.
pub data Count { order: List<Size>, locked: List<Preference>, skipped: List<Preference> }

pub fn count(paintings: Size, ballots: [List<Size>]) -> Count {
  claim result.order.size == paintings
  claim every painting in 0..paintings { result.order.has(painting) }
  claim every it in result.locked { is_above(result.order, it.winner, it.loser) }
  claim every it in result.skipped { is_above(result.order, it.loser, it.winner) }

  var held = Locks(paintings), locked = List<Preference>(), skipped = List<Preference>()
  for preference in preferences.strongest_first(paintings, ballots) {
    invariant held.size == paintings
    invariant every it in locked {
      it.winner != it.loser and held.puts_above(it.winner, it.loser)
    }

    invariant every it in skipped {
      it.winner != it.loser and held.puts_above(it.loser, it.winner)
    }

    if held.lock(preference.winner, preference.loser) {
      locked.push(preference)
    } else {
      skipped.push(preference)
    }
  }

  Count { order: held.order(), locked, skipped }
}

spec fn is_above(order: [Size], high: Size, low: Size) -> Bool {
  every i in 0..order.size {
    every j in 0..order.size {
      if order[i] == high and order[j] == low { i < j }
    }
  }
}
