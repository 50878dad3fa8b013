// Tideman's ranked pairs, which turns the ballots into one order.
part fairness

import ./locks { Locks }
import ./preferences { Preference, are_the_majorities, beats, outranks, votes_for }

// `order` is best first. `skipped` are the preferences that would have formed a circle.
pub data Count { order: List<Size>, locked: List<Preference>, skipped: List<Preference> }

pub fn count(paintings: Size, ballots: [List<Size>]) -> Count {
  claim are_the_majorities(result.locked + result.skipped, paintings, ballots)
  claim (result.locked + result.skipped).all_distinct(it => it)
  claim result.has_each_once(paintings)
  claim result.follows_its_locks()
  claim result.skips_only_circles()
  claim result.leaves_ties_to_entry()
  claim terminates

  lock_in(paintings, preferences.strongest_first(paintings, ballots))
}

fn lock_in(paintings: Size, ranked: [Preference]) -> Count {
  proved require preferences.is_strongest_first(ranked)
  proved require every it in ranked {
    it.winner < paintings and it.loser < paintings and it.winner != it.loser
  }

  claim is_permutation(result.locked + result.skipped, ranked)
  claim result.has_each_once(paintings)
  claim result.follows_its_locks()
  claim result.skips_only_circles()
  claim result.leaves_ties_to_entry()

  var held = Locks(paintings), locked = List<Preference>(), skipped = List<Preference>()
  for at, preference in ranked {
    invariant is_permutation(locked + skipped, ranked[..at])

    invariant every it in locked {
      it.winner != it.loser and held.puts_above(it.winner, it.loser)
    }

    invariant every it in skipped {
      it.winner != it.loser and held.puts_above(it.loser, it.winner)
    }

    invariant every a in 0..paintings {
      every b in 0..paintings { has_chain(locked, a, b) == (a == b or held.puts_above(a, b)) }
    }

    // All that's locked so far outranks this preference, and so does any chain that blocks it.
    invariant every it in locked {
      every later in at..ranked.size { outranks(it, ranked[later]) }
    }

    if held.lock(preference.winner, preference.loser) {
      locked.push(preference)
    } else {
      prove ahead_of(preference, locked) == locked
      skipped.push(preference)
    }
  }

  Count { order: held.order(), locked, skipped }
}

// ## What the claims mean

pub spec fn Count.has_each_once(self, paintings: Size) -> Bool {
  @order.size == paintings
    and @order.all_distinct(painting => painting)
    and (every painting in 0..paintings { @order.has(painting) })
    and every painting in @order { painting < paintings }
}

pub spec fn Count.follows_its_locks(self) -> Bool {
  (every it in @locked { is_above(@order, it.winner, it.loser) })
    and every it in @skipped { is_above(@order, it.loser, it.winner) }
}

// A preference is skipped only if stronger ones, all locked, lead from its loser to its winner.
pub spec fn Count.skips_only_circles(self) -> Bool {
  every it in @skipped { has_chain(ahead_of(it, @locked), it.loser, it.winner) }
}

// A painting comes after a later entry only if it's locked beneath that one, or one between them.
pub spec fn Count.leaves_ties_to_entry(self) -> Bool {
  every j in 0..@order.size {
    every i in 0..j {
      if @order[j] < @order[i] {
        any k in i..j { has_chain(@locked, @order[k], @order[j]) }
      }
    }
  }
}

spec fn ahead_of(preference: Preference, others: [Preference]) -> [Preference] {
  others.filter(other => outranks(other, preference))
}

// Whether one can get from `top` to `bottom` by going from winner to loser. Such a chain either
// does without the last link, or goes through it.
spec fn has_chain(links: [Preference], top: Int, bottom: Int) -> Bool {
  last = links.last() else return top == bottom
  rest = links[..links.size - 1]
  has_chain(rest, top, bottom)
    or (has_chain(rest, top, last.winner) and has_chain(rest, last.loser, bottom))
}

pub spec fn is_above<T: Equal>(order: [T], high: T, low: T) -> Bool {
  every i in 0..order.size {
    every j in 0..order.size {
      if order[i] == high and order[j] == low { i < j }
    }
  }
}
