// The preferences that have been locked in, with all that follows from them.

// `above[a][b]` says that a chain of locked preferences leads from a down to b.
pub type Locks { pub readonly size: Size, above: List<List<Bool>> }
  claim @above.size == @size and every row in @above { row.size == @size }
  // Every chain is recorded, and none leads back to where it began.
  claim every a in 0..@size {
    every b in 0..@size {
      every c in 0..@size {
        if @above[a][b] and @above[b][c] { @above[a][c] }
      }
    }
  }
  claim every a in 0..@size { not @above[a][a] }

pub spec fn Locks.puts_above(self, high: Int, low: Int) -> Bool {
  0 <= high < @size and 0 <= low < @size and @above[high][low]
}

pub fn Locks.new(size: Size) -> Locks {
  claim result.size == size
  claim every a in 0..size {
    every b in 0..size { not result.puts_above(a, b) }
  }

  Locks { size, above: List.filled(size, List.filled(size, false)) }
}

// Locks `winner` above `loser`, or returns false if that would form a circle.
pub fn Locks.lock(edit self, winner: Size, loser: Size) -> Bool {
  require winner < @size and loser < @size and winner != loser
  claim @size == old @size
  claim result != (old self).puts_above(loser, winner)
  claim every a in 0..@size {
    every b in 0..@size {
      @puts_above(a, b)
        == ((old self).puts_above(a, b) or (result and (old self).would_join(a, winner, loser, b)))
    }
  }

  if @above[loser][winner] { return false }

  beneath = copy @above[loser]
  for high in 0..@size {
    invariant every a in 0..@size {
      every b in 0..@size {
        @above[a][b]
          == ((old self).puts_above(a, b)
            or (a < high and (old self).would_join(a, winner, loser, b)))
      }
    }

    // A painting that's above the loser already has nothing to gain.
    if (high == winner or @above[high][winner]) and not @above[high][loser] {
      @above[high] = List.filled_by(@size, low => @above[high][low] or low == loser or beneath[low])
    }
  }

  true
}

// Whether a new lock of `winner` above `loser` would complete a chain from `top` down to `bottom`.
pub spec fn Locks.would_join(self, top: Int, winner: Int, loser: Int, bottom: Int) -> Bool {
  (top == winner or @puts_above(top, winner)) and (bottom == loser or @puts_above(loser, bottom))
}

// Each place goes to the earliest entry that has none of the remaining ones locked above it.
pub fn Locks.order(self) -> List<Size> {
  claim result.size == @size and every painting in 0..@size { result.has(painting) }
  claim result.all_distinct(painting => painting) and every painting in result { painting < @size }
  claim @is_followed_by(result) and @leaves_ties_to_entry(result)
  claim never panics
  claim terminates

  var placed = List<Size>(), waiting: List<Size> = List.filled_by(@size, painting => painting)
  while not waiting.is_empty() {
    invariant every painting in 0..@size { placed.has(painting) or waiting.has(painting) }
    invariant every high in placed {
      every low in waiting { not @puts_above(low, high) }
    }

    invariant every painting in placed { painting < @size and not waiting.has(painting) }
    invariant every painting in waiting { painting < @size }
    invariant waiting.strictly_sorted((a, b) => a < b)
    invariant every i in 0..placed.size {
      every low in waiting {
        if low < placed[i] {
          (any k in i..placed.size { @puts_above(placed[k], low) })
            or any high in waiting { @puts_above(high, low) }
        }
      }
    }

    proof one_is_on_top(self, waiting)
    next = waiting.find_where(painting => @is_on_top(painting, waiting))
      else panic("without a circle, some painting is on top")
    placed.push(waiting.remove(next))
  }

  placed
}

fn Locks.is_on_top(self, painting: Size, rivals: [Size]) -> Bool {
  require painting < @size
  proved require every rival in rivals { rival < @size }
  claim result == every rival in rivals { not @puts_above(rival, painting) }

  not rivals.any(rival => @above[rival][painting])
}

pub spec fn Locks.is_followed_by(self, order: [Size]) -> Bool {
  every j in 0..order.size {
    every i in 0..j { not @puts_above(order[j], order[i]) }
  }
}

// A painting comes after a later entry only if it's locked beneath that one, or one between them.
pub spec fn Locks.leaves_ties_to_entry(self, order: [Size]) -> Bool {
  every j in 0..order.size {
    every i in 0..j {
      if order[j] < order[i] {
        any k in i..j { @puts_above(order[k], order[j]) }
      }
    }
  }
}

proof fn one_is_on_top(locks: Locks, paintings: [Size]) {
  require paintings.size > 0
  claim any top in paintings {
    every other in paintings { not locks.puts_above(other, top) }
  }

  if paintings.size > 1 { one_is_on_top(locks, paintings[1..]) }
}
