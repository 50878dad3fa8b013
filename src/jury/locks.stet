// The preferences that have been locked in, with all that follows from them.

// `above[a][b]` says that a chain of locked preferences leads from a down to b.
pub type Locks { above: List<List<Bool>> }
  claim every row in @above { row.size == @above.size }

pub fn Locks.new(paintings: Size) -> Locks {
  Locks { above: List.filled(paintings, List.filled(paintings, false)) }
}

// Locks `winner` above `loser`, or returns false if that would form a circle.
pub fn Locks.lock(edit self, winner: Size, loser: Size) -> Bool {
  if winner == loser or @above[loser][winner] { return false }

  beneath = copy @above[loser]
  for high in 0..@above.size {
    // A painting that's above the loser already has nothing to gain.
    if (high == winner or @above[high][winner]) and not @above[high][loser] {
      @above[high] = List.filled_by(beneath.size, low => @above[high][low] or low == loser or beneath[low])
    }
  }

  true
}

// Each place goes to the earliest entry that has none of the remaining ones locked above it.
pub fn Locks.order(self) -> List<Size> {
  var placed = List<Size>(), waiting: List<Size> = List.filled_by(@above.size, painting => painting)
  while not waiting.is_empty() {
    next = waiting.find_where(low => not waiting.any(high => @above[high][low]))
      else panic("without a circle, some painting is on top")
    placed.push(waiting.remove(next))
  }

  placed
}
