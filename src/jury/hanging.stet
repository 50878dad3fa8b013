// Fills the wall from the jury's order, and fills it again when a painting is withdrawn.
import ../../share/measures { Length, Wall }

pub data Work { id: Text, painter: Text, width: Length }

// `firsts` has one work for each painter who's on the wall, and `extras` has their others.
pub type Hanging { wall: Wall, pub readonly firsts: List<Work>, pub readonly extras: List<Work> }
  // The wall is never overfilled. The last work needs no gap after it.
  claim span(@wall, @firsts) + span(@wall, @extras) - @wall.gap <= @wall.width
  claim has_one_each(@firsts)

pub fn Hanging.has(self, work: Work) -> Bool { @firsts.has(work) or @extras.has(work) }

pub fn hang(wall: Wall, order: [Work]) -> Hanging {
  claim result.wall == wall and result.is_fair_to(order)

  fill(wall, [], order)
}

// `remaining` is the jury's order without the works that have been withdrawn. This keeps what it
// can, since in a fresh hanging a wide reserve could push off a painter who's been told they're in.
pub fn Hanging.refilled(self, remaining: [Work]) -> Hanging {
  claim result.wall == @wall and result.is_fair_to(remaining)
  claim every work in @firsts {
    if remaining.has(work) { result.firsts.has(work) }
  }

  hung = remaining.filter(work => @has(work))
  reserves = remaining.filter(work => not @has(work))
  fill(@wall, @firsts.filter(work => remaining.has(work)), hung + reserves)
}

// Starts from the first works that are `kept`, and goes down the queue twice: for each other
// painter's first work, and then for any more.
fn fill(wall: Wall, kept: [Work], queue: [Work]) -> Hanging {
  proved require span(wall, kept) - wall.gap <= wall.width and has_one_each(kept)
  proved require every work in kept { queue.has(work) }
  claim result.wall == wall and result.is_fair_to(queue)
  claim every work in kept { result.firsts.has(work) }

  var firsts: List<Work> = kept, extras = List<Work>()
  var free: Int = wall.width - kept.sum(work => work.width + wall.gap)
  for at, work in queue {
    invariant free == wall.width - span(wall, firsts)
    invariant every passed in queue[..at] {
      shows_painter(firsts, passed.painter) or passed.width > free
    }

    if work.width <= free and not shows_painter(firsts, work.painter) {
      firsts.push(work)
      free -= work.width + wall.gap
    }
  }

  for at, work in queue {
    invariant free == wall.width - span(wall, firsts) - span(wall, extras)
    invariant every passed in queue[..at] {
      firsts.has(passed) or extras.has(passed) or passed.width > free
    }

    if work.width <= free and not firsts.has(work) {
      extras.push(work)
      free -= work.width + wall.gap
    }
  }

  Hanging { wall, firsts, extras }
}

fn shows_painter(works: [Work], painter: Str) -> Bool { works.any(work => work.painter == painter) }

// ## What the claims mean

// The wall that some works take up, with a gap after each.
spec fn span(wall: Wall, works: [Work]) -> Int { works.sum(work => work.width + wall.gap) }

spec fn has_one_each(works: [Work]) -> Bool {
  every j in 0..works.size {
    every i in 0..j { works[i].painter != works[j].painter }
  }
}

spec fn Hanging.is_fair_to(self, entries: [Work]) -> Bool {
  beside_firsts = @wall.width - span(@wall, @firsts)
  left_over = beside_firsts - span(@wall, @extras)

  // A painter who's left out has nothing that would fit, even with all the extras taken down.
  firsts_come_first = every work in entries {
    work.width > beside_firsts or any first in @firsts { first.painter == work.painter }
  }

  is_full = every work in entries { @has(work) or work.width > left_over }
  has_only_entries = every work in @firsts + @extras { entries.has(work) }
  firsts_come_first and is_full and has_only_entries
}
