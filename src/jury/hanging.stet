// Fills the wall from the jury's order, and fills it again when a painting is withdrawn.
import ../../share/measures { Length, Wall }

pub data Work { id: Text, painter: Text, width: Length }

// `firsts` has one work for each painter who's on the wall, and `extras` has their others.
pub data Hanging { firsts: List<Work>, extras: List<Work> }

pub fn Hanging.has(self, work: Work) -> Bool { @firsts.has(work) or @extras.has(work) }

// The wall that some works take up, with a gap after each.
spec fn span(wall: Wall, works: [Work]) -> Int { works.sum(work => work.width + wall.gap) }

fn shows_painter(works: [Work], painter: Str) -> Bool { works.any(work => work.painter == painter) }

// Goes down the queue twice, for each painter's first work and then for any others.
pub fn hang(wall: Wall, queue: [Work]) -> Hanging {
  // The wall is never overfilled. The last work needs no gap after it.
  claim span(wall, result.firsts) + span(wall, result.extras) - wall.gap <= wall.width

  // No painter has two among the firsts, and a painter who has none there has nothing that would
  // fit, even with all the extras taken down.
  claim has_one_each(result.firsts)
  claim every work in queue {
    shows_painter(result.firsts, work.painter)
      or span(wall, result.firsts) + work.width > wall.width
  }

  // Whatever is left out doesn't fit, and whatever is hung was in the queue.
  claim every work in queue {
    result.has(work)
      or span(wall, result.firsts) + span(wall, result.extras) + work.width > wall.width
  }

  claim every work in result.firsts + result.extras { queue.has(work) }

  var firsts = List<Work>(), extras = List<Work>(), free: Int = wall.width
  for work in queue {
    if work.width <= free and not shows_painter(firsts, work.painter) {
      firsts.push(work)
      free -= work.width + wall.gap
    }
  }

  for work in queue {
    if work.width <= free and not firsts.has(work) {
      extras.push(work)
      free -= work.width + wall.gap
    }
  }

  Hanging { firsts, extras }
}

spec fn has_one_each(works: [Work]) -> Bool {
  every j in 0..works.size {
    every i in 0..j { works[i].painter != works[j].painter }
  }
}

// `remaining` is the jury's order without the works that have been withdrawn. Those that are
// hanging go to the front of the queue, or else a wide reserve could push off a painter who has
// already been told that they're in.
pub fn rehang(wall: Wall, before: Hanging, remaining: [Work]) -> Hanging {
  claim span(wall, result.firsts) + span(wall, result.extras) - wall.gap <= wall.width
  claim has_one_each(result.firsts)
  claim every work in remaining {
    shows_painter(result.firsts, work.painter)
      or span(wall, result.firsts) + work.width > wall.width
  }

  claim every work in result.firsts + result.extras { remaining.has(work) }

  firsts = before.firsts.filter(work => remaining.has(work))
  extras = remaining.filter(work => before.extras.has(work))
  reserves = remaining.filter(work => not before.has(work))
  hang(wall, firsts + extras + reserves)
}
