// Fills the wall from the jury's order, and fills it again when a painting is withdrawn.
part hanging_lemmas

import ../../share/measures { Length, Layout }

pub data Work { id: Text, painter: Text, width: Length }

// `firsts` has one work for each painter who's on the wall, and `extras` has their others.
pub type Hanging {
  pub readonly layout: Layout,
  pub readonly firsts: List<Work>,
  pub readonly extras: List<Work>,
}
  // The wall is never overfilled. The last work needs no gap after it.
  claim span(@layout, @firsts) + span(@layout, @extras) - @layout.gap <= @layout.walls[0].width
  claim has_one_each(@firsts)
  claim every work in @extras { has_painter(@firsts, work.painter) }

pub fn Hanging.has(self, work: Work) -> Bool { @firsts.has(work) or @extras.has(work) }

pub fn hang(layout: Layout, order: [Work]) -> Hanging {
  claim result.layout == layout and result.is_fair_to(order)
  claim result.row() == filled_row(layout, [], order)
  claim if has_no_repeat(order) {
    result.has_none_twice() and result.passes_over_only_wider(order)
  }

  proof hangs_none_twice(layout, [], order)
  proof takes_firsts_in_turn(layout, order)
  proof takes_extras_in_turn(layout, firsts_among(layout, [], order), order)
  fill(layout, [], order)
}

// `remaining` is the jury's order without the works that have been withdrawn. This keeps what it
// can, since in a fresh hanging a wide reserve could push off a painter who's been told they're in.
pub fn Hanging.refilled(self, remaining: [Work]) -> Hanging {
  claim result.layout == @layout and result.is_fair_to(remaining)
  claim result.row() == refilled_row(@layout, @row(), remaining)
  claim every work in @firsts {
    if remaining.has(work) { result.firsts.has(work) }
  }

  claim every work in remaining {
    if @has(work) { has_painter(result.firsts, work.painter) }
  }

  claim if has_no_repeat(remaining) { result.has_none_twice() }

  hung = remaining.filter(work => @has(work))
  reserves = remaining.filter(work => not @has(work))
  kept = @firsts.filter(work => remaining.has(work))
  proof hangs_none_twice(@layout, kept, hung + reserves)
  proof keeps_every_painter(@layout, @firsts + @extras, kept, hung, reserves)
  fill(@layout, kept, hung + reserves)
}

// Starts from the first works that are `kept`, and goes down the queue twice: for each other
// painter's first work, and then for any more.
fn fill(layout: Layout, kept: [Work], queue: [Work]) -> Hanging {
  proved require span(layout, kept) - layout.gap <= layout.walls[0].width and has_one_each(kept)
  proved require every work in kept { queue.has(work) }
  claim result.layout == layout and result.is_fair_to(queue)
  claim every work in kept { result.firsts.has(work) }
  claim result.row() == filled_row(layout, kept, queue)

  var firsts: List<Work> = kept, extras = List<Work>()
  var free: Int = layout.walls[0].width - kept.sum(work => work.width + layout.gap)
  for at, work in queue {
    invariant free == layout.walls[0].width - span(layout, firsts)
    invariant firsts == firsts_among(layout, kept, queue[..at])
    invariant every passed in queue[..at] {
      shows_painter(firsts, passed.painter) or passed.width > free
    }

    if work.width <= free and not shows_painter(firsts, work.painter) {
      firsts.push(work)
      free -= work.width + layout.gap
    }
  }

  for at, work in queue {
    invariant free == layout.walls[0].width - span(layout, firsts) - span(layout, extras)
    invariant extras == extras_among(layout, firsts, queue[..at])
    invariant every passed in queue[..at] {
      firsts.has(passed) or extras.has(passed) or passed.width > free
    }

    if work.width <= free and not firsts.has(work) {
      extras.push(work)
      free -= work.width + layout.gap
    }
  }

  Hanging { layout, firsts, extras }
}

fn shows_painter(works: [Work], painter: Str) -> Bool { works.any(work => work.painter == painter) }

// ## What the claims mean

// The wall that some works take up, with a gap after each.
pub spec fn span(layout: Layout, works: [Work]) -> Int {
  works.sum(work => work.width + layout.gap)
}

pub spec fn has_one_each(works: [Work]) -> Bool {
  every j in 0..works.size {
    every i in 0..j { works[i].painter != works[j].painter }
  }
}

pub spec fn Hanging.is_fair_to(self, entries: [Work]) -> Bool {
  beside_firsts = @layout.walls[0].width - span(@layout, @firsts)
  left_over = beside_firsts - span(@layout, @extras)

  // A painter who's left out has nothing that would fit, even with all the extras taken down.
  firsts_come_first = every work in entries {
    work.width > beside_firsts or has_painter(@firsts, work.painter)
  }

  is_full = every work in entries { @has(work) or work.width > left_over }
  has_only_entries = every work in @firsts + @extras { entries.has(work) }
  firsts_come_first and is_full and has_only_entries
}

pub spec fn has_painter(works: [Work], painter: Str) -> Bool {
  any work in works { work.painter == painter }
}

pub spec fn has_no_repeat(works: [Work]) -> Bool { works.all_distinct(work => work.id) }

pub spec fn Hanging.has_none_twice(self) -> Bool { has_no_repeat(@firsts + @extras) }

// A work is passed over for one that's ranked lower only if it's wider, or if the lower one is
// another painter's first. So nobody's worst is their first while a better one would do.
spec fn Hanging.passes_over_only_wider(self, order: [Work]) -> Bool {
  firsts_are_in_turn(@firsts, order) and extras_are_in_turn(@firsts, @extras, order)
}

spec fn firsts_are_in_turn(firsts: [Work], order: [Work]) -> Bool {
  every low in 0..order.size {
    every high in 0..low {
      if firsts.has(order[low]) and order[high].width <= order[low].width {
        is_shown_by(firsts, order, high)
      }
    }
  }
}

// The painter of the work at `place` has their first there, or higher up.
spec fn is_shown_by(firsts: [Work], order: [Work], place: Int) -> Bool {
  require 0 <= place < order.size

  any at in 0..=place {
    firsts.has(order[at]) and order[at].painter == order[place].painter
  }
}

spec fn extras_are_in_turn(firsts: [Work], extras: [Work], order: [Work]) -> Bool {
  every low in 0..order.size {
    every high in 0..low {
      if extras.has(order[low]) and order[high].width <= order[low].width {
        firsts.has(order[high]) or extras.has(order[high])
      }
    }
  }
}

// ## The one hanging that the rules allow
// This shares no code with `fill`, so that one slip can't change both.

pub spec data Row { firsts: [Work], extras: [Work] }

pub spec fn Hanging.row(self) -> Row { Row { firsts: @firsts, extras: @extras } }

pub spec fn Row.has(self, work: Work) -> Bool { @firsts.has(work) or @extras.has(work) }

pub spec fn filled_row(layout: Layout, kept: [Work], queue: [Work]) -> Row {
  firsts = firsts_among(layout, kept, queue)
  Row { firsts, extras: extras_among(layout, firsts, queue) }
}

// The first works stay, and the other works that were hanging have their turn before the reserves.
pub spec fn refilled_row(layout: Layout, was: Row, remaining: [Work]) -> Row {
  queue = remaining.filter(work => was.has(work)) + remaining.filter(work => not was.has(work))
  filled_row(layout, was.firsts.filter(work => remaining.has(work)), queue)
}

// A work is a first if its painter has none yet, and it fits beside the firsts ahead of it.
spec fn firsts_among(layout: Layout, kept: [Work], queue: [Work]) -> [Work] {
  claim every work in result { kept.has(work) or queue.has(work) }
  claim every work in kept { result.has(work) }

  work = queue.last() else return kept
  ahead = firsts_among(layout, kept, queue[..queue.size - 1])
  fits = span(layout, ahead) + work.width <= layout.walls[0].width
  if fits and not has_painter(ahead, work.painter) { ahead + [work] } else { ahead }
}

// Any other is an extra if it fits beside all of the firsts, and the extras ahead of it.
spec fn extras_among(layout: Layout, firsts: [Work], queue: [Work]) -> [Work] {
  claim every work in result { queue.has(work) and not firsts.has(work) }

  work = queue.last() else return []
  ahead = extras_among(layout, firsts, queue[..queue.size - 1])
  fits = span(layout, firsts) + span(layout, ahead) + work.width <= layout.walls[0].width
  if fits and not firsts.has(work) { ahead + [work] } else { ahead }
}
