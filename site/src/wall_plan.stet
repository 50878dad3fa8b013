// Where each selected painting goes: in the jury's order from the left, with the row centered.
import ../../share/measures { Gap, Wall }
import ../../share/standing { Standing }
import ../../src/paintings { Entry }
import ../../src/selection { Selection }

// `place` is in the jury's order, and counts from 1.
pub data Ranked { key id: Text, entry: Entry, place: Int, standing: Standing }

// `left` is from the wall's left end to the painting's left edge.
pub data Spot { work: Ranked, left: Int }

// `used` includes the gaps between the paintings.
pub data WallPlan { wall: Wall, gap: Gap, spots: List<Spot>, reserves: List<Ranked>, used: Int }

pub fn ranked(entries: [Entry], chosen: Selection) -> List<Ranked> {
  var works = List<Ranked>()
  for at, placing in chosen.placings {
    entry =
      entries.first_where(it => it.id == placing.painting_id) else panic("only entries are ranked")
    works.push(Ranked { id: entry.id, entry, place: at + 1, standing: placing.standing })
  }

  works
}

pub fn WallPlan.new(wall: Wall, gap: Gap, works: [Ranked]) -> WallPlan {
  // It draws just the works that were chosen, a gap apart, and inside the wall if they fit on it.
  claim result.wall == wall
    and result.spots.map(spot => spot.work)
      == works.filter(work => work.standing is :first(_) | :extra(_))
  claim every at in 1..result.spots.size {
    result.spots[at].left == result.spots[at - 1].right() + gap
  }

  claim if result.spots.sum(spot => spot.work.entry.details.width + gap) - gap <= wall.width {
    every spot in result.spots { 0 <= spot.left and spot.right() <= wall.width }
  }

  hung = works.filter(work => work.standing is :first(_) | :extra(_))
  used = hung.sum(work => Int(work.entry.details.width)) + gap * max(0, hung.size - 1)
  var spots = List<Spot>(), left = (wall.width - used) / 2
  spec start = left
  prove hung.sum(work => work.entry.details.width + gap)
    == hung.sum(work => Int(work.entry.details.width)) + gap * hung.size
  for at, work in hung {
    invariant spots.map(spot => spot.work) == hung[..at]
    invariant left == start + hung[..at].sum(it => it.entry.details.width + gap)
    invariant left == start + spots.sum(spot => spot.work.entry.details.width + gap)
    invariant every spot in spots { start <= spot.left and spot.right() + gap <= left }
    invariant if spots.last() is some(last) { left == last.right() + gap }

    spots.push(Spot { work, left })
    left += work.entry.details.width + gap
  }

  WallPlan { wall, gap, spots, reserves: works.filter(work => work.standing is :reserve), used }
}

spec fn Spot.right(self) -> Int { @left + @work.entry.details.width }
