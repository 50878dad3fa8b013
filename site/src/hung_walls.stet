// Where each painting goes on its wall: in the jury's order from the left, with the row centered.
import ../../share/measures { Layout, Wall }
import ../../share/standing { Standing }
import ../../src/paintings { Entry }
import ../../src/selection { Selection }
import ./catalog { Catalog }

// `place` is in the jury's order, and counts from 1.
pub data Ranked { key id: Text, entry: Entry, place: Int, standing: Standing }

// `left` is from the wall's left end to the painting's left edge.
pub data Spot { work: Ranked, left: Int }

// `used` includes the gaps between the paintings.
pub data HungWall { wall: Wall, spots: List<Spot>, used: Int }

pub fn ranked(entries: [Entry], chosen: Selection) -> List<Ranked> {
  catalog = Catalog.of(entries)
  var works = List<Ranked>()
  for at, placing in chosen.placings {
    entry = catalog.entry(placing.painting_id)
    works.push(Ranked { id: entry.id, entry, place: at + 1, standing: placing.standing })
  }

  works
}

// In the order that the walls are listed.
pub fn hung_walls(layout: Layout, works: [Ranked]) -> List<HungWall> {
  claim result.size == layout.walls.size
  claim every at, hung in result { hung == HungWall(layout, at, works) }

  List.filled_by(layout.walls.size, at => HungWall(layout, at, works))
}

fn HungWall.new(layout: Layout, position: Size, works: [Ranked]) -> HungWall {
  require position < layout.walls.size

  // It draws just the works that were chosen for it, a gap apart, and inside it if they fit.
  claim result.wall == layout.walls[position]
    and result.spots.map(spot => spot.work)
      == works.filter(work => work.standing.wall() == position)
  claim every at in 1..result.spots.size {
    result.spots[at].left == result.spots[at - 1].right() + layout.gap
  }

  claim if result.spots.sum(spot => spot.work.entry.details.width + layout.gap) - layout.gap
      <= result.wall.width {
    every spot in result.spots { 0 <= spot.left and spot.right() <= result.wall.width }
  }

  (wall, gap) = (layout.walls[position], layout.gap)
  row = works.filter(work => work.standing.wall() == position)
  used = row.sum(work => Int(work.entry.details.width)) + gap * max(0, row.size - 1)
  var spots = List<Spot>(), left = (wall.width - used) / 2
  spec start = left
  prove row.sum(work => work.entry.details.width + gap)
    == row.sum(work => Int(work.entry.details.width)) + gap * row.size
  for at, work in row {
    invariant spots.map(spot => spot.work) == row[..at]
    invariant left == start + row[..at].sum(it => it.entry.details.width + gap)
    invariant left == start + spots.sum(spot => spot.work.entry.details.width + gap)
    invariant every spot in spots { start <= spot.left and spot.right() + gap <= left }
    invariant if spots.last() is some(last) { left == last.right() + gap }

    spots.push(Spot { work, left })
    left += work.entry.details.width + gap
  }

  HungWall { wall, spots, used }
}

spec fn Spot.right(self) -> Int { @left + @work.entry.details.width }
