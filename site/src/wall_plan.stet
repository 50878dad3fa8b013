// Where each selected painting goes: in the jury's order from the left, with the row centered.
import ../../share/measures { Wall }
import ../../src/paintings { Entry }
import ../../src/selection { Selection, Standing }

// `place` is in the jury's order, and counts from 1.
pub data Ranked { key id: Text, entry: Entry, place: Int, standing: Standing }

// `left` is from the wall's left end to the painting's left edge.
pub data Spot { work: Ranked, left: Int }

// `used` includes the gaps between the paintings.
pub data WallPlan { wall: Wall, spots: List<Spot>, reserves: List<Ranked>, used: Int }

pub fn ranked(entries: [Entry], chosen: Selection) -> List<Ranked> {
  var works = List<Ranked>()
  for at, placing in chosen.placings {
    entry =
      entries.first_where(it => it.id == placing.painting_id) else panic("only entries are ranked")
    works.push(Ranked { id: entry.id, entry, place: at + 1, standing: placing.standing })
  }

  works
}

pub fn WallPlan.new(wall: Wall, works: [Ranked]) -> WallPlan {
  hung = works.filter(work => work.standing is :first | :extra)
  used = hung.sum(work => Int(work.entry.details.width)) + wall.gap * max(0, hung.size - 1)
  var spots = List<Spot>(), left = (wall.width - used) / 2
  for work in hung {
    spots.push(Spot { work, left })
    left += work.entry.details.width + wall.gap
  }

  WallPlan { wall, spots, reserves: works.filter(work => work.standing is :reserve), used }
}
