// A painting's picture, in a list or on a wall. That's its photo, or a stand-in if it has none.
import ../../src/paintings { Entry }
import ./painting_size { drawn_height }
import ./photo { Photo }
import ./stand_in { StandIn }

pub view Thumbnail(entry: Entry) {
  <span class="thumbnail">
    if entry.photo_version is not none {
      <Photo entry={entry}/>
    } else {
      <svg viewBox="0 0 {entry.details.width} {drawn_height(entry.details)}" aria-hidden="true">
        <Canvas entry={entry}/>
      </svg>
    }
  </span>
}

// Goes inside a drawing whose unit is a centimeter.
pub view Canvas(entry: Entry, is_zoomed: Bool = false) {
  (width, height) = (entry.details.width, drawn_height(entry.details))

  if entry.photo_version is not none {
    <foreignObject class="canvas" width={width} height={height}>
      <Photo entry={entry} needs_detail={is_zoomed}/>
    </foreignObject>
  } else {
    <svg width={width} height={height} viewBox="0 0 100 100" preserveAspectRatio="xMidYMid slice">
      <StandIn title={entry.details.title}/>
    </svg>
  }
}
