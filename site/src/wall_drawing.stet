// A wall, drawn to scale. The drawing's unit is a centimeter, and wall_drawing.css works out how
// large that is on the screen or on paper.
import extra/zoomable { Zoom, Zoomable }
import ./artwork { Canvas }
import ./hung_walls { HungWall, Spot }
import ./painting_size { drawn_height }
import ./plan_parts { cm }

// What decides an exhibition's scale, which is the same for all of its walls. `lettering` is the
// size, in centimeters, above which some paintings' numbers would run together.
pub data Scale { widest: Int, tallest: Int, lettering: F64 }

pub fn Scale.of(walls: [HungWall]) -> Scale {
  var scale = Scale { widest: 1, tallest: 1, lettering: 100_000.0 }
  for hung in walls {
    scale.widest = max(scale.widest, hung.wall.width)
    for at, spot in hung.spots {
      scale.tallest = max(scale.tallest, drawn_height(spot.work.entry.details))
      if at > 0 {
        scale.lettering = min(scale.lettering, lettering_between(hung.spots[at - 1], spot))
      }
    }
  }

  scale
}

// A digit is up to 0.7 of the lettering's size wide, and 0.5 is left between two numbers.
fn lettering_between(left: Spot, right: Spot) -> F64 {
  digits = "{left.work.place}{right.work.place}".size
  (middle(right) - middle(left)) / (0.7 * F64(digits) / 2.0 + 0.5)
}

fn middle(spot: Spot) -> F64 { F64(spot.left) + F64(spot.work.entry.details.width) / 2.0 }

pub view WallDrawing(hung: HungWall, scale: Scale) {
  var zoom = Zoom.new()
  live is_zoomed = @zoom.scale > 1.0

  <div class="wall">
    <div
      class="scaled"
      style.--length={hung.wall.width}
      style.--widest={scale.widest}
      style.--tallest={scale.tallest}
      style.--lettering={scale.lettering}
    >
      <div class="scroller">
        <Zoomable class="viewer" label="{hung.wall.name}, to scale" zoom={edit @zoom}>
          <Room hung={hung} height={scale.tallest} is_zoomed={@is_zoomed}/>
        </Zoomable>
      </div>
      <small class="hint muted screen-only" aria-hidden="true">
        "Scroll sideways to see it all."
      </small>
    </div>
  </div>
}

view Room(hung: HungWall, height: Int, is_zoomed: Bool) {
  (width, eye_level) = (hung.wall.width, F64(height) / 2.0)

  <div
    class="room"
    role="img"
    aria-label="{hung.spots.size.with_noun("painting", "paintings")} on {cm(width)} of wall"
  >
    <div class="plaster">
      <div class="hung">
        <svg viewBox="0 0 {width} {height}">
          for spot in hung.spots key spot.work.id {
            <HungWork spot={spot} eye_level={eye_level} is_zoomed={is_zoomed}/>
          }
        </svg>

        // The numbers are outside the drawing, so that they don't shrink with it.
        for spot in hung.spots key spot.work.id {
          bottom = eye_level + F64(drawn_height(spot.work.entry.details)) / 2.0
          <span
            class="place"
            style.left="{100.0 * middle(spot) / F64(width)}%"
            style.top="{100.0 * bottom / F64(height)}%"
          >
            "{spot.work.place}"
          </span>
        }
      </div>
    </div>
    <div class="floor"><span class="length">{cm(width)}</span></div>
  </div>
}

view HungWork(spot: Spot, eye_level: F64, is_zoomed: Bool) {
  entry = spot.work.entry
  (width, height) = (entry.details.width, drawn_height(entry.details))
  top = eye_level - F64(height) / 2.0

  <g transform="translate({spot.left} {top})">
    <title>"{entry.details.title}, by {entry.painter}"</title>
    <Canvas entry={entry} is_zoomed={is_zoomed}/>
  </g>
  <rect class="frame" x={spot.left} y={top} width={width} height={height}/>
}
