// The wall, drawn to scale. The drawing's unit is a centimeter.
import extra/zoomable { Zoomable }
import ./artwork { Canvas, drawn_height }
import ./plan_parts { cm }
import ./wall_plan { Spot, WallPlan }

pub view WallDrawing(plan: WallPlan) {
  width = F64(plan.wall.width)
  tallest = F64(plan.spots.map(spot => drawn_height(spot.work.entry.details)).max() else 0)

  // Margins and lettering are measured in this, so that they look alike on any wall.
  unit = width / 100.0
  floor = tallest + 13.0 * unit

  <Zoomable class="wall" label="The wall, to scale">
    <svg
      viewBox="{-2.0 * unit} 0 {width + 4.0 * unit} {floor + 6.0 * unit}"
      role="img"
      aria-label="{plan.spots.size.with_noun("painting", "paintings")} on {cm(plan.wall.width)} of wall"
      font-size={1.3 * unit}
      text-anchor="middle"
    >
      <rect class="pillar" x={-2.0 * unit} width={width + 4.0 * unit} height={floor}/>
      <rect class="plaster" width={width} height={floor}/>
      <Fretwork unit={unit}/>
      <rect class="floor" x={-2.0 * unit} y={floor} width={width + 4.0 * unit} height={6.0 * unit}/>
      <path
        class="measure"
        stroke-width={0.1 * unit}
        d="M0 {floor + 2.0 * unit} v{2.0 * unit} m0 {-unit} h{44.0 * unit} m{12.0 * unit} 0 H{width} m0 {-unit} v{2.0 * unit}"
      />
      <text class="length" x={width / 2.0} y={floor + 3.45 * unit}>{cm(plan.wall.width)}</text>

      // On a very long wall, frames and numbers stop growing, or they would run into each other.
      for spot in plan.spots key spot.work.id {
        <HungWork spot={spot} eye_level={floor / 2.0 + 0.5 * unit} unit={min(unit, 12.0)}/>
      }
    </svg>
  </Zoomable>
}

// A scalloped trim along the top, as on the eaves of a gingerbread house.
view Fretwork(unit: F64) {
  <rect class="trim" width={100.0 * unit} height={unit}/>
  for scallop in 0..50 {
    x = F64(2 * scallop + 1) * unit
    <circle class="trim" cx={x} cy={unit} r={unit}/>
    <circle class="plaster" cx={x} cy={1.1 * unit} r={0.28 * unit}/>
  }
}

view HungWork(spot: Spot, eye_level: F64, unit: F64) {
  entry = spot.work.entry
  (width, height) = (entry.details.width, drawn_height(entry.details))
  top = eye_level - F64(height) / 2.0

  <g transform="translate({spot.left} {top})">
    <title>"{entry.details.title}, by {entry.painter}"</title>
    <Canvas entry={entry}/>
    <text class="place" x={F64(width) / 2.0} y={F64(height) + 2.2 * unit}>"{spot.work.place}"</text>
  </g>
  <rect
    class="frame"
    x={spot.left}
    y={top}
    width={width}
    height={height}
    stroke-width={0.16 * unit}
  />
}
