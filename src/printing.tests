// Every wall prints whole and to one scale, whatever was done to it on the screen.
import test_tabs { BoundingBox, BrowserTab, css }
import server/scenarios { wait }
import ./main { play }
import ./swaps { sea_by_the_door }
import ./walls { counted }

with scenarios, test_tabs

const front = ".one-wall:first-child"

fn is_inside(part: BoundingBox, whole: BoundingBox) -> Bool {
  part.x >= whole.x - 0.5
    and part.x + part.width <= whole.x + whole.width + 0.5
    and part.y >= whole.y - 0.5
    and part.y + part.height <= whole.y + whole.height + 0.5
}

fn drag_sideways(tab: BrowserTab, frame: Str) {
  tab.hover(frame)
  tab.pointer_down()
  for x in [150.0, 40.0] { tab.point_at(frame, x, 50.0) }
  tab.pointer_up()
}

test "a wall that's been zoomed and dragged is printed whole, at the scale of the others" {
  set_time_limit(2m)
  play(() => {
    show = counted(sea_by_the_door())
    show.secretary.send(show.swapping("Sea", "Boats"))
    tab = show.bo.open_tab(show.address())
    for _ in 0..2 { tab.click(css("{front} [aria-label='Zoom in']")) }
    drag_sideways(tab, css("{front} [role=group]"))
    wait(1s)
    expect tab.bounding_box(css("{front} .room")).width > 3_000.0

    tab.set_printing(true)
    [wall, door, back] = tab.bounding_boxes(css(".hung")) else panic("it has three walls")
    expect (wall.width / 250.0 - door.width / 110.0).abs() < 0.01
    expect (wall.width / 250.0 - back.width / 180.0).abs() < 0.01
    expect tab.texts(css("{front} .hung .place")) == ["1", "4", "5"]
    frame = tab.bounding_box(css("{front} [role=group]"))
    expect tab.bounding_boxes(css("{front} .room, {front} .frame, {front} .hung .place"))
      .all(it => is_inside(it, frame))
  })
}
