// Every wall prints whole and to one scale, whatever was done to it on the screen.
import test_tabs { BoundingBox, BrowserTab, css }
import server/scenarios { wait }
import ./examples { crowded, sea_by_the_door }
import ./helpers { set_up }
import ./main { play }

with scenarios, test_tabs

const first_wall = ".one-wall:first-child"

fn is_inside(part: BoundingBox, whole: BoundingBox) -> Bool {
  part.x >= whole.x - 0.5
    and part.x + part.width <= whole.x + whole.width + 0.5
    and part.y >= whole.y - 0.5
    and part.y + part.height <= whole.y + whole.height + 0.5
}

fn drag_sideways(tab: BrowserTab, frame: Str) {
  tab.hover(frame)
  tab.pointer_down()
  for x in [150.0, 40.0] { tab.point_at(frame, x, 50.0) }
  tab.pointer_up()
}

test "a wall that's been zoomed and dragged is printed whole, at the scale of the others" {
  set_time_limit(2m)
  play(() => {
    show = set_up(sea_by_the_door, :closed)
    show.secretary.send(show.swapping("Sea", "Boats"))
    tab = show.bo.open_tab(show.address())
    for _ in 0..2 { tab.click(css("{first_wall} [aria-label='Zoom in']")) }
    drag_sideways(tab, css("{first_wall} [role=group]"))
    wait(1s)
    expect tab.bounding_box(css("{first_wall} .room")).width > 3_000.0

    tab.set_printing(true)
    [wall, door, back] = tab.bounding_boxes(css(".hung")) else panic("it has three walls")
    expect (wall.width / 250.0 - door.width / 110.0).abs() < 0.01
    expect (wall.width / 250.0 - back.width / 180.0).abs() < 0.01
    expect tab.texts(css("{first_wall} .hung .place")) == ["1", "4", "5"]
    frame = tab.bounding_box(css("{first_wall} [role=group]"))
    expect tab.bounding_boxes(
      css("{first_wall} .room, {first_wall} .frame, {first_wall} .hung .place")
    ).all(it => is_inside(it, frame))
  })
}

// Where each part of each drawing is on paper, in whole pixels from the first wall's corner.
fn printout(tab: BrowserTab) -> List<(F64, F64, F64, F64)> {
  tab.set_printing(true)
  boxes = tab.bounding_boxes(css(".wall, .wall [role=group], .room, .hung .frame, .hung .place"))
  tab.set_printing(false)
  boxes.map(
    it => (
      (it.x - boxes[0].x).round(),
      (it.y - boxes[0].y).round(),
      it.width.round(),
      it.height.round(),
    )
  )
}

type Handling = zoom_button | double_click | plus_key | arrow_key | drag | scroll | pinch

fn handle(tab: BrowserTab, handling: Handling) {
  frame = css("{first_wall} [role=group]")
  match handling {
    :zoom_button => tab.click(css("{first_wall} [aria-label='Zoom in']"))
    :double_click => tab.double_click(css("{first_wall} .scroller"))
    :plus_key => tab.press_in(frame, "+")
    :arrow_key => tab.press_in(frame, "right")
    :drag => drag_sideways(tab, css("{first_wall} .scroller"))
    :scroll => tab.scroll_by(css("{first_wall} .scroller"), 200.0, 0.0)
    :pinch => {
      scroller = css("{first_wall} .scroller")
      for finger in 1..=2 {
        tab.finger_down(scroller, 100.0 + 20.0 * F64(finger), 50.0, finger: finger)
      }

      tab.finger_move(scroller, 200.0, 50.0, finger: 2)
      for finger in 1..=2 { tab.finger_up(finger: finger) }
    }
  }
}

test "nothing that's done to the drawings on the screen changes what's printed" {
  set_time_limit(5m)
  (width, handling) = (each(360, 1280), each(Handling.all))
  play(() => {
    show = set_up(crowded, :closed)
    tab = show.ann.open_tab(show.address())
    tab.resize(width, 800)
    untouched = printout(tab)
    for step in [handling, :zoom_button, handling] {
      handle(tab, step)
      expect printout(tab) == untouched
    }
  })
}
