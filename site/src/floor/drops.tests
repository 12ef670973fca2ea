// Drops a student at points drawn from the whole window, and asks the browser what's showing there.
import random
import test_tabs { BoundingBox, BrowserTab, css, wait }
import ../driving { start }

with test_tabs

fn holds(box: BoundingBox, x: F64, y: F64, margin: F64 = 0.0) -> Bool {
  box.x - margin <= x < box.x + box.width + margin
    and box.y - margin <= y < box.y + box.height + margin
}

// The walls of each room in turn, and then of the lobby.
fn all_walls(tab: BrowserTab) -> List<BoundingBox> { tab.bounding_boxes(css(".door .walls")) }

// Which of those can be seen at this point of the window, or within a margin of it.
fn rooms_showing(tab: BrowserTab, x: F64, y: F64, margin: F64) -> List<Int> {
  if not tab.bounding_boxes(css(".stage, .frame")).all(box => holds(box, x, y)) { return [] }
  walls = all_walls(tab)
  List.filled_by(walls.size, room => room).filter(room => holds(walls[room], x, y, margin: margin))
}

test "a student lands in the room or lobby that shows under the pointer, and stays put if none does" {
  set_time_limit(120s)
  (width, height) = each((390, 800), (800, 500), (920, 700), (1366, 768))
  tab = start()
  tab.click("Pause")
  tab.resize(width, height)
  wait(1s)

  // Student 199 is drawn on top, and is a spare in any room, since all have every part.
  var rng = random.new(width), home = 39, moves = 0, misses = 0
  for _ in 0..16 {
    (x, y) = (F64(rng.between(5, width - 5)), F64(rng.between(5, height - 5)))
    tab.hover(css("#student-199"))
    tab.pointer_down()
    tab.point_at(css(".console"), x, y)
    if rng.chance(0.5) {
      tab.scroll_by(
        css(if width < 900 { ".stage" } else { ".frame" }),
        0.0,
        F64(rng.between(-200, 200)),
      )
    }

    wait(200ms)

    // A drop in the gap beside a room may go to it or not, so that one is given up.
    rooms = rooms_showing(tab, x, y, 0.0)
    if rooms != rooms_showing(tab, x, y, 6.0) {
      tab.press("escape")
    } else if rooms.first() is some(room) {
      (home, moves) = (room, moves + 1)
    } else {
      misses += 1
    }

    tab.pointer_up()

    // Left where it is, the pointer would bring up a tooltip that may cover the student.
    tab.hover(css(".clock"))
    wait(1s)
    head = tab.bounding_box(css("#student-199 .head"))
    expect holds(all_walls(tab)[home], head.x + head.width / 2.0, head.y)
  }

  expect moves >= 4 and misses >= 4
}
