import random
import test_tabs { BoundingBox, BrowserTab, css, wait }
import ../driving { call_back, clock, label_of_room, place_of, run_to, start }

with test_tabs

// Student 29 is the spare Timeline in room 6, and student 25 is its only Map.
fn paused_with_room_4_broken() -> BrowserTab {
  tab = start()
  run_to(tab, "0:10")
  tab.click("Pause")
  wait(1s)
  tab
}

test "dragging a spare to a broken room mends it" {
  tab = paused_with_room_4_broken()
  tab.drag(css("#student-29"), css("#room-4"))
  expect place_of(tab, 29) == "Room 4" and label_of_room(tab, 4) == "Room 4: working"
  expect tab.count(css(".inspector, .carried")) == 0
}

test "dragging a room's only holder is refused, with the reason" {
  tab = paused_with_room_4_broken()
  tab.drag(css("#student-25"), css("#room-4"))
  expect place_of(tab, 25) == "Room 6"
  expect tab.is_visible("They're their room's only Map holder, so they have to stay.")
}

test "a spare can be dragged to the lobby, but not a room's only holder" {
  tab = paused_with_room_4_broken()
  tab.drag(css("#student-25"), "Lobby: 0 waiting")
  expect place_of(tab, 25) == "Room 6"
  expect tab.is_visible("They're their room's only Map holder, so they have to stay.")
  tab.drag(css("#student-29"), "Lobby: 0 waiting")
  expect place_of(tab, 29) == "Lobby"
  expect tab.texts(css(".ticker li"))[0] == "0:10 You moved Dara Z. to the lobby."
}

test "a drop among those who are offline, or back in the lobby, changes nothing" {
  tab = paused_with_room_4_broken()
  tab.drag(css("#student-29"), css(".floor > .tray"))
  expect place_of(tab, 29) == "Room 6"
  tab.drag(css("#student-29"), "Lobby: 0 waiting")
  wait(1s)
  tab.drag(css("#student-29"), "Lobby: 1 waiting")
  expect tab.count(css(".ticker li")) == 2 and tab.count(css(".toast, .carried, .inspector")) == 0
}

test "a drop outside the rooms, or back in the same one, changes nothing" {
  tab = paused_with_room_4_broken()
  tab.drag(css("#student-29"), css(".chart"))
  tab.drag(css("#student-29"), css("#room-6"))
  expect place_of(tab, 29) == "Room 6" and tab.count(css(".toast, .carried, .inspector")) == 0
}

test "the clock waits during a drag, and Escape gives the drag up" {
  tab = start()
  run_to(tab, "0:10")
  tab.hover(css("#student-29"))
  tab.pointer_down()
  tab.point_at(css("#room-4"), 60.0, 20.0)
  wait(3s)
  expect clock(tab) == "0:10" and tab.count(css(".carried")) == 1
  expect tab.count(css(".barred")) == 1 and tab.count(css(".barred #room-6")) == 1
  tab.press("escape")
  tab.pointer_up()
  wait(1s)
  expect clock(tab) == "0:15" and place_of(tab, 29) == "Room 6"
}

test "a click on a student opens their room, and nobody can be dragged after the call-back" {
  tab = paused_with_room_4_broken()
  tab.click(css("#student-29"))
  expect tab.texts(css(".inspector h2")) == ["Room 6"]
  tab.click("Close")
  call_back(tab)
  tab.drag(css("#student-29"), css("#room-4"))
  expect place_of(tab, 29) == "Room 6"
}

test "a full room takes nobody else, not even its own returning student" {
  tab = start()
  run_to(tab, "1:40")
  tab.click("Room 21: no Lab or Witness")
  tab.click("Merge into…")
  tab.click("Merge Room 21 into Room 4")
  run_to(tab, "2:30")
  tab.click("Pause")
  wait(1s)
  expect tab.texts(css(".ticker li"))[0] == "2:30 Quinn P. is back in the lobby, as Room 4 is full."
  tab.drag(css("#student-16"), css("#room-4"))
  expect place_of(tab, 16) == "Lobby" and tab.is_visible("That room is full.")
}

test "dragging a spare to a room that has closed is refused, with the reason" {
  tab = start()
  run_to(tab, "1:40")
  tab.click("Approve all")
  tab.click("Pause")
  wait(1s)
  tab.drag(css("#student-29"), css("#room-22"))
  expect place_of(tab, 29) == "Room 6" and tab.is_visible("That room has closed.")
}

test "on a phone, a drop on the panel doesn't move the student to a room that's hidden behind it" {
  tab = paused_with_room_4_broken()
  tab.resize(390, 800)
  wait(1s)
  tab.drag(css("#student-29"), css(".repairs h2"))
  expect tab.texts(css(".ticker li")) == ["0:10 Quinn P. dropped out of Room 4."]
}

test "a student who's carried while the floor scrolls lands in the room that's now under them" {
  tab = paused_with_room_4_broken()
  tab.resize(390, 800)
  wait(1s)
  tab.hover(css("#student-29"))
  tab.pointer_down()
  tab.point_at(css(".stage"), 150.0, 130.0)
  wait(100ms)

  // That's over room 2, and a row of rooms is 76 pixels high.
  tab.scroll_by(css(".stage"), 0.0, 152.0)
  wait(1s)
  tab.pointer_up()
  expect tab.texts(css(".ticker li"))[0] == "0:10 You moved Dara Z. to Room 10."
}

fn holds(box: BoundingBox, x: F64, y: F64, margin: F64 = 0.0) -> Bool {
  box.x - margin <= x < box.x + box.width + margin
    and box.y - margin <= y < box.y + box.height + margin
}

// The walls of each room in turn, and then of the lobby.
fn all_walls(tab: BrowserTab) -> List<BoundingBox> { tab.bounding_boxes(css(".door .walls")) }

// Which of those can be seen at this point of the window, or within a margin of it.
fn rooms_showing(tab: BrowserTab, x: F64, y: F64, margin: F64) -> List<Int> {
  if not tab.bounding_boxes(css(".stage, .frame")).all(box => holds(box, x, y)) { return [] }
  walls = all_walls(tab)
  List.filled_by(walls.size, room => room).filter(room => holds(walls[room], x, y, margin: margin))
}

// Drops a student at points drawn from the whole window, and asks the browser what's showing there.
test "a student lands in the room or lobby that shows under the pointer, and stays put if none does" {
  set_time_limit(120s)
  (width, height) = each((390, 800), (800, 500), (920, 700), (1366, 768))
  tab = start()
  tab.click("Pause")
  tab.resize(width, height)
  wait(1s)

  // Student 199 is drawn on top, and is a spare in any room, since all have every part.
  var rng = random.new(width), home = 39, moves = 0, misses = 0
  for _ in 0..16 {
    (x, y) = (F64(rng.between(5, width - 5)), F64(rng.between(5, height - 5)))
    tab.hover(css("#student-199"))
    tab.pointer_down()
    tab.point_at(css(".console"), x, y)
    if rng.chance(0.5) {
      tab.scroll_by(
        css(if width < 900 { ".stage" } else { ".frame" }),
        0.0,
        F64(rng.between(-200, 200)),
      )
    }

    wait(200ms)

    // A drop in the gap beside a room may go to it or not, so that one is given up.
    rooms = rooms_showing(tab, x, y, 0.0)
    if rooms != rooms_showing(tab, x, y, 6.0) {
      tab.press("escape")
    } else if rooms.first() is some(room) {
      (home, moves) = (room, moves + 1)
    } else {
      misses += 1
    }

    tab.pointer_up()

    // Left where it is, the pointer would bring up a tooltip that may cover the student.
    tab.hover(css(".clock"))
    wait(1s)
    head = tab.bounding_box(css("#student-199 .head"))
    expect holds(all_walls(tab)[home], head.x + head.width / 2.0, head.y)
  }

  expect moves >= 4 and misses >= 4
}
