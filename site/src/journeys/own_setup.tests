// The page follows the instructor's own set-up, once the rooms are open.
import test_tabs { BrowserTab, css, open_tab, wait }
import ../driving {
  call_back, label_of_room, name_parts, open_market, open_panel, rooms_marked, run_until_showing,
  set,
}

with test_tabs

test "the cards, the rooms, the news and the debrief speak of the instructor's parts" {
  set_time_limit(120s)
  tab = open_market()
  tab.type("Exercise (m:ss)", "6:00")
  tab.click("Open the rooms")
  run_until_showing(tab, ".proposal .token.part-1")
  expect tab.texts(css(".proposal:has(.part-1) .token"))[0] == "S"
  expect tab.has_text(css(".repairs"), "no Seller") and tab.has_text(css(".floor"), "no Seller")
  run_until_showing(tab, ".room.is-finished")
  expect tab.has_text(css(".ticker"), "finished the exercise.")
  open_panel(tab, 1)
  expect tab.texts(css(".member .token")).all(mark => ["B", "S", "R"].has(mark))
  tab.click("Close")
  call_back(tab)
  tab.click("Every student")
  expect Set.of(tab.texts(css(".register tbody td:nth-child(2)"))).size == 3
  for word in ["outbreak", "Map", "Timeline", "Lab", "Witness"] {
    expect not tab.has_text(css("body"), word)
  }
}

test "with no assistants, every stuck room is listed, even on a phone, and nobody can be sent" {
  set_time_limit(120s)
  tab = open_market()
  tab.resize(each(390, 1366), 768)
  tab.type("Assistants", "0")
  tab.click("Open the rooms")
  run_until_showing(tab, ".room.is-stuck", count: 5)
  stuck = rooms_marked(tab, "stuck")
  expect tab.texts(css(".stuck-room strong")).sorted() == stuck.map(room => "Room {room}").sorted()
  expect tab.texts(css(".assistants h2")) == ["No assistants {stuck.size} rooms stuck"]
  expect tab.is_visible(css(".stuck-room:first-child"))
    and tab.count(css(".assistants button")) == 0
  tab.press("s")
  expect label_of_room(tab, stuck[0]) == "Room {stuck[0]}: stuck"
  open_panel(tab, stuck[0])
  expect tab.count(css(".assistant")) == 0 and tab.has_text(css(".summary"), "of 6 seats taken")
  expect not tab.is_visible("Send an assistant")
}

test "six assistants can all be sent" {
  tab = open_market()
  tab.type("Assistants", "6")
  tab.click("Open the rooms")
  run_until_showing(tab, ".room.is-stuck", count: 7)
  expect tab.count(css(".stuck-room")) == 6
  tab.click("Send to most stuck")
  expect tab.texts(css(".assistant")).sorted() == ["Ada", "Ben", "Cy", "Di", "Eli", "Fay"]
}

test "one room or sixty can be read and used, on a laptop and on a phone" {
  set_time_limit(120s)
  (width, height) = each((320, 640), (1366, 768))
  (students, group_size) = each(("10", "10"), ("300", "5"))
  tab = open_tab("/")
  tab.resize(width, height)
  set(tab, [
    ("Students", students),
    ("Group size", group_size),
    ("Seats per room", "10"),
    ("Assistants", "6"),
  ])
  expect_to_fit(tab)
  expect tab.bounding_box(css("#room-1")).y + 60.0 < tab.bounding_box(css(".stage")).height + 56.0
  tab.click("Open the rooms")
  run_until_showing(tab, ".room.is-stuck")
  tab.click("Send to most stuck")
  expect_to_fit(tab)
  call_back(tab)
  expect_to_fit(tab)
}

fn expect_to_fit(tab: BrowserTab) {
  expect ["html", ".stage", ".panel"].all(area => not tab.overflows_horizontally(css(area)))
  expect tab.bounding_boxes(css(".room .walls")).all(walls => 88.0 <= walls.width <= 230.0)
}

test "everyone in a full room can be picked up" {
  set_time_limit(120s)
  tab = open_tab("/")
  name_parts(tab, ["Pro", "Con"])
  set(tab, [("Students", "10"), ("Group size", "10"), ("Seats per room", "10")])
  tab.click("Open the rooms")
  tab.click("Pause")
  wait(1s)
  for id in 0..10 {
    tab.hover(css("#student-{id}"))
    tab.pointer_down()
    tab.point_at(css(".chart"), 10.0, 10.0)
    wait(100ms)
    expect tab.count(css("#student-{id}.lifted")) == 1
    tab.pointer_up()
    wait(1s)
  }
}
