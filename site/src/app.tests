import test_tabs { css, open_tab, wait }
import ./driving { call_back, clock, label_of_room, run_to, start }

with test_tabs

test "the first screen shows the whole class, and the clock waits for the rooms to open" {
  tab = open_tab("/")
  wait(3s)
  expect clock(tab) == "0:00"
  expect tab.count(css(".room.is-working")) == 40 and tab.count(css(".student")) == 200
  expect tab.texts(css(".tray")) == ["Lobby · 0", "Offline · 0"]
}

test "the clock runs at the chosen speed, and stops while it's paused" {
  tab = start()
  wait(2s)
  expect clock(tab) == "0:10"
  tab.click("Pause")
  tab.click("20×")
  wait(5s)
  expect clock(tab) == "0:10"
  tab.click("Resume")
  wait(2s)
  expect clock(tab) == "0:50"
}

test "the clock waits while the tab is hidden" {
  tab = start()
  tab.hide()
  wait(10s)
  tab.show()
  wait(1s)
  expect clock(tab) == "0:05"
}

test "the floor shows which rooms are broken or stuck, and why" {
  tab = start()
  run_to(tab, "0:50")
  expect [4, 7, 11, 19].map(room => label_of_room(tab, room))
    == ["Room 4: no Timeline", "Room 7: working", "Room 11: stuck", "Room 19: stuck"]
  expect tab.count(css(".piece.missing")) == 1
  expect tab.count(css("#room-4 .part-1.missing")) == 1
  expect tab.count(css("#room-19 .part-0.silent")) == 1 and tab.count(css("#student-52 .hand")) == 1
  expect tab.count(css(".student.silent")) == 1 and tab.count(css("#student-90.silent")) == 1
  expect tab.texts(css("#room-7 .caption")) == ["10%"]
  expect tab.texts(css(":is(#room-4, #room-19) :is(.caption, .trouble)"))
    == ["2%", "no Timeline", "8%", "stuck"]
  expect tab.attribute(css("#room-7 .bar"), "width") == "10.4"
  expect tab.texts(css(".tray")) == ["Lobby · 0", "Offline · 2"]
}

test "the floor names the one part that a room lacks, and counts them if there are more" {
  tab = start()
  run_to(tab, "1:40")
  expect tab.texts(css(":is(#room-4, #room-21, #room-22) .trouble"))
    == ["no Timeline", "2 parts short", "2 parts short"]
}

test "on a phone the rooms are three or four across, and no screen runs off the side" {
  (width, columns) = each((320, 3), (360, 3), (390, 4))
  tab = open_tab("/")
  tab.resize(width, 740)
  expect tab.attribute(css("#room-{columns + 1}"), "transform") == "translate(0 104)"
  expect not tab.overflows_horizontally(css("html"))
  tab.click("Walk-through")
  tab.click("Open the rooms")
  run_to(tab, "0:10")
  expect not tab.overflows_horizontally(css("html"))
    and not tab.overflows_horizontally(css(".panel"))
  tab.click("Approve all")
  call_back(tab)
  expect not tab.overflows_horizontally(css("html"))
    and not tab.overflows_horizontally(css(".panel"))
}

test "random clicking breaks nothing" {
  set_time_limit(120s)
  tab = start("Flaky Wi-Fi")
  run_to(tab, "3:00")
  tab.run_random_steps(60)
}

test "a neglected blackout runs to the end" {
  set_time_limit(120s)
  tab = start("Dorm blackout")
  wait(181s)
  expect clock(tab) == "15:00"
  expect tab.texts(css(".comparison small"))[0] == tab.texts(css(".comparison small"))[1]
}
