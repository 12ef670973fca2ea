import test_tabs { css, wait }
import ./driving { call_back, clock, label_of_room, run_to, start }

with test_tabs

test "the floor, figures and ticker wind back, while the debrief stays as it ended" {
  tab = start()
  run_to(tab, "0:30")
  tab.click("Approve all")
  run_to(tab, "0:40")
  call_back(tab)
  expect tab.value("Moment to show") == "8"

  tab.type("Moment to show", "2")
  expect clock(tab) == "0:10" and label_of_room(tab, 4) == "Room 4: no Timeline"
  expect tab.texts(css(".figure dd")) == ["4", "195", "0", "0", "1"]
  expect tab.texts(css(".ticker li")) == ["0:10 Quinn P. dropped out of Room 4."]
  expect tab.attribute(css(".chart .now"), "d") == "M10 0V200"
  expect tab.is_visible("Nobody was left stranded")
}

test "a replay runs from the start to the end, and a retry interrupts one" {
  tab = start()
  run_to(tab, "1:00")
  call_back(tab)
  tab.click("Replay")
  wait(310ms)
  expect clock(tab) == "0:10"
  wait(3s)
  expect clock(tab) == "1:00"

  tab.click("Replay")
  wait(310ms)
  tab.click("Retry this class")
  wait(4s)
  expect clock(tab) == "0:20"
}

test "a rehearsal that's called back at once can still be replayed" {
  tab = start()
  call_back(tab)
  tab.click("Replay")
  wait(1s)
  expect clock(tab) == "0:00" and tab.is_visible("Replay")
}
