import test_tabs { css, role, wait }
import ../driving { figures, run_to, start }

with test_tabs

test "the figures follow dropouts, repairs and finishes" {
  tab = start()
  expect tab.texts(css(".figure dt"))
    == ["Stranded", "Working", "Catching up", "Finished", "Dropped out"]
  expect figures(tab) == ["0", "200", "0", "0", "0"]

  // Rooms 4, 21 and 22 have four, three and two students left.
  run_to(tab, "1:40")
  expect figures(tab) == ["9", "184", "0", "0", "7"]
  tab.click("Approve: Merge Room 22 into Room 21")
  expect figures(tab) == ["4", "189", "0", "0", "7"]

  // Two returns fill the merged room, so Greta R. is left in the lobby.
  run_to(tab, "3:30")
  expect figures(tab) == ["1", "196", "0", "0", "3"]

  // Rooms 4, 6, 11, 19, 28 and 38 are behind, 33 is broken, and one student is in the lobby.
  run_to(tab, "8:20")
  expect figures(tab) == ["4", "30", "0", "161", "5"]
}

test "the chart stacks the figures over time" {
  tab = start()
  run_to(tab, "0:15")
  expect tab.attribute(css(".band.is-stranded"), "points")
    == "0,200 0,200 5,200 10,196 15,196 15,200"
  expect tab.attribute(css(".band.is-working"), "points") == "0,200 0,0 5,0 10,1 15,1 15,200"
}

test "the keyboard can find out what a figure means" {
  tab = start()
  tab.focus("How it works")
  tab.press("tab")
  wait(1s)
  expect tab.texts(role(:tooltip)) == ["Unfinished, and in the lobby or a room that lacks a part"]
}

test "the five figures fit side by side on a phone" {
  tab = start()
  tab.resize(each(320, 390), 740)
  expect not tab.overflows_horizontally(css(".pulse dl"))
    and not tab.overflows_horizontally(css(".stage"))
  boxes = tab.bounding_boxes(css(".figure"))
  expect boxes.size == 5 and boxes.all(box => box.y == boxes[0].y)
  for nth in 1..=5 {
    expect not tab.overflows_horizontally(css(".figure:nth-child({nth})"))
  }
}

test "the figures don't crowd out the chart, where the panel leaves them little room" {
  tab = start()
  tab.resize(900, 700)
  expect tab.bounding_box(css(".chart")).width >= 120.0
}

test "the tray says how many of those who are offline had finished, and so aren't dropouts" {
  set_time_limit(120s)
  tab = start("Flaky Wi-Fi")
  run_to(tab, "11:00")
  (finished, dropped) = (tab.count(css(".offline.done")), tab.count(css(".offline:not(.done)")))
  expect finished > 0 and figures(tab)[4] == "{dropped}"
  expect tab.texts(css(".tray"))[1]
    == "Offline · {dropped + finished}, of whom {finished} had finished"
}
