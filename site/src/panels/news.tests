import test_tabs { css }
import ../driving { run_to, start }

with test_tabs

test "the ticker has the last three events, newest first" {
  tab = start()
  expect tab.count(css(".ticker li")) == 0
  run_to(tab, "2:40")
  tab.click("Approve all")
  run_to(tab, "3:10")
  expect tab.texts(css(".ticker li")) == [
    "3:10 Femi G. is back, and followed their group to Room 21.",
    "2:50 Carmen B. is back, and rejoined Room 21.",
    "2:40 You merged Room 22 into Room 21.",
  ]
  run_to(tab, "3:30")
  expect tab.texts(css(".ticker li"))[0]
    == "3:30 Greta R. is back in the lobby, as their group went to Room 21, which is full."
}

test "with the standard parts, a room that finishes has traced the outbreak" {
  tab = start()
  run_to(tab, "8:20")
  expect tab.texts(css(".ticker li"))[0] == "8:20 Room 40 traced the outbreak."
}

test "at 920 pixels the longest news is whole, and the rooms are large enough to read" {
  tab = start()
  tab.resize(920, 700)
  run_to(tab, "2:40")
  tab.click("Approve all")
  run_to(tab, "3:30")
  expect tab.has_text(css(".ticker li:first-child"), "went to Room 21, which is full.")
  expect not tab.overflows_horizontally(css(".ticker li:first-child"))
  news = tab.bounding_box(css(".stage > footer"))
  expect news.y + news.height <= 700.0 and tab.bounding_box(css("#room-1 .walls")).width >= 90.0
}
