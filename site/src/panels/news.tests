import test_tabs { css, wait }
import ../driving { figures, run_to, start }

with test_tabs

test "the ticker has the last three events, newest first" {
  tab = start()
  expect tab.count(css(".ticker li")) == 0
  run_to(tab, "2:40")
  tab.click("Approve all")
  run_to(tab, "3:10")
  expect tab.texts(css(".ticker li")) == [
    "3:10 Femi G. is back, and followed their group to Room 21.",
    "2:50 Carmen B. is back, and rejoined Room 21.",
    "2:40 You merged Room 22 into Room 21.",
  ]
  run_to(tab, "3:30")
  expect tab.texts(css(".ticker li"))[0]
    == "3:30 Greta R. is back in the lobby, as their group went to Room 21, which is full."
}

test "someone who drops out of the lobby returns to it, though their first room has free seats" {
  tab = start()
  run_to(tab, "0:05")
  tab.click("Pause")
  wait(1s)
  tab.drag(css("#student-106"), "Lobby: 0 waiting")
  expect figures(tab) == ["1", "199", "0", "0", "0"]
  tab.click("Resume")
  run_to(tab, "1:40")
  expect tab.texts(css(".ticker li")).has("1:40 Greta R. dropped out of the lobby.")
  tab.click("Room 22: no Map or Timeline")
  expect tab.texts(css(".away")) == ["Offline: Femi G. (Map), Jonas W. (Timeline)"]
  tab.click("Close")
  run_to(tab, "3:30")
  expect tab.texts(css(".ticker li"))[0] == "3:30 Greta R. is back in the lobby."
}

test "a silence, a raised hand and the end of a visit are all reported" {
  tab = start()
  run_to(tab, "0:50")
  expect tab.texts(css(".ticker li"))[..2]
    == ["0:50 Carmen L. asked for help in Room 11.", "0:40 Olga C. fell silent in Room 19."]
  tab.click("Room 11: stuck")
  expect tab.texts(css(".summary"))
    == ["Stuck, and working slowly. 10% done, with 5 of 7 seats taken."]
  tab.click("Send an assistant")
  tab.click("Close")
  run_to(tab, "1:30")
  expect tab.texts(css(".ticker li"))[0] == "1:30 An assistant finished helping Room 11."
}

test "with the standard parts, a room that finishes has traced the outbreak" {
  tab = start()
  run_to(tab, "8:20")
  expect tab.texts(css(".ticker li"))[0] == "8:20 Room 40 traced the outbreak."
}

test "at 920 pixels the longest news is whole, and the rooms are large enough to read" {
  tab = start()
  tab.resize(920, 700)
  run_to(tab, "2:40")
  tab.click("Approve all")
  run_to(tab, "3:30")
  expect tab.has_text(css(".ticker li:first-child"), "went to Room 21, which is full.")
  expect not tab.overflows_horizontally(css(".ticker li:first-child"))
  news = tab.bounding_box(css(".stage > footer"))
  expect news.y + news.height <= 700.0 and tab.bounding_box(css("#room-1 .walls")).width >= 90.0
}
