import test_tabs { css, wait }
import ../driving { call_back, clock, run_to, start }

with test_tabs

test "calling back asks first, says what's at stake, and holds the clock meanwhile" {
  tab = start()
  run_to(tab, "7:20")
  tab.click("Call everyone back")
  wait(5s)
  expect clock(tab) == "7:20"

  // Rooms 21 and 33 are broken, and the 34 students of rooms 4, 6, 11, 19, 22, 28 and 38 are
  // behind.
  expect tab.is_visible(
    "That leaves 7:40 to discuss, with 0 finished, 0 catching up, 188 still working and 7 stranded. "
      + "At this pace, 154 more would finish in the next minute."
  )
  tab.click("Not yet")
  wait(1s)
  expect clock(tab) == "7:25"
}

test "the debrief names who was stranded, and compares the result" {
  tab = start()
  run_to(tab, "1:50")
  tab.click("Approve all")
  tab.click("Send an assistant to Room 11")
  run_to(tab, "8:20")
  call_back(tab)
  wait(3s)
  expect clock(tab) == "8:20" and tab.count(css(".arrow")) == 0
  expect tab.texts(css(".debrief h2, .timing")) == [
    "4 students were left stranded",
    "You called everyone back with 6:40 left to discuss. "
      + "Of the class, 149 finished, 0 are catching up, 42 had to stop early, and 5 dropped out.",
  ]
  expect tab.texts(css(".stranded strong, .stranded p")) == [
    "Room 33: no Timeline or Witness, stalled since 4:20",
    "Kira W., Mei S., Omar N.",
    "In the lobby",
    "Greta R.",
  ]

  // That's 4 × 1:40 in room 4, 5 × 0:10 in rooms 21 and 22, 3 × 4:00 in room 33, and 4:50 in the
  // lobby.
  expect tab.texts(css(".effort dd")) == ["1", "1", "0", "1", "24 min"]
  expect tab.texts(css(".comparison small"))[..2]
    == ["4 stranded · 149 finished", "7 stranded · 154 finished"]
}

test "a single stranded student is named, and the comparisons are for the same moment" {
  tab = start()
  run_to(tab, "0:50")
  tab.click("Send to most stuck")
  run_to(tab, "2:30")
  tab.click("Approve all")
  run_to(tab, "3:30")
  call_back(tab)
  expect tab.texts(css(".debrief h2, .stranded strong, .stranded p"))
    == ["1 student was left stranded", "In the lobby", "Greta R."]

  // That's 4 × 2:20 in room 4, and 5 × 0:50 in rooms 21 and 22. Left alone, 21 is still broken.
  expect tab.texts(css(".effort dd")) == ["0", "1", "0", "2", "14 min"]
  expect tab.texts(css(".comparison small"))
    == ["1 stranded · 0 finished", "4 stranded · 0 finished", "0 stranded · 0 finished"]
}

test "a visit counts even if everyone is called back during it" {
  tab = start()
  run_to(tab, "0:50")
  tab.click("Send to most stuck")
  call_back(tab)
  expect tab.texts(css(".effort dd"))[3] == "2"
}

test "the lecture ends by itself, and a class that was looked after has all finished" {
  tab = start()
  run_to(tab, "5:40")
  tab.click("20×")
  for _ in 0..4 {
    if not tab.is_disabled("Approve all") { tab.click("Approve all") }
    if not tab.is_disabled("Send to most stuck") { tab.click("Send to most stuck") }
    wait(2s)
  }

  wait(30s)
  expect clock(tab) == "15:00" and tab.is_visible("Nobody was left stranded")
  expect tab.has_text(css(".timing"), "The lecture ended with no time to discuss.")
  expect tab.texts(css(".comparison small"))[2] == "0 stranded · 195 finished"
}

test "a retry has the same class and remembers the last result, and a new class has neither" {
  tab = start("Flaky Wi-Fi")
  run_to(tab, "2:00")
  first = tab.texts(css(".ticker li, .figure dd"))
  call_back(tab)
  tab.click("Retry this class")
  expect clock(tab) == "0:00" and tab.count(css(".ticker li")) == 0
  run_to(tab, "2:00")
  expect tab.texts(css(".ticker li, .figure dd")) == first
  run_to(tab, "2:10")
  call_back(tab)
  expect tab.texts(css(".comparison .title")).last() == "Your last try, at 2:00"

  tab.click("New class")
  tab.click("Open the rooms")
  run_to(tab, "2:00")
  expect tab.texts(css(".ticker li, .figure dd")) != first
  call_back(tab)
  expect tab.count(css(".comparison li")) == 3
}

test "a bar is divided as the class is" {
  tab = start()
  run_to(tab, "0:20")
  call_back(tab)
  widths = ["stranded", "working", "catching_up", "finished", "offline"].map(standing => {
    tab.attribute(css(".comparison li:first-child .is-{standing}"), "style") else "missing"
  })

  expect widths
    == ["flex-grow: 4;", "flex-grow: 194;", "flex-grow: 0;", "flex-grow: 0;", "flex-grow: 2;"]
}

test "calling back before anyone has finished isn't shown as a success, and a retry isn't paused" {
  tab = start()
  tab.click("Pause")
  call_back(tab)
  expect tab.texts(css("h2.is-working")) == ["Nobody was left stranded"]
  tab.click("Retry this class")
  wait(1s)
  expect clock(tab) == "0:05"
}
