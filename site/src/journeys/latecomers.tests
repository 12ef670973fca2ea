// Follows Greta R., who is student 106 in the walk-through, from the lobby to a finished room.
import test_tabs { BrowserTab, css, wait }
import ../driving { figures, label_of_room, place_of, run_to, start }

with test_tabs

fn with_greta_in_the_lobby() -> BrowserTab {
  tab = start()
  run_to(tab, "1:40")
  tab.click("Approve: Merge Room 22 into Room 21")
  run_to(tab, "8:20")
  tab
}

fn move_greta_to_room_1(tab: BrowserTab) {
  tab.click("Lobby: 1 waiting")
  tab.click("Move Greta R.")
  tab.click("Move Greta R. from the lobby to Room 1")
}

test "a latecomer catches up in a finished room, and can still finish with another" {
  set_time_limit(120s)
  tab = with_greta_in_the_lobby()
  expect figures(tab) == ["4", "30", "0", "161", "5"]
  expect tab.texts(css(".remedy")).has("Move Greta R. from the lobby to Room 33")
  move_greta_to_room_1(tab)
  expect figures(tab) == ["3", "30", "1", "161", "5"]
  expect tab.attribute(css(".student.catching-up"), "data-tip")
    == "Greta R. · Timeline · catching up"

  tab.click("Room 1: finished")
  expect tab.texts(css(".member div small"))[4..] == ["Map · finished", "Timeline · catching up"]
  before = tab.texts(css(".caption"))
  tab.click("Move Greta R.")
  tab.click("Move Greta R. from Room 1 to Room 4")
  expect figures(tab) == ["3", "31", "0", "161", "5"] and tab.texts(css(".caption")) == before
  run_to(tab, "10:35")
  expect label_of_room(tab, 4) == "Room 4: working"
  run_to(tab, "10:40")
  expect figures(tab) == ["3", "25", "0", "167", "5"]
}

test "a finished room takes a student who's dragged from the lobby, but not from a room" {
  set_time_limit(120s)
  tab = with_greta_in_the_lobby()
  tab.click("Pause")
  wait(1s)
  tab.drag(css("#student-106"), css("#room-1"))
  tab.drag(css("#student-19"), css("#room-1"))
  expect place_of(tab, 106) == "Room 1" and place_of(tab, 19) == "Room 4"
  expect tab.is_visible("That room has already finished.")
}

test "finished rooms come last, in the menu and in the proposals, and the card says so" {
  set_time_limit(120s)
  tab = with_greta_in_the_lobby()
  tab.click("Lobby: 1 waiting")
  tab.click("Move Greta R.")
  choices = tab.texts(css("[role=menuitem]"))
  expect choices.map(choice => choice.contains("finished")) == List.filled_by(38, at => at >= 7)
  tab.press("escape")
  tab.click("Close")

  for room in [33, 4, 11, 19, 28, 6, 38] {
    tab.click("Not this: Move Greta R. from the lobby to Room {room}")
  }

  expect tab.texts(css(".proposal:last-child :is(h3, .remedy, .cost)")) == [
    "Waiting in the lobby",
    "Move Greta R. from the lobby to Room 7, which has finished",
    "No progress lost",
  ]
}

test "the call-back, the debrief, the chart and the replay all show who's catching up" {
  set_time_limit(120s)
  tab = with_greta_in_the_lobby()
  move_greta_to_room_1(tab)
  run_to(tab, "8:30")
  tab.click("Call everyone back")
  expect tab.has_text(
    css("dialog"),
    "with 161 finished, 1 catching up, 30 still working and 3 stranded.",
  )
  tab.click("Call them back")
  expect tab.has_text(
    css(".timing"),
    "Of the class, 161 finished, 1 is catching up, 30 had to stop early, and 5 dropped out.",
  )
  expect tab.texts(css(".comparison small"))[0] == "3 stranded · 1 catching up · 161 finished"
  expect tab.attribute(css(".band.is-catching_up"), "points") is some(points)
    and points.ends_with(" 495,5 500,166 505,166 510,166 510,200")

  // She was stranded from 3:30 until 8:20, and no longer.
  tab.click("Every student")
  tab.type(css(".register input[type=search]"), "Catching up")
  wait(1s)
  expect tab.texts(css(".register tbody td"))
    == ["Greta R.", "Timeline", "Catching up", "Room 1", "4:50"]
  tab.click("Close")

  tab.type("Moment to show", "99")
  expect figures(tab) == ["4", "191", "0", "0", "5"]
  tab.type("Moment to show", "100")
  expect figures(tab) == ["3", "30", "1", "161", "5"]
}
