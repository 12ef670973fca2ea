import test_tabs { BrowserTab, css, open_tab, wait }
import ../driving {
  clock, decline_all, figures, label_of_room, name_parts, open_panel, place_of, run_to, set, start,
}

with test_tabs

fn remedies(tab: BrowserTab) -> List<Text> { tab.texts(css(".remedy")) }

test "a dropout brings a proposal with its cost, and approving it mends the room" {
  tab = start()
  expect tab.is_visible("No room is waiting for a part.") and tab.is_disabled("Approve all")
  run_to(tab, "0:30")
  expect tab.texts(css(".proposal h3")) == ["Room 4 has no Timeline"]
  expect tab.texts(css(".proposal small")) == ["for 0:20", "Room 2 loses 0.6%"]
  expect place_of(tab, 6) == "Room 2" and place_of(tab, 16) == "Offline"

  tab.click("Approve: Move Greta M. from Room 2 to Room 4")
  expect place_of(tab, 6) == "Room 4" and label_of_room(tab, 4) == "Room 4: working"
  expect tab.texts(css("#room-2 .caption, #room-4 .caption")) == ["5%", "2%"]
  expect remedies(tab).is_empty() and tab.count(css(".arrow")) == 0
}

test "an arrow runs from the spare to the empty seat, for just the first card or the one pointed at" {
  tab = start()
  run_to(tab, "1:40")
  expect tab.count(css(".arrow")) == 1 and remedies(tab).size == 2
  expect tab.attribute(css(".arrow .from"), "cx") == "225"
  expect tab.attribute(css(".arrow .to"), "cx") == "481"
  tab.hover("Approve: Merge Room 22 into Room 21")
  expect tab.attribute(css(".arrow .from"), "cx") == "704"
  expect tab.attribute(css(".arrow .to"), "cx") == "576" and tab.count(css(".arrow")) == 1
  tab.hover(css(".clock"))
  expect tab.attribute(css(".arrow .from"), "cx") == "225"
}

test "the arrow goes back to a focused card when the pointer leaves another" {
  tab = start()
  run_to(tab, "1:40")
  tab.focus("Approve: Merge Room 22 into Room 21")
  expect tab.attribute(css(".arrow .from"), "cx") == "704"
  tab.hover("Approve: Move Greta M. from Room 2 to Room 4")
  expect tab.attribute(css(".arrow .from"), "cx") == "225"
  tab.hover(css(".clock"))
  expect tab.attribute(css(".arrow .from"), "cx") == "704"
}

test "a proposal goes away by itself when the student returns" {
  tab = start()
  run_to(tab, "2:25")
  expect remedies(tab).size == 2
  run_to(tab, "2:30")
  expect remedies(tab) == ["Merge Room 22 into Room 21"] and place_of(tab, 16) == "Room 4"
}

test "after a merger, two students rejoin their group and a third lands in the lobby" {
  tab = start()
  run_to(tab, "1:40")
  expect tab.texts(css(".proposal h3"))[1] == "Rooms 21 and 22 both lack parts"
  tab.click("Approve all")
  expect label_of_room(tab, 22) == "Room 22: closed" and place_of(tab, 107) == "Room 21"
  run_to(tab, "3:10")
  expect place_of(tab, 102) == "Room 21" and place_of(tab, 105) == "Room 21"
  run_to(tab, "3:30")
  expect place_of(tab, 106) == "Lobby"
  expect tab.texts(css(".proposal h3, .cost")) == ["Waiting in the lobby", "No progress lost"]
  tab.click("Approve all")
  expect place_of(tab, 106) == "Room 2"
}

test "declining brings the next best proposal" {
  tab = start()
  run_to(tab, "0:10")
  tab.click("Not this: Move Greta M. from Room 2 to Room 4")
  expect remedies(tab) == ["Move Jonas S. from Room 2 to Room 4"]
}

test "the console says so when it has nothing left to propose" {
  tab = start()
  run_to(tab, "0:10")
  while not remedies(tab).is_empty() { tab.click(css(".proposal .ghost")) }
  expect tab.has_text(css(".unmendable"), "Nothing to propose for Room 4 yet.")
  expect not tab.is_visible("No room is waiting for a part.")
}

test "someone in the lobby isn't forgotten when every seat for them has been declined" {
  tab = start()
  run_to(tab, "2:30")
  tab.click("Approve all")
  run_to(tab, "3:30")
  expect tab.count(css(".unmendable")) == 0
  decline_all(tab)
  expect tab.texts(css(".repairs li")) == ["There's no seat to propose for 1 student in the lobby."]
}

test "a double click approves one proposal and not the next as well" {
  tab = start()
  run_to(tab, "1:40")
  tab.double_click("Approve: Move Greta M. from Room 2 to Room 4")
  expect remedies(tab) == ["Merge Room 22 into Room 21"]
}

test "late returners who hold every part are offered an empty room, and the cards say why" {
  set_time_limit(120s)
  tab = open_tab("/")
  name_parts(tab, ["Pro", "Con"])
  set(tab, [("Students", "34"), ("Group size", "2"), ("Seats per room", "2")])
  tab.click("Dorm blackout")
  tab.click("Open the rooms")
  while clock(tab) != "9:45" {
    if not tab.is_disabled("Approve all") { tab.click("Approve all") }
    wait(1s)
  }

  expect tab.texts(css(".proposal :is(h3, .remedy, small)")) == [
    "Room 17 is empty, and the lobby has every part",
    "Move Omar T. from the lobby to Room 17",
    "No progress lost",
    "Room 17 is empty, and the lobby has every part",
    "Move Ximena M. from the lobby to Room 17",
    "No progress lost",
  ]
  tab.click("Approve all")
  expect label_of_room(tab, 17) == "Room 17: working"
}

fn move(tab: BrowserTab, name: Str, from: Int, to: Str) {
  open_panel(tab, from)
  tab.click("Move {name}")
  tab.click("Move {name} from Room {from} to {to}")
}

test "with nothing to propose for a full room, the lobby is mentioned once it holds the part" {
  tab = open_tab("/")
  name_parts(tab, ["Pro", "Con"])
  set(tab, [("Students", "9"), ("Group size", "3"), ("Seats per room", "3")])
  tab.click("Open the rooms")

  // Room 3's only Con drops out, and a third Pro takes the seat.
  run_to(tab, "0:30")
  move(tab, "Amara B.", 1, "Room 3")
  decline_all(tab)
  note = "Nothing to propose for Room 3 yet. A student may return, or another room may finish and "
    + "free someone."
  expect tab.texts(css(".unmendable")) == ["{note} Or open a red room and break it up."]

  move(tab, "Elif R.", 2, "the lobby")
  decline_all(tab)
  expect tab.texts(css(".unmendable"))[0]
    == "{note} The lobby has what's missing from Room 3, so you could send someone to the lobby to "
      + "free a seat. Or open a red room and break it up."
  move(tab, "Amara B.", 3, "the lobby")
  expect remedies(tab)[0] == "Move Elif R. from the lobby to Room 3"
}

test "a card that makes space names the student whom it's for, who then moves in for free" {
  set_time_limit(120s)
  tab = start()
  run_to(tab, "0:10")
  for (name, room) in [("Elif R.", 1), ("Omar T.", 3), ("Yusuf W.", 5)] {
    move(tab, name, room, "Room 4")
  }

  run_to(tab, "2:30")
  expect tab.texts(css(".remedy, .unmendable")) == [
    "Move Elif R. from Room 4 to Room 1, to make space for Quinn P.",
    "Merge Room 22 into Room 21",
  ]
  tab.click("Approve all")
  expect figures(tab) == ["7", "187", "0", "0", "6"]
  expect tab.texts(css(".remedy, .cost"))
    == ["Move Quinn P. from the lobby to Room 4", "No progress lost"]
  tab.click("Approve all")
  expect figures(tab) == ["0", "194", "0", "0", "6"]
    and tab.texts(css("#room-3 .caption")) == ["29%"]
}

test "a room that needs two seats gets them one at a time, for the same two students" {
  set_time_limit(120s)
  tab = start()
  run_to(tab, "1:40")
  tab.click("Approve all")
  run_to(tab, "4:20")
  tab.click("Pause")
  for id in [4, 14, 24, 44] {
    wait(1s)
    tab.drag(css("#student-{id}"), css("#room-33"))
  }

  expect figures(tab) == ["8", "187", "0", "0", "5"]
  expect tab.texts(css(".proposal :is(h3, .remedy, .cost)")) == [
    "Room 33 has no Timeline or Witness, and too few seats",
    "Move Elif R. from Room 33 to Room 1, to make space for Greta R. and Sami L.",
    "Room 33 loses 5.2%",
  ]
  tab.click("Approve all")
  expect tab.texts(css(".remedy, .cost")) == [
    "Move Omar T. from Room 33 to Room 2, to make space for Greta R. and Sami L.",
    "Room 33 loses 4.7%",
  ]
  tab.click("Approve all")
  expect remedies(tab)
    == ["Move Greta R. from the lobby to Room 33", "Move Sami L. from Room 4 to Room 33"]
  tab.click("Approve all")
  expect label_of_room(tab, 33) == "Room 33: working"
  expect tab.texts(css("#room-33 .caption")) == ["42%"]
  expect figures(tab) == ["0", "195", "0", "0", "5"]
}
