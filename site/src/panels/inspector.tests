import test_tabs { css, role, wait }
import ../driving { call_back, clock, figures, label_of_room, open_panel, run_to, start }

with test_tabs

test "a room shows who's in it and who's away, and the clock waits until it's closed" {
  tab = start()
  run_to(tab, "0:20")
  expect label_of_room(tab, 4) == "Room 4: no Timeline"
  open_panel(tab, 4)
  wait(3s)
  expect clock(tab) == "0:20"
  expect tab.texts(css(".summary, .away")) == [
    "Can't finish, as it has no Timeline. 2% done, with 4 of 7 seats taken.",
    "Offline: Quinn P. (Timeline)",
  ]
  expect tab.texts(css(".member strong")) == ["Priya F.", "Rosa B.", "Sami L.", "Tomas V."]
  tab.press("escape")
  wait(1s)
  expect clock(tab) == "0:25"
}

test "only a spare can be moved by hand, and the room that needs them is offered first" {
  tab = start()
  run_to(tab, "0:50")
  tab.click("Room 6: working")
  expect tab.count(css(".needed")) == 3
  tab.click("Move Anders S.")
  expect tab.count(role(:menuitem)) == 40
  expect tab.texts(css("[role=menuitem]:first-child .price")) == ["Room 6 loses 1.0%"]
  expect tab.attribute(css("[role=menuitem]:first-child"), "aria-label")
    == "Move Anders S. from Room 6 to Room 4"
  tab.click("Move Anders S. from Room 6 to Room 4")
  expect label_of_room(tab, 4) == "Room 4: working" and tab.count(css(".proposal, .inspector")) == 0
}

test "a spare can be sent to the lobby, which costs, is reported and is counted as any move" {
  tab = start()
  run_to(tab, "0:50")
  tab.click("Room 6: working")
  tab.click("Move Anders S.")
  expect tab.texts(css("[role=menuitem]:last-child .price")) == ["Room 6 loses 1.0%"]
  expect tab.has_text(css("[role=menuitem]:last-child"), "Lobby")
  tab.click("Move Anders S. from Room 6 to the lobby")
  expect tab.texts(css("#room-6 .caption, .tray")) == ["9%", "Lobby · 1", "Offline · 2"]
  expect tab.texts(css(".ticker li"))[0] == "0:50 You moved Anders S. to the lobby."
  call_back(tab)
  expect tab.texts(css(".effort dd"))[0] == "1"
}

test "a finished room's only holder of a part can be sent to the lobby, at no cost" {
  tab = start()
  run_to(tab, "8:20")
  expect figures(tab) == ["7", "34", "0", "154", "5"]
  tab.click("Room 1: finished")
  expect tab.texts(css(".summary")) == ["Finished, so anyone here is free to help another room."]
  tab.click("Move Bo L.")
  expect tab.texts(css("[role=menuitem]:last-child .price")) == ["No progress lost"]
  tab.click("Move Bo L. from Room 1 to the lobby")
  expect figures(tab) == ["7", "34", "0", "154", "5"]
  expect tab.texts(css(".remedy")) is [_, "Move Bo L. from the lobby to Room 33", _]
}

test "the lobby's panel says who waits there" {
  tab = start()
  run_to(tab, "1:40")
  tab.click("Lobby: 0 waiting")
  expect tab.texts(css(".summary"))
    == ["Students wait here if their group's room is full or was broken up, or if you send them."]
}

test "a room can be merged by hand into any that has the seats" {
  tab = start()
  run_to(tab, "1:40")
  tab.click("Room 21: no Lab or Witness")
  tab.click("Merge into…")

  // Three students fit only in rooms 22, 4 and 7. The first two would be mended as well.
  expect tab.texts(css(".price")) == ["No progress lost", "Room 21 loses 18.0%", "No progress lost"]
  tab.click("Merge Room 21 into Room 4")
  expect tab.texts(css("#room-4 .caption, #room-21 .remark")) == ["2%", "merged"]
}

test "after a merger, the room that stays open lists the absent students of both" {
  tab = start()
  run_to(tab, "1:40")
  tab.click("Approve: Merge Room 22 into Room 21")
  tab.click("Room 21: working")
  expect tab.texts(css(".away")) == [
    "Offline: Carmen B. (Lab), Dev L. (Witness), Femi G. (Map), Greta R. (Timeline), "
      + "Jonas W. (Timeline)",
  ]
  tab.click("Close")
  tab.click("Room 22: closed")
  expect tab.count(css(".away")) == 0
}

test "an assistant can be sent from inside a stuck room, but only once" {
  tab = start()
  run_to(tab, "0:50")
  tab.click("Room 11: stuck")
  tab.click("Send an assistant")
  expect tab.is_visible("Ada is helping here.") and not tab.is_visible("Send an assistant")
}

test "after the call-back a room can be looked at but not changed" {
  tab = start()
  run_to(tab, "0:50")
  call_back(tab)
  tab.click("Room 11: stuck")
  expect tab.count(css(".member")) == 5 and tab.texts(css(".inspector button")) == ["Close"]
  tab.click("Close")
  tab.click("Lobby: 0 waiting")
  expect tab.is_visible("Nobody is here.")
}
