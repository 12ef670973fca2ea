// Breaking up a room, as the instructor sees it. Its rules are tested in rules/breakups.tests.
import test_tabs { BrowserTab, css, open_tab, wait }
import ../driving {
  call_back, clock, decline_all, figures, label_of_room, name_parts, open_panel, place_of,
  rooms_marked, run_to, set, start, wait_for,
}

with test_tabs

const offer = "Break up this room"

fn break_up(tab: BrowserTab, room: Int) {
  open_panel(tab, room)
  tab.click(offer)
}

fn is_offered(tab: BrowserTab, room: Int) -> Bool {
  open_panel(tab, room)
  is_shown = tab.is_visible(offer)
  expect tab.count(css(".break-up")) == Int(is_shown)
  tab.click("Close")
  is_shown
}

fn latest_news(tab: BrowserTab) -> Text { tab.texts(css(".ticker li"))[0] }

test "Room 21's students go where its panel said, and its absent student returns to the lobby" {
  tab = start()
  run_to(tab, "1:40")
  expect figures(tab) == ["9", "184", "0", "0", "7"]
  open_panel(tab, 21)

  // Bo passes over Room 4, which is less far along. Nothing changes while the instructor thinks.
  wait(60s)
  expect tab.texts(css(".break-up li"))
    == ["Amara F. and Bo P. would go to Room 22.", "Elif V. would go to the lobby."]
  tab.click(offer)
  expect clock(tab) == "1:40" and tab.count(css(".inspector")) == 0
  expect [100, 101, 104].map(id => place_of(tab, id)) == ["Room 22", "Room 22", "Lobby"]
  expect label_of_room(tab, 22) == "Room 22: working"
  expect tab.texts(css("#room-21 .remark, #room-22 .caption")) == ["broken up", "20%"]
  expect figures(tab) == ["5", "188", "0", "0", "7"]
  expect latest_news(tab) == "1:40 You broke up Room 21."

  tab.click("Room 21: closed")
  expect tab.texts(css(".summary, .away")) == ["Closed, as it was broken up."]
  tab.click("Close")
  run_to(tab, "2:50")
  expect latest_news(tab) == "2:50 Carmen B. is back in the lobby."
    and place_of(tab, 102) == "Lobby"
  run_to(tab, "3:10")
  expect latest_news(tab) == "3:10 Femi G. is back, and rejoined Room 22."
}

test "Room 4's students are shared between two rooms, and its returner is proposed for a gap" {
  tab = start()
  run_to(tab, "1:40")
  open_panel(tab, 4)
  expect tab.texts(css(".break-up li")) == [
    "Priya F. would go to Room 22.",
    "Rosa B. and Sami L. would go to Room 21.",
    "Tomas V. would go to the lobby.",
  ]
  tab.click(offer)
  expect [15, 17, 18, 19].map(id => place_of(tab, id)) == ["Room 22", "Room 21", "Room 21", "Lobby"]
  expect figures(tab) == ["4", "189", "0", "0", "7"]
  run_to(tab, "2:30")
  expect place_of(tab, 16) == "Lobby"
  expect tab.texts(css(".remedy"))[0] == "Move Quinn P. from the lobby to Room 22"
}

test "a break-up is offered for a red room, and not for one that's in any other state, or the lobby" {
  set_time_limit(120s)
  tab = open_tab("/")
  tab.click("Walk-through")
  expect not is_offered(tab, 4)
  tab.click("Open the rooms")
  run_to(tab, "1:40")
  tab.click("Approve: Merge Room 22 into Room 21")
  expect [1, 4, 11, 22].map(room => label_of_room(tab, room))
    == ["Room 1: working", "Room 4: no Timeline", "Room 11: stuck", "Room 22: closed"]
  expect [1, 4, 11, 22].filter(room => is_offered(tab, room)) == [4]
  open_panel(tab, 22)
  expect tab.texts(css(".summary")) == ["Closed by a merger."]
  tab.click("Close")
  tab.click("Lobby: 0 waiting")
  expect not tab.is_visible(offer)
  tab.click("Close")
  run_to(tab, "8:20")
  expect label_of_room(tab, 1) == "Room 1: finished" and not is_offered(tab, 1)
}

test "a break-up isn't offered for an empty room, though it lacks every part" {
  tab = open_tab("/")
  name_parts(tab, ["Pro", "Con"])
  set(tab, [("Students", "60"), ("Group size", "2")])
  tab.click("Dorm blackout")
  tab.click("Open the rooms")
  run_to(tab, "3:10")
  expect not is_offered(tab, rooms_marked(tab, "empty")[0])
}

test "the replay has the room open before its break-up and closed after, and offers none" {
  tab = start()
  run_to(tab, "1:40")
  break_up(tab, 21)
  run_to(tab, "1:50")
  call_back(tab)
  expect label_of_room(tab, 4) == "Room 4: no Timeline" and not is_offered(tab, 4)
  tab.type("Moment to show", "19")
  expect clock(tab) == "1:35" and label_of_room(tab, 21) == "Room 21: working"
  expect not is_offered(tab, 4)
  tab.type("Moment to show", "21")
  expect clock(tab) == "1:45" and tab.texts(css("#room-21 .remark")) == ["broken up"]
}

test "the debrief counts break-ups apart from moves and mergers, and a retry starts without any" {
  tab = start()
  run_to(tab, "1:40")
  break_up(tab, 4)
  break_up(tab, 22)
  tab.press("a")
  call_back(tab)
  expect tab.texts(css(".effort dt"))[..3] == ["Moves", "Mergers", "Break-ups"]
  expect tab.texts(css(".effort dd"))[..3] == ["1", "0", "2"]
  tab.click("Retry this class")
  expect label_of_room(tab, 4) == "Room 4: working"
  call_back(tab)
  expect tab.texts(css(".effort dd"))[..3] == ["0", "0", "0"]
}

test "with nothing to propose, the console mentions a break-up, until one room is left" {
  tab = open_tab("/")

  // With six parts and no spares, both rooms soon turn red.
  name_parts(tab, ["A", "B", "C", "D", "E", "F"])
  set(tab, [("Students", "12"), ("Group size", "6"), ("Seats per room", "6")])
  tab.click("Open the rooms")
  wait_for_nothing_to_propose(tab)
  red = if tab.count(css("#room-1.is-broken")) == 1 { 1 } else { 2 }
  expect tab.texts(css(".unmendable"))[0].ends_with(
    "A student may return, or another room may finish and free someone. "
      + "Or open a red room and break it up."
  )

  break_up(tab, red)
  wait_for_nothing_to_propose(tab)
  expect tab.texts(css(".unmendable"))[0]
    == "Nothing to propose for Room {3 - red} yet. A student may return."
  expect tab.count(css(".room.is-broken")) == 1 and not is_offered(tab, 3 - red)
}

// Declines whatever is proposed meanwhile.
fn wait_for_nothing_to_propose(tab: BrowserTab) {
  wait_for("a red room with no proposal", () => {
    decline_all(tab)
    tab.has_text(css(".repairs"), "Nothing to propose")
  })
}
