// Steps that the page tests share. Most use the walk-through, whose script is in rules/script.stet.
// There a room does 1% in each five seconds of the lecture, and those take one second on the page.
import test_tabs { BrowserTab, css, open_tab, wait }

pub fn start(scenario: Str = "Walk-through") -> BrowserTab {
  tab = open_tab("/")
  tab.click(scenario)
  tab.click("Open the rooms")
  tab
}

pub fn clock(tab: BrowserTab) -> Text { tab.texts(css(".clock strong")).join("") }

pub fn figures(tab: BrowserTab) -> List<Text> { tab.texts(css(".figure dd")) }

// Waits a tick at a time until this is true, for no longer than a standard lecture lasts.
pub fn wait_for(what: Str, is_true: fn() -> Bool) {
  for _ in 0..180 {
    if is_true() { return }
    wait(1s)
  }

  panic("the lecture never came to {what}")
}

pub fn run_to(tab: BrowserTab, time: Str) { wait_for(time, () => clock(tab) == time) }

pub fn run_until_showing(tab: BrowserTab, selector: Str, count: Int = 1) {
  wait_for(selector, () => tab.count(css(selector)) >= count)
}

pub fn decline_all(tab: BrowserTab) {
  while tab.count(css(".proposal")) > 0 { tab.press("n") }
}

fn door_of(room: Int) -> Text { ".door:has(#room-{room})" }

// Rooms are numbered from 1 here, as they are on the page.
pub fn open_panel(tab: BrowserTab, room: Int) { tab.press_in(css(door_of(room)), "enter") }

pub fn open_lobby(tab: BrowserTab) { tab.press_in(css(".door:has(.tray)"), "enter") }

pub fn label_of_room(tab: BrowserTab, room: Int) -> Text {
  tab.attribute(css(door_of(room)), "aria-label") else panic("there's no such room")
}

// The rooms that the floor draws with this status, such as "stuck".
pub fn rooms_marked(tab: BrowserTab, status: Str) -> List<Int> {
  numbers = tab.texts(css(".room.is-{status} .room-number"))
  numbers.map(number => number.to_int() else panic("a room's number is {number}"))
}

// Where the floor draws a student, going by which room's or tray's cell their middle is in.
pub fn place_of(tab: BrowserTab, student: Int) -> Text {
  style = tab.attribute(css("#student-{student}"), "style") else panic("there's no such student")
  [x, y] = style.split(' ').list().filter_map(word => word.cut('p').0.to_float()) else {
    panic("can't read the position in {style}")
  }

  (column, row) =
    ((x / 128.0).floor().to_int_clamped(0, 7), (y / 104.0).floor().to_int_clamped(0, 5))
  if row < 5 { "Room {row * 8 + column + 1}" } else if column < 2 { "Lobby" } else { "Offline" }
}

pub fn call_back(tab: BrowserTab) {
  tab.click("Call everyone back")
  tab.click("Call them back")
}

// Types each of these into the set-up's field of that name.
pub fn set(tab: BrowserTab, entries: [(Str, Str)]) {
  for (field, text) in entries { tab.type(field, text) }
}

pub fn name_parts(tab: BrowserTab, names: [Str]) {
  while tab.count(css(".part input")) > names.size { tab.click("Remove part 1") }
  while tab.count(css(".part input")) < names.size { tab.click("Add a part") }
  for at, name in names { tab.type("Part {at + 1}", name) }
}

// A new tab, whose form has 137 students, three parts, groups of four and six seats.
pub fn open_market() -> BrowserTab {
  tab = open_tab("/")
  name_parts(tab, ["Buyer", "Seller", "Regulator"])
  set(tab, [("Students", "137"), ("Group size", "4"), ("Seats per room", "6")])
  tab
}
