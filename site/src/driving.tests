// Steps that the page tests share. Most use the walk-through, whose script is in rules/script.stet.
// There a room does 1% in each five seconds of the lecture, and those take one second on the page.
import test_tabs { BrowserTab, css, open_tab, wait }

pub fn start(scenario: Str = "Walk-through") -> BrowserTab {
  tab = open_tab("/")
  tab.click(scenario)
  tab.click("Open the rooms")
  tab
}

pub fn clock(tab: BrowserTab) -> Text { tab.texts(css(".clock strong")).join("") }

pub fn figures(tab: BrowserTab) -> List<Text> { tab.texts(css(".figure dd")) }

// Waits until the lecture's clock shows this time.
pub fn run_to(tab: BrowserTab, time: Str) {
  for _ in 0..200 {
    if clock(tab) == time { return }
    wait(1s)
  }

  panic("the clock never showed {time}")
}

pub fn label_of_room(tab: BrowserTab, number: Int) -> Text {
  tab.attribute(css(".door:has(#room-{number})"), "aria-label") else panic("there's no such room")
}

// Where the floor draws a student, going by which room's or tray's cell their middle is in.
pub fn place_of(tab: BrowserTab, student: Int) -> Text {
  style = tab.attribute(css("#student-{student}"), "style") else panic("there's no such student")
  [x, y] = style.split(' ').list().filter_map(word => word.cut('p').0.to_float()) else {
    panic("can't read the position in {style}")
  }

  (column, row) =
    ((x / 128.0).floor().to_int_clamped(0, 7), (y / 104.0).floor().to_int_clamped(0, 5))
  if row < 5 { "Room {row * 8 + column + 1}" } else if column < 2 { "Lobby" } else { "Offline" }
}

pub fn call_back(tab: BrowserTab) {
  tab.click("Call everyone back")
  tab.click("Call them back")
}

// Types each of these into the set-up's field of that name.
pub fn set(tab: BrowserTab, entries: [(Str, Str)]) {
  for (field, text) in entries { tab.type(field, text) }
}

pub fn name_parts(tab: BrowserTab, names: [Str]) {
  while tab.count(css(".part input")) > names.size { tab.click("Remove part 1") }
  while tab.count(css(".part input")) < names.size { tab.click("Add a part") }
  for at, name in names { tab.type("Part {at + 1}", name) }
}

// A new tab, whose form has 137 students, three parts, groups of four and six seats.
pub fn open_market() -> BrowserTab {
  tab = open_tab("/")
  name_parts(tab, ["Buyer", "Seller", "Regulator"])
  set(tab, [("Students", "137"), ("Group size", "4"), ("Seats per room", "6")])
  tab
}
