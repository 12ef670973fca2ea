// Steps that the page tests share. Most use the walk-through, whose script is in rules/script.stet.
// There a room does 1% in each five seconds of the lecture, and those take one second on the page.
import test_tabs { BrowserTab, css, open_tab, wait }

pub fn start(scenario: Str = "Walk-through") -> BrowserTab {
  tab = open_tab("/")
  tab.click(scenario)
  tab.click("Open the rooms")
  tab
}

pub fn clock(tab: BrowserTab) -> Text { tab.texts(css(".clock strong")).join("") }

// Waits until the lecture's clock shows this time.
pub fn run_to(tab: BrowserTab, time: Str) {
  for _ in 0..200 {
    if clock(tab) == time { return }
    wait(1s)
  }

  panic("the clock never showed {time}")
}

pub fn label_of_room(tab: BrowserTab, number: Int) -> Text {
  tab.attribute(css("#room-{number}"), "aria-label") else panic("there's no such room")
}
