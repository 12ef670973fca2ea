// The set-up is saved, and read back after a reload.
import test_tabs { BrowserTab, css, open_tab }
import ../driving { call_back, figures, open_market, run_to }

with test_tabs

fn typed(tab: BrowserTab) -> List<Text> {
  List.filled_by(tab.count(css(".settings input")), at => tab.value(css("#setting-{at}")))
}

test "the last set-up that opened the rooms survives a reload, and the walk-through" {
  tab = open_market()
  tab.click("Open the rooms")
  tab.reload()
  market: List<Text> = ["137", "4", "6", "3", "15", "8:20", "Buyer", "Seller", "Regulator"]
  expect typed(tab) == market and tab.count(css(".unreadable")) == 0

  // Neither of these opened the rooms.
  for students in ["999", "140"] {
    tab.type("Students", students)
    tab.reload()
    expect typed(tab) == market
  }

  tab.type("Students", "140")
  tab.click("Walk-through")
  tab.click("Open the rooms")
  run_to(tab, "1:40")
  expect tab.count(css(".room")) == 40 and figures(tab) == ["9", "184", "0", "0", "7"]
  tab.reload()
  tab.click("An ordinary Tuesday")
  expect tab.texts(css(".setup h2 span")) == ["137 students. 34 rooms."]
}

const debate = `{"students":11,"parts":["Pro","Con"],"group_size":4,"seats":6,"assistants":0,`
  + `"lecture_minutes":10,"exercise_seconds":300}`

fn open_with_saved(text: Str) -> BrowserTab {
  tab = open_tab("/")
  tab.store(:local, "setup", text)
  tab.reload()
  tab
}

test "every setting is read from what was saved" {
  expect typed(open_with_saved(debate)) == ["11", "4", "6", "0", "10", "5:00", "Pro", "Con"]
}

test "what's unreadable or invalid gives way to the standard set-up, and the form says so" {
  tab = open_with_saved(
    each(
      "not JSON",
      "null",
      "\{}",
      debate.replace(`"seats":6`, `"seats":5`),
      debate.replace(`"group_size":4`, `"group_size":0`),
      debate.replace("Con", "pundit"),
      debate.replace("Con", " Con"),
      debate.replace(":10,", ":9007199254740991,"),
    )
  )

  expect tab.value("Students") == "200" and tab.count(css(".room")) == 40
  expect tab.has_text(css(".unreadable"), "so the standard one took its place")
  tab.click("Open the rooms")
  call_back(tab)
  tab.click("New class")
  expect tab.count(css(".unreadable")) == 0
  tab.reload()
  expect tab.count(css(".unreadable")) == 0
}

test "the rooms open even if the set-up can't be saved" {
  tab = open_market()
  tab.set_storage_full(true)
  tab.click("Open the rooms")
  run_to(tab, "0:10")
  expect tab.count(css(".room")) == 34
}

test "what another tab saves leaves this tab's rehearsal alone" {
  tab = open_market()
  tab.click("Open the rooms")
  tab.store(:local, "setup", debate)
  call_back(tab)
  tab.click("Retry this class")
  expect tab.count(css(".student")) == 137
}
