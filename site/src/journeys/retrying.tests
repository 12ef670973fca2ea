// Trying the same class another way.
import test_tabs { BrowserTab, css }
import ../driving { call_back, run_to, start }

with test_tabs

fn last_try(tab: BrowserTab) -> List<Text> {
  tab.texts(css(".comparison li:nth-child(4) .title, .differences"))
}

// Who is offline at three moments up to 10:00, by name. The script's tests check every cue.
fn absences(tab: BrowserTab) -> List<List<Text>> {
  var seen = List<List<Text>>()
  for minute in [2, 6, 10] {
    run_to(tab, "{minute}:00")
    seen.push(List.filled_by(200, id => id).filter_map(id => {
      student = css("#student-{id}.offline")
      if tab.count(student) == 0 { return none }
      Text((try tab.attribute(student, "data-tip")).cut('.').0)
    }))
  }

  seen
}

test "a class can be tried again in groups of six, and compared until its size changes" {
  set_time_limit(120s)
  tab = start("Flaky Wi-Fi")
  first = absences(tab)
  call_back(tab)
  result = tab.texts(css(".comparison small"))[0]
  tab.click("Change set-up")
  expect tab.is_focused(css("#settings"))
  tab.type("Group size", "6")
  expect tab.texts(css(".rooms")) == ["That makes 33 rooms: 2 of 7 students, and 31 of 6."]
  tab.click("Open the rooms")
  expect absences(tab) == first and first[2].size > 20
  call_back(tab)
  expect last_try(tab) == ["Your last try, at 10:00", "Your last try had groups of 5."]
  expect tab.texts(css(".comparison small"))[3] == result

  tab.click("Change set-up")
  tab.type("Students", "199")
  tab.click("Open the rooms")
  call_back(tab)
  expect last_try(tab) == []
}

test "the last try is left out on another day, or for another length of lecture" {
  tab = start("Flaky Wi-Fi")
  call_back(tab)
  tab.click("Change set-up")
  if each(true, false) { tab.click("Dorm blackout") } else { tab.type("Lecture (minutes)", "16") }
  tab.click("Open the rooms")
  call_back(tab)
  expect last_try(tab) == []
}

test "a change that's undone before the rooms open loses nothing" {
  tab = start("Flaky Wi-Fi")
  run_to(tab, "0:10")
  call_back(tab)
  tab.click("Change set-up")
  tab.type("Students", "20")
  tab.click("Walk-through")
  tab.click("Flaky Wi-Fi")
  tab.click("Restore standard")
  tab.click("Open the rooms")
  call_back(tab)
  expect last_try(tab) == ["Your last try, at 0:10", "Your last try had the same set-up."]
}

test "the walk-through's debrief leads back to the form too" {
  tab = start()
  call_back(tab)
  tab.click("Change set-up")
  expect tab.has_text(css(".notice"), "always uses the standard set-up")
}
