// Whatever a mouse can find out by resting on something, the keyboard can find out too.
import test_tabs { BrowserTab, css, open_tab }
import ../driving { call_back, open_lobby, open_panel, run_to, start }

with test_tabs

// The students are left out, since there are too many to tab through.
fn tips_out_of_reach(tab: BrowserTab) -> List<Text> {
  tab.texts(css("[data-tip]:not(button, [tabindex='0'], .student)"))
}

test "on every screen, whatever has a tooltip can take the focus" {
  expect tips_out_of_reach(open_tab("/")) == []
  tab = start()
  run_to(tab, "1:40")
  expect tips_out_of_reach(tab) == []
  call_back(tab)
  expect tips_out_of_reach(tab) == []
}

// What the open room says of each student, in the form of their tooltip.
fn students_described(tab: BrowserTab) -> List<Text> {
  states = tab.texts(css(".member div small"))
  var described = List<Text>()
  for at, name in tab.texts(css(".member strong")) { described.push("{name} · {states[at]}") }
  away = tab.texts(css(".away")).join("").strip_prefix("Offline: ") else return described
  for entry in (away + ", ").split_text("), ") {
    (name, some(details)) = entry.cut_text(" (") else continue
    (part, state) = details.cut_text(", ")
    described.push("{name} · {part} · {state else "offline"}")
  }

  described
}

test "opening the rooms tells all that the students' tooltips do" {
  set_time_limit(120s)
  tab = start("Flaky Wi-Fi")
  run_to(tab, "11:00")
  tab.click("Pause")
  tips = List.filled_by(200, id => tab.attribute(css("#student-{id}"), "data-tip") else "none")
  expect tab.count(css(".student.offline.done")) > 0

  var described = List<Text>()
  for door in 1..=41 {
    if door <= 40 { open_panel(tab, door) } else { open_lobby(tab) }
    described.append(students_described(tab))
    tab.press("escape")
  }

  expect tips.filter(tip => not described.has(tip)) == []
}
