import test_tabs { BrowserTab, css, open_tab, wait }
import ../driving { call_back, clock, figures, name_parts, open_market, run_to, set }

with test_tabs

fn sentence(tab: BrowserTab) -> Text { tab.texts(css(".rooms")).join("") }

test "the floor previews the set-up, and one button restores the standard one" {
  tab = open_market()
  expect tab.texts(css(".setup h2")) == ["137 students. 34 rooms. What could go wrong?"]
  expect sentence(tab) == "That makes 34 rooms: 1 of 5 students, and 33 of 4."
  expect tab.count(css(".room")) == 34 and tab.count(css("#room-34 .piece")) == 3
  marks = tab.texts(css(".student text")).join("")
  expect marks.size == 137 and marks.starts_with("BSRBSBSRRBSRB") and marks.ends_with("BSRS")
  expect tab.texts(css(".key li"))[..4] == ["B Buyer", "S Seller", "R Regulator", "? Hand up"]
  expect not tab.has_text(css("body"), "outbreak")

  tab.click("Restore standard")
  expect tab.value("Students") == "200" and tab.value("Part 4") == "Witness"
  expect sentence(tab) == "That makes 40 rooms of 5 students." and tab.count(css(".room")) == 40
  expect tab.has_text(css("body"), "outbreak")
}

test "a refused set-up says why beside the field, stays as it was typed, and can't be opened" {
  (field, text, reason) = each(
    ("Students", "301", "Enter a whole number from 4 to 300."),
    ("Students", "", "Enter a whole number from 4 to 300."),
    ("Group size", "8", "A group can't be larger than a room's 7 seats."),
    ("Part 4", " lawyer", "This starts like Lab. Each part needs its own first letter or digit."),
    ("Exercise (m:ss)", "8:25", "Use 10-second steps, such as 8:20."),
  )

  tab = open_tab("/")
  tab.type(field, text)
  tab.press_in(field, "enter")
  expect tab.value(field) == text and tab.attribute(field, "aria-invalid") == "true"
  expect tab.texts(css(".field:has([aria-invalid=true]) .problem")) == [reason]
  expect sentence(tab) == "To open the rooms, mend {field}." and tab.is_disabled("Open the rooms")
  expect tab.count(css(".stage[inert]")) == 1
}

test "several fields can be refused at once, and the form then gives no figure that depends on them" {
  tab = open_tab("/")
  set(tab, [("Group size", "five"), ("Lecture (minutes)", ""), ("Exercise (m:ss)", "8")])
  expect tab.texts(css(".problem")) == [
    "Enter a whole number, with a student for each part.",
    "Enter a whole number from 5 to 30.",
    "Enter minutes and seconds, as in 8:20.",
  ]
  expect tab.texts(css(".setup h2")) == ["Your own exercise. What could go wrong?"]
  expect tab.has_text(css(".setup"), "goes dark a fifth of the way in")
  expect sentence(tab)
    == "To open the rooms, mend Group size, Lecture (minutes) and Exercise (m:ss)."
}

test "there are from two to six parts, and a new one gets the focus" {
  tab = open_tab("/")
  tab.click("Remove part 2")
  tab.click("Remove part 1")
  expect tab.value("Part 1") == "Lab" and tab.is_disabled("Remove part 1")
  for _ in 0..4 { tab.click("Add a part") }
  expect tab.is_focused("Part 6") and tab.is_disabled("Add a part")
}

test "the keys that run a rehearsal can be typed in a name" {
  tab = open_tab("/")
  tab.focus("Part 1")
  for key in ["a", "n", "s", "?"] { tab.press(key) }
  expect tab.value("Part 1").contains("ans?") and tab.count(css("dialog")) == 0
}

test "the walk-through has the standard set-up, even beside one that's refused" {
  tab = open_market()
  tab.type("Students", "999")
  tab.click("Walk-through")
  expect tab.has_text(css(".notice"), "always uses the standard set-up")
  expect tab.count(css(".room")) == 40 and not tab.is_disabled("Open the rooms")
  tab.click("Dorm blackout")
  expect tab.value("Students") == "999" and tab.value("Part 1") == "Buyer"
}

test "a lecture of twenty minutes has its blackout at 4:00, and ends at 20:00" {
  set_time_limit(120s)
  tab = open_market()
  set(tab, [("Lecture (minutes)", "20"), ("Exercise (m:ss)", "12:00")])
  tab.click("Dorm blackout")
  expect tab.has_text(css(".setup"), "A third of the class goes dark at 4:00.")
  tab.click("Open the rooms")
  expect tab.texts(css(".clock span")) == ["of 20:00"]
  expect tab.attribute(css(".chart"), "viewBox") == "0 0 1200 137"
  run_to(tab, "3:55")
  expect figures(tab)[4] == "0"
  run_to(tab, "4:15")
  expect figures(tab)[4] == "45"
  run_to(tab, "14:00")
  tab.click("Call everyone back")
  expect tab.has_text(css("dialog"), "That leaves 6:00 to discuss")
  tab.click("Not yet")
  wait(80s)
  expect clock(tab) == "20:00"
  expect tab.has_text(css(".timing"), "The lecture ended with no time to discuss.")
}

test "a new class keeps the set-up" {
  tab = open_tab("/")
  name_parts(tab, ["Pro", "Con"])
  set(tab, [("Students", "5"), ("Group size", "4")])
  tab.click("Open the rooms")
  call_back(tab)
  tab.click("New class")
  expect sentence(tab) == "That makes 1 room of 5 students." and tab.value("Part 2") == "Con"
}
