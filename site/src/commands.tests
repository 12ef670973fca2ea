import test_tabs { css, open_tab, wait }
import ./driving { clock, label_of_room, run_to, start }

with test_tabs

test "a rehearsal can be run from the keyboard" {
  tab = start()
  run_to(tab, "1:40")
  tab.press("p")
  wait(2s)
  expect clock(tab) == "1:40"
  tab.press("n")
  expect tab.texts(css(".remedy"))[0] == "Move Jonas S. from Room 2 to Room 4"
  tab.press("a")
  expect tab.texts(css(".remedy")) == ["Merge Room 22 into Room 21"]
  tab.press("shift+a")
  tab.press("a")
  expect label_of_room(tab, 21) == "Room 21: working"
  tab.press("s")
  expect tab.count(css(".assistant")) == 2
  tab.press("c")
  tab.click("Call them back")
  expect tab.is_visible("Nobody was left stranded")
}

test "only the help works before the rooms open" {
  tab = open_tab("/")
  tab.press("c")
  expect tab.count(css("dialog")) == 0
  tab.press("?")
  expect tab.texts(css("dialog h2")) == ["How it works"]
}

test "the help holds the clock, and keeps the keys from the page behind it" {
  tab = start()
  run_to(tab, "0:10")
  tab.click("How it works")
  tab.press("a")
  wait(2s)
  expect clock(tab) == "0:10" and tab.count(css(".proposal")) == 1
}
