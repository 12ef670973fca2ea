import test_tabs { css }
import ../driving { run_to, start }

with test_tabs

test "the walk-through explains each mishap as it comes" {
  tab = start()
  run_to(tab, "0:35")
  expect tab.has_text(css(".coach"), "Watch Room 4") and tab.count(css(".room.is-stuck")) == 0
  run_to(tab, "0:40")
  expect tab.has_text(css(".coach"), "An amber room") and tab.count(css(".room.is-stuck")) == 1
}

test "other days have no coach" {
  expect start("An ordinary Tuesday").count(css(".coach")) == 0
}
