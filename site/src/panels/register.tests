import test_tabs { css, wait }
import ../driving { call_back, run_to, start }

with test_tabs

test "the table starts with whoever was stranded longest, even if they were rescued" {
  tab = start()
  run_to(tab, "2:40")
  call_back(tab)
  tab.click("Every student")
  expect tab.texts(css(".register tbody tr:first-child td"))
    == ["Priya F.", "Map", "Working", "Room 4", "2:20"]

  tab.type(css(".register input[type=search]"), "Quinn P")
  wait(1s)
  expect tab.texts(css(".register tbody tr:first-child td"))
    == ["Quinn P.", "Timeline", "Working", "Room 4", "0:00"]
  tab.click("Close")
  expect tab.count(css(".register")) == 0
}
