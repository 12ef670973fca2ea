// The example in README.md, step by step.
import test_tabs { css }
import ../driving { call_back, figures, label_of_room, run_to, start }

with test_tabs

test "the first rehearsal runs as README.md shows it, at either end of the times that it gives" {
  set_time_limit(120s)
  (pause_at, call_back_at) = each(("1:40", "8:20"), ("2:25", "14:55"))
  tab = start("Walk-through")
  run_to(tab, "0:10")
  expect label_of_room(tab, 4) == "Room 4: no Timeline"

  run_to(tab, pause_at)
  tab.click("Pause")
  expect figures(tab)[0] == "9"
  expect tab.texts(css(".remedy"))
    == ["Move Greta M. from Room 2 to Room 4", "Merge Room 22 into Room 21"]

  tab.click("Approve all")
  expect figures(tab)[0] == "0"
  tab.click("Send to most stuck")
  expect tab.texts(css(".room:has(.assistant) .room-number")) == ["11", "19"]

  tab.click("Resume")
  run_to(tab, call_back_at)
  call_back(tab)
  expect tab.texts(css(".debrief h2, .stranded strong, .stranded p")) == [
    "4 students were left stranded",
    "Room 33: no Timeline or Witness, stalled since 4:20",
    "Kira W., Mei S., Omar N.",
    "In the lobby",
    "Greta R.",
  ]
  expect tab.texts(css(".comparison small")).map(bar => Text(bar.cut_text(" · ").0))
    == ["4 stranded", "7 stranded", "0 stranded"]
}
