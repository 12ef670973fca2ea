import test_tabs { css, open_tab }
import ../driving { label_of_room, name_parts, run_to, set, start, wait_for }

with test_tabs

test "stuck rooms are listed with the one that has lost the most time first" {
  tab = start()
  expect tab.is_visible("No room is waiting for help.") and tab.is_disabled("Send to most stuck")
  run_to(tab, "1:00")
  expect tab.texts(css(".hold-up, .lost")) == ["Map silent", "0:12 lost", "1 hand up", "0:08 lost"]
  run_to(tab, "1:30")
  expect tab.texts(css(".stuck-room strong, .lost"))
    == ["Room 11", "0:32 lost", "Room 19", "0:30 lost"]
}

test "an assistant shows in the room for forty seconds, and then it's working again" {
  tab = start()
  run_to(tab, "0:50")
  tab.click("Send an assistant to Room 11")
  expect tab.texts(css(".stuck-room strong")) == ["Room 19"]
  run_to(tab, "1:25")
  expect tab.texts(css(".staff small")) == ["Room 11 · 0:05", "free", "free"]
  expect tab.texts(css("#room-11 .assistant")) == ["Ada"]
  run_to(tab, "1:30")
  expect label_of_room(tab, 11) == "Room 11: working" and tab.count(css(".assistant")) == 0
}

test "with five rooms stuck, the assistants go to the worst three and the others wait" {
  tab = start()
  run_to(tab, "5:40")
  expect tab.texts(css(".assistants h2 small")) == ["5 rooms waiting"]
  tab.click("Send to most stuck")
  expect tab.texts(css(".staff small")) == ["Room 11 · 0:40", "Room 19 · 0:40", "Room 6 · 0:40"]
  expect tab.texts(css(".stuck-room strong")) == ["Room 28", "Room 38"]
  expect tab.is_disabled("Send to most stuck") and tab.is_disabled("Send an assistant to Room 28")
}

test "a stuck room's reason is whole and within its own row, however long the parts' names are" {
  set_time_limit(120s)
  (width, assistants) = each((1366, "6"), (320, "0"))
  tab = open_tab("/")
  tab.resize(width, 768)
  name_parts(tab, ["Commissioner", "WWWWWWWWWWWW", "Manufacturer", "Shareholders"])
  set(tab, [("Group size", "4"), ("Assistants", assistants)])
  tab.click("An ordinary Tuesday")
  tab.click("Open the rooms")
  for words in ["WWW", " up, "] {
    wait_for("a reason with {words}", () => tab.has_text(css(".assistants"), words))
    for at, row in tab.bounding_boxes(css(".stuck-room")) {
      reason = css(".stuck-room:nth-child({at + 1}) .hold-up")
      box = tab.bounding_box(reason)
      expect not tab.overflows_horizontally(reason)
      expect row.y <= box.y and box.y + box.height <= row.y + row.height
    }
  }
}
