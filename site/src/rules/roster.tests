import ./helpers { class_of, map }

test "a group too large for its room spills into the lobby" {
  roster = class_of("MTLWMTLWM MT")
  expect roster.students_at(:room(0)) == [0, 1, 2, 3, 4, 5, 6]
  expect roster.students_at(:lobby) == [7, 8]
  expect roster.students_at(:room(1)) == [9, 10]
}

test "a room lacks a part only once its last holder has gone" {
  var roster = class_of("MTLWM")
  roster.disconnect(0)
  expect roster.missing_parts(0).is_empty()
  roster.disconnect(4)
  expect roster.missing_parts(0) == [map]
}

test "a room works only while it has every part, and needs none once it has finished" {
  var roster = class_of("MTLW")
  roster.work(0, 4000)
  roster.disconnect(2)
  roster.work(0, 4000)
  expect roster.rooms[0].progress == 4000

  roster.reconnect(2)
  roster.work(0, 7000)
  roster.disconnect(2)
  expect roster.is_finished(0) and roster.missing_parts(0).is_empty()
}

test "a student who drops twice still returns to their room, even if it has emptied" {
  var roster = class_of("MTLW M")
  roster.disconnect(4)
  roster.disconnect(4)
  roster.reconnect(4)
  expect roster.students[4].place == :room(1)
}

test "a student who drops from the lobby returns to the lobby" {
  var roster = class_of("MTLWMTLW")
  roster.disconnect(7)
  roster.disconnect(0)
  roster.reconnect(7)
  expect roster.students[7].place == :lobby
}
