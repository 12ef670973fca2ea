import ./helpers { class_of }

// Where each of this room's students would go, in the order that its panel lists them.
fn places(roster: Roster, room: RoomId) -> List<Place> {
  after = roster.after_break_up(room)
  roster.students_at(:room(room)).map(id => after.students[id].place)
}

test "a student goes to the room that lacks the fewest parts, and then the lowest in number" {
  expect places(class_of("M LW TLW TLW"), 0) == [:room(2)]
}

test "being further along counts for more than a room's number, and less than what it lacks" {
  var roster = class_of("M MTLW MTLW MTLW")
  roster.work(2, 1)
  roster.work(3, 5000)
  for id in [1, 5, 9, 10] { roster.disconnect(id) }
  expect places(roster, 0) == [:room(2)]
}

test "those already placed count, so a gap is filled once and its room moves up the line" {
  expect places(class_of("MMM TLW TLW"), 0) == [:room(1), :room(2), :lobby]
  expect places(class_of("MT MW LW"), 0) == [:room(2), :room(2)]
  expect places(class_of("TM MW LW"), 0) == [:room(1), :room(2)]
}

test "a full room is passed over, even if the break-up itself filled it" {
  expect places(class_of("M TLWTLWT LW"), 0) == [:room(2)]
  expect places(class_of("MT LWLWLW"), 0) == [:room(1), :lobby]
}

test "nobody goes to a room that's complete, finished, empty or closed" {
  var roster = class_of("M MTLW MTLW T L W")
  roster.work(2, 10_000)
  for id in [5, 9, 11] { roster.disconnect(id) }
  expect roster.repair(:merge(4, 1))
  expect places(roster, 0) == [:lobby]
}

test "the room closes, and its absent students return to the lobby, even those from a merger" {
  var roster = class_of("MT LL MTLW")
  for id in [1, 3, 4] { roster.disconnect(id) }
  expect roster.repair(:merge(1, 0))
  roster = roster.after_break_up(0)
  expect roster.rooms.map(room => room.closed_by) == [:break_up, :merger, none]
  for id in [1, 3, 4] { roster.reconnect(id) }
  expect roster.students_at(:lobby) == [1, 2, 3]
  expect roster.students_at(:room(2)) == [0, 4, 5, 6, 7]
}

test "only a red room can be broken up" {
  var roster = class_of("MTL MTLW MTLW M T")
  roster.work(2, 10_000)
  for id in [7, 11] { roster.disconnect(id) }
  expect roster.repair(:merge(4, 1))
  expect [0, 1, 2, 3, 4, 5].filter(room => is_allowed(roster, room)) == [0]
}

test "the last open room can't be broken up, and a finished or empty room counts as open" {
  expect not is_allowed(class_of("MTL"), 0)
  expect not is_allowed(class_of("MT TL").after_break_up(0), 1)

  var roster = class_of("MTL MTLW")
  if each(true, false) { roster.work(1, 10_000) }
  for id in 3..7 { roster.disconnect(id) }
  expect is_allowed(roster, 0)
}
