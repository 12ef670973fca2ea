import ./helpers { class_of, map, timeline }

test "a room's only holder of a part stays, but a spare may go" {
  var roster = class_of("MTLWM TLW")
  expect refusal(roster, :move(1, :room(1))) == :only_holder(timeline)
  expect roster.repair(:move(4, :room(1)))
  expect refusal(roster, :move(0, :room(1))) == :only_holder(map)
}

test "a move that was safe is refused once the other holder has dropped out" {
  var roster = class_of("MTLWM TLW")
  expect is_allowed(roster, :move(4, :room(1)))
  roster.disconnect(0)
  expect not roster.repair(:move(4, :room(1)))
}

test "a finished room can spare anyone, at no cost, and takes nobody from another room" {
  var roster = class_of("MTLW TLWW")
  roster.work(0, 10_000)
  expect refusal(roster, :move(7, :room(0))) == :finished
  expect refusal(roster, :merge(1, 0)) == :finished and refusal(roster, :merge(0, 1)) == :finished
  expect roster.repair(:move(0, :room(1)))
  expect roster.rooms[0].progress == 10_000
}

test "a finished room takes someone from the lobby, at no cost, once it has a free seat" {
  var roster = class_of("MTLWMTLW")
  roster.work(0, 10_000)
  expect refusal(roster, :move(7, :room(0))) == :full
  roster.disconnect(0)
  expect work_lost(roster, :move(7, :room(0))) == 0 and roster.repair(:move(7, :room(0)))
  expect roster.is_finished(0) and roster.students[7].place == :room(0)
}

test "a move costs the room that's left a tenth of its progress, and the other nothing" {
  var roster = class_of("MTLWM MTLW")
  roster.work(0, 4000)
  roster.work(1, 7000)
  expect work_lost(roster, :move(4, :room(1))) == 400
  expect roster.repair(:move(4, :room(1)))
  expect roster.rooms.map(room => room.progress) == [3600, 7000]
}

test "merged rooms go on from the slower one's progress" {
  from = each(0, 1)
  var roster = class_of("MTLW MTLW")
  roster.work(0, 3000)
  roster.work(1, 4500)
  expect refusal(roster, :merge(from, 1 - from)) == :full
  roster.disconnect(0)
  expect work_lost(roster, :merge(from, 1 - from)) == 1500
  expect roster.repair(:merge(from, 1 - from))
  expect roster.rooms[1 - from].progress == 3000 and not roster.exists(from)
  expect roster.students_at(:room(1 - from)) == [1, 2, 3, 4, 5, 6, 7]
}

test "a merged room's last seat goes to whoever returns first, from either of its groups" {
  var roster = class_of("MTLW MTLWW")
  for id in [0, 4, 5] { roster.disconnect(id) }
  expect roster.repair(:merge(0, 1))
  (first, second) = each((0, 4), (4, 0))
  for id in [first, second, 5] { roster.reconnect(id) }
  expect roster.students[first].place == :room(1)
  expect roster.students_at(:lobby) == [second, 5]
}
