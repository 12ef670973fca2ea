import ./helpers { lecture_of, run_until }

test "rooms are ranked by the time they've lost, and a broken or helped one is left out" {
  var lecture = lecture_of("MTLW MTLW MTLW MTL", [
    (5, 0, :falls_silent), (5, 12, :raises_hand), (10, 4, :raises_hand), (30, 8, :raises_hand),
  ])
  var staff = Staff(3)
  run_until(edit lecture, 15)
  expect staff.waiting_rooms(lecture) == [0, 1]

  // A raised hand costs more than a silence, so it overtakes.
  run_until(edit lecture, 30)
  expect staff.waiting_rooms(lecture) == [1, 0, 2]
  expect staff.send(lecture, 1)
  expect staff.waiting_rooms(lecture) == [0, 2]
}

test "there are three assistants, and each goes only to a stuck room that has none" {
  var lecture = lecture_of("MTLW MTLW MTLW MTLW MTLW", [
    (5, 0, :raises_hand), (5, 4, :raises_hand), (5, 8, :raises_hand), (5, 12, :raises_hand),
  ])
  var staff = Staff(3)
  lecture.tick()
  var sent = List<Bool>()
  for room in [4, 0, 0, 1, 2, 3] { sent.push(staff.send(lecture, room)) }
  expect sent == [false, true, false, true, true, false]
}

test "a visit gets a room going after forty seconds" {
  var lecture = lecture_of("MTLW", [(5, 0, :raises_hand), (5, 1, :falls_silent)])
  var staff = Staff(3)
  lecture.tick()
  expect staff.send(lecture, 0)
  run_until(edit lecture, 40)
  staff.end_visits(edit lecture)
  expect lecture.status(0) == :stuck and staff.free_count() == 2
  lecture.tick()
  staff.end_visits(edit lecture)
  expect lecture.status(0) == :working and staff.free_count() == 3
}

test "an assistant is free again as soon as the room sorts itself out or closes" {
  var lecture =
    lecture_of("MTLW MTLW MT", [(5, 0, :raises_hand), (5, 4, :raises_hand), (10, 0, :lowers_hand)])
  var staff = Staff(3)
  lecture.tick()
  expect staff.send(lecture, 0) and staff.send(lecture, 1)
  lecture.tick()
  expect lecture.repair(:merge(1, 2))
  staff.end_visits(edit lecture)
  expect staff.free_count() == 3 and staff.waiting_rooms(lecture) == [2]
}

test "an assistant stays while the room lacks a part, but not once it has emptied or finished" {
  var lecture = lecture_of("MTLW MTLW MTLW", [
    (490, 0, :raises_hand), (490, 4, :raises_hand), (490, 8, :falls_silent), (495, 1, :drops),
    (495, 4, :drops), (495, 5, :drops), (495, 6, :drops), (495, 7, :drops),
  ])
  var staff = Staff(3)
  run_until(edit lecture, 490)
  for room in 0..3 { expect staff.send(lecture, room) }
  run_until(edit lecture, 515)
  staff.end_visits(edit lecture)
  expect [0, 1, 2].map(room => lecture.status(room)) == [:broken, :empty, :finished]
  expect staff.assignments.map(visit => visit?.room) == [0, none, none]
}
