import ./helpers { lecture_of, map, timeline }

test "a room that lacks one part and has lost another to silence shows both" {
  var lecture = lecture_of("MTLW", [(5, 0, :falls_silent), (5, 1, :drops), (5, 2, :raises_hand)])
  lecture.tick()
  scene = Scene(lecture, Staff(3))
  expect (scene.rooms[0].missing, scene.rooms[0].silent) == ([timeline], [map])
  expect scene.students.map(student => student.is_silent) == [true, false, false, false]
  expect scene.students.map(student => student.has_hand_up) == [false, false, true, false]
}
