import ./helpers { figures, lecture_of, run_until }

test "a room that's left in peace finishes, and the clock stops when the lecture ends" {
  var lecture = lecture_of("MTLW", [])
  run_until(edit lecture, 495)
  expect lecture.status(0) == :working and lecture.standing(0) == :working
  lecture.tick()
  expect lecture.status(0) == :finished and lecture.standing(0) == :finished
  for _ in 0..200 { lecture.tick() }
  expect lecture.now == 900 and lecture.news == [News { at: 500, event: :finished(0) }]
}

test "a room stands still, and its students are stranded, from a dropout until the return" {
  var lecture = lecture_of("MTLW", [(10, 1, :drops), (70, 1, :returns)])
  run_until(edit lecture, 65)
  expect lecture.status(0) == :broken and lecture.troubles[0].broken_since == 10
  expect lecture.standing(0) == :stranded and lecture.standing(1) == :offline
  run_until(edit lecture, 80)
  expect lecture.roster.rooms[0].progress == 400 and lecture.troubles[0].broken_since is none
  expect lecture.people.map(person => person.seconds_stranded) == [60, 0, 60, 60]
}

test "a raised hand slows a room to a fifth, and a silent part to two fifths" {
  var lecture = lecture_of("MTLW MTLW MTLWM", [
    (5, 0, :raises_hand), (5, 4, :falls_silent), (5, 8, :falls_silent), (55, 0, :lowers_hand),
  ])
  run_until(edit lecture, 50)
  expect lecture.troubles.map(trouble => trouble.seconds_lost) == [36, 27, 0]
  run_until(edit lecture, 55)
  expect lecture.roster.rooms.map(room => room.progress) == [300, 500, 1100]
  expect [0, 1, 2].map(room => lecture.status(room)) == [:working, :stuck, :working]
  expect lecture.troubles[0].seconds_lost == 0
}

test "a student who's offline can't raise a hand, and comes back with it down" {
  var lecture = lecture_of("MTLW", [
    (5, 0, :raises_hand), (10, 0, :drops), (15, 0, :falls_silent), (20, 0, :returns),
  ])
  run_until(edit lecture, 20)
  expect lecture.status(0) == :working
}

test "finished work counts after a dropout or a move, but not for someone who rejoins late" {
  var lecture = lecture_of("MTLWM TLW", [(5, 4, :drops), (510, 1, :drops), (520, 4, :returns)])
  run_until(edit lecture, 520)
  expect lecture.repair(:move(2, :room(1)))
  expect [1, 2, 4, 5].map(id => lecture.standing(id))
    == [:finished, :finished, :catching_up, :stranded]
}

test "someone who's back for a room's last tick finishes, and one who's back after it doesn't" {
  var lecture = lecture_of("MTLWM", [(60, 4, :drops), (495, 4, :returns)])
  run_until(edit lecture, 500)
  expect figures(lecture) == [0, 0, 0, 5, 0]

  lecture = lecture_of("MTLWM", [(60, 4, :drops), (500, 4, :returns), (600, 4, :drops)])
  run_until(edit lecture, 500)
  expect figures(lecture) == [0, 0, 1, 4, 0]
  run_until(edit lecture, 600)
  expect figures(lecture) == [0, 0, 0, 4, 1] and lecture.people[4].seconds_stranded == 0
}

test "someone who's catching up can be lent, and shares their new room's fate" {
  var lecture = lecture_of("MTLWM MTLW", [
    (5, 4, :drops), (400, 5, :drops), (400, 6, :drops), (500, 4, :returns),
  ])
  run_until(edit lecture, 500)
  expect lecture.repair(:move(4, :room(1))) and lecture.standing(4) == :stranded
  expect lecture.repair(:move(1, :room(1))) and lecture.standing(4) == :working
  run_until(edit lecture, 600)
  expect lecture.standing(4) == :finished
}

test "someone who drops out in the tick that their room finishes has still finished" {
  var lecture = lecture_of("MTLW", [(500, 1, :drops)])
  run_until(edit lecture, 500)
  expect lecture.news.map(news => news.event) == [:finished(0), :dropped(1, :room(0))]
  expect lecture.standing(1) == :finished
}

test "someone who has finished still comes back, to their room or else the lobby" {
  var lecture = lecture_of("MTLW MLW MTTT", [
    (505, 0, :drops), (505, 1, :drops), (510, 0, :returns), (510, 1, :returns),
  ])
  run_until(edit lecture, 500)
  expect lecture.repair(:move(1, :room(1)))
  lecture.tick()
  expect lecture.repair(:merge(1, 2))
  lecture.tick()
  expect lecture.roster.students[..2].map(student => student.place) == [:room(0), :lobby]
  expect lecture.standing(0) == :finished and lecture.standing(1) == :finished
}

test "the news says why a returning student is in the lobby" {
  var lecture =
    lecture_of("MTLW MTLWW", [(5, 0, :drops), (5, 4, :drops), (10, 0, :returns), (10, 4, :returns)])
  lecture.tick()
  expect lecture.repair(:merge(0, 1))
  lecture.tick()
  expect lecture.news[3..].map(news => news.event) == [:found_merged_full(0, 1), :found_full(4, 1)]
  expect lecture.standing(0) == :stranded
}

test "an absent student follows their group through two mergers" {
  var lecture = lecture_of("MT LW MTL", [
    (10, 0, :drops), (60, 0, :returns), (70, 0, :drops), (80, 0, :returns),
  ])
  run_until(edit lecture, 20)
  expect lecture.repair(:merge(0, 1)) and lecture.repair(:merge(1, 2))
  expect lecture.roster.students_at(:offline(2)) == [0]
  run_until(edit lecture, 60)
  expect lecture.members(2) == [0, 1, 2, 3, 4, 5, 6]

  // The second time, their group is where they left it.
  run_until(edit lecture, 80)
  expect lecture.news[3..].map(news => news.event)
    == [:followed_group(0, 2), :dropped(0, :room(2)), :rejoined(0, 2)]
}

test "the forecast leaves out a room that's broken, or too slow, or would outlast the lecture" {
  var lecture = lecture_of("MTLWM MTLW MTLW", [(440, 5, :drops), (440, 9, :raises_hand)])
  run_until(edit lecture, 440)
  expect [55, 60, 300].map(seconds => lecture.about_to_finish(seconds)) == [0, 5, 9]

  lecture = lecture_of("MTLW", [(5, 0, :drops), (410, 0, :returns)])
  run_until(edit lecture, 890)
  expect lecture.about_to_finish(60) == 0
}

test "the forecast doesn't count a volunteer who has already finished" {
  var lecture = lecture_of("MTLW MTLW", [(200, 5, :drops)])
  run_until(edit lecture, 500)
  expect lecture.repair(:move(1, :room(1)))
  expect lecture.about_to_finish(300) == 3
}

test "the news follows someone who drops out of the lobby and comes back to it" {
  var lecture = lecture_of("MTLWMTLW", [(5, 7, :drops), (10, 7, :returns)])
  run_until(edit lecture, 10)
  expect lecture.news.map(news => news.event) == [:dropped(7, :lobby), :back_in_lobby(7)]
}
