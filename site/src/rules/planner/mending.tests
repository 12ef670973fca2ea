import ../helpers { lecture_of, run_until }

test "a spare comes from the room with the least to lose" {
  var lecture = lecture_of("MTLWL MTLWT MTLWT", [
    (5, 10, :raises_hand), (100, 10, :lowers_hand), (100, 1, :drops),
  ])
  run_until(edit lecture, 100)
  expect repairs_for(lecture) == [:move(11, :room(0))]
}

test "the lobby and finished rooms are tried before a room that's working" {
  var lecture = lecture_of("MTLWT MTLWMMMT MTLWM", [(100, 14, :drops)])
  run_until(edit lecture, 100)
  expect repairs_for(lecture) == [:move(12, :room(2))]

  lecture = lecture_of("MTLWT MTLW MLWM", [(5, 0, :raises_hand)])
  run_until(edit lecture, 500)
  expect repairs_for(lecture) == [:move(6, :room(2))]
}

test "someone waiting in the lobby goes before a volunteer, even one who was already proposed" {
  var lecture = lecture_of("MTLW MLW MTLWMMMT", [(5, 14, :drops), (505, 14, :returns)])
  run_until(edit lecture, 500)
  shown = propose(lecture)
  expect shown.map(it => it.repair) == [:move(1, :room(1))]
  lecture.tick()
  expect propose(lecture, shown: shown).map(it => it.repair) == [:move(14, :room(1))]
}

test "one spare isn't promised to two rooms, and goes to the one that has waited longer" {
  var lecture = lecture_of("MTLWM MTLWM MTLWT", [(5, 6, :drops), (10, 1, :drops)])
  run_until(edit lecture, 10)
  expect repairs_for(lecture) == [:move(11, :room(1))]
}

test "a room that lacks two parts is offered both or neither" {
  expect repairs_for(lecture_of("MWMW MTLWT MTLWL", []))
    == [:move(5, :room(0)), :move(11, :room(0))]
  expect repairs_for(lecture_of("MWMW MTLWT MTLWM", [])).is_empty()
}

test "two broken rooms that are too large to merge mend each other by trading spares" {
  expect repairs_for(lecture_of("MMTL TLWW", [])) == [:move(6, :room(0)), :move(0, :room(1))]
}

test "two broken rooms that complete each other merge, the smaller into the larger" {
  expect repairs_for(lecture_of("LW MTM MTLWL MTLWW MTLWM MTLWT", [])) == [:merge(0, 1)]
}

test "a room merges with the partner whose progress is closest" {
  var lecture = lecture_of("MTLW MTLW MTLW", [(5, 4, :raises_hand), (100, 0, :drops)])
  run_until(edit lecture, 100)
  expect repairs_for(lecture) == [:merge(0, 2)]
}

test "a silent student isn't sent, or left to hold a part alone, if another would do" {
  var lecture = lecture_of("MLWMM MTLWT MTLWT", [(5, each(6, 9), :falls_silent)])
  lecture.tick()
  expect repairs_for(lecture) == [:move(11, :room(0))]
}
