import ../helpers { lecture_of, run_until }
import ../lecture { Status }

test "someone in the lobby is seated where their part has no stand-in" {
  expect repairs_for(lecture_of("MTLWMMMT MTLWT MTLWLL", [])) == [:move(7, :room(2))]
}

test "the lobby is offered an unfinished room first, and then the emptiest that has finished" {
  var lecture = lecture_of("MTLWMMMT MTLWM MTLW MTLW MTLWTT", [(5, 21, :raises_hand)])
  run_until(edit lecture, 500)
  var declined = List<Repair>()
  while propose(lecture, declined: declined) is [card] { declined.push(card.repair) }
  expect declined
    == [:move(7, :room(4)), :move(7, :room(2)), :move(7, :room(3)), :move(7, :room(1))]

  // A finished room's card outlasts an emptier one, but gives way to an unfinished one.
  shown = propose(lecture, declined: declined[..3])
  expect propose(lecture, shown: shown, declined: declined[..1]) == shown
  expect plan_of(propose(lecture, shown: shown)) == [:move(7, :room(4))]
}

test "a finished room is offered to no more of the lobby than it can seat" {
  var lecture = lecture_of("MTLWMMMTTT MTLWMM MTLWM", [])
  run_until(edit lecture, 500)
  expect repairs_for(lecture) == [:move(7, :room(2)), :move(8, :room(2)), :move(9, :room(1))]
}

// Students 1 and 14 hold Timelines and wait in the lobby, and just 1 has finished. Both rooms are
// full until someone drops out of the second, which is still at work.
fn with_one_free_seat(leaver: StudentId) -> Lecture {
  var lecture = lecture_of("MTLWMMM MTLWMMMTL", [
    (5, 7, :raises_hand),
    (100, 7, :lowers_hand),
    (505, 1, :drops),
    (510, 1, :returns),
    (515, leaver, :drops),
  ])
  run_until(edit lecture, 505)
  expect lecture.repair(:move(15, :room(0)))
  run_until(edit lecture, 515)
  expect lecture.roster.students_at(:lobby) == [1, 14]
  expect lecture.standing(1) == :finished and lecture.standing(14) == :stranded
  lecture
}

test "the last seat is offered to whoever hasn't finished, whether or not it fills a gap" {
  (leaver, status) = each((13, Status.working), (8, Status.broken))
  lecture = with_one_free_seat(leaver)
  expect lecture.status(1) == status and repairs_for(lecture) == [:move(14, :room(1))]

  // The other is offered it only while that stands declined, even once their card is showing.
  shown = propose(lecture, declined: [:move(14, :room(1))])
  expect plan_of(shown) == [:move(1, :room(1))]
  expect plan_of(propose(lecture, shown: shown)) == [:move(14, :room(1))]
}

test "mending a room comes before seating someone who hasn't finished" {
  expect repairs_for(with_one_free_seat(10)) == [:move(3, :room(1))]
}
