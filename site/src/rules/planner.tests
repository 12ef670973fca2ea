import random
import ./drawn { situations }
import ./helpers { Mishap, lecture_of, run_until }
import ./lecture { Status }

fn repairs_for(lecture: Lecture) -> List<Repair> { propose(lecture).map(it => it.repair) }

test "a healthy class needs nothing, and nor does a room that has emptied" {
  var lecture = lecture_of("MTLWM M", [(5, 5, :drops)])
  lecture.tick()
  expect repairs_for(lecture).is_empty()
}

test "a spare comes from the room with the least to lose" {
  var lecture = lecture_of("MTLWL MTLWT MTLWT", [
    (5, 10, :raises_hand), (100, 10, :lowers_hand), (100, 1, :drops),
  ])
  run_until(edit lecture, 100)
  expect repairs_for(lecture) == [:move(11, :room(0))]
}

test "the lobby and finished rooms are tried before a room that's working" {
  var lecture = lecture_of("MTLWT MTLWMMMT MTLWM", [(100, 14, :drops)])
  run_until(edit lecture, 100)
  expect repairs_for(lecture) == [:move(12, :room(2))]

  lecture = lecture_of("MTLWT MTLW MLWM", [(5, 0, :raises_hand)])
  run_until(edit lecture, 500)
  expect repairs_for(lecture) == [:move(6, :room(2))]
}

test "someone waiting in the lobby goes before a volunteer, even one who was already proposed" {
  var lecture = lecture_of("MTLW MLW MTLWMMMT", [(5, 14, :drops), (505, 14, :returns)])
  run_until(edit lecture, 500)
  shown = propose(lecture)
  expect shown.map(it => it.repair) == [:move(1, :room(1))]
  lecture.tick()
  expect propose(lecture, shown: shown).map(it => it.repair) == [:move(14, :room(1))]
}

test "one spare isn't promised to two rooms, and goes to the one that has waited longer" {
  var lecture = lecture_of("MTLWM MTLWM MTLWT", [(5, 6, :drops), (10, 1, :drops)])
  run_until(edit lecture, 10)
  expect repairs_for(lecture) == [:move(11, :room(1))]
}

test "a room that lacks two parts is offered both or neither" {
  expect repairs_for(lecture_of("MWMW MTLWT MTLWL", []))
    == [:move(5, :room(0)), :move(11, :room(0))]
  expect repairs_for(lecture_of("MWMW MTLWT MTLWM", [])).is_empty()
}

test "two broken rooms that are too large to merge mend each other by trading spares" {
  expect repairs_for(lecture_of("MMTL TLWW", [])) == [:move(6, :room(0)), :move(0, :room(1))]
}

test "two broken rooms that complete each other merge, the smaller into the larger" {
  expect repairs_for(lecture_of("LW MTM MTLWL MTLWW MTLWM MTLWT", [])) == [:merge(0, 1)]
}

test "a room merges with the partner whose progress is closest" {
  var lecture = lecture_of("MTLW MTLW MTLW", [(5, 4, :raises_hand), (100, 0, :drops)])
  run_until(edit lecture, 100)
  expect repairs_for(lecture) == [:merge(0, 2)]
}

test "a silent student isn't sent, or left to hold a part alone, if another would do" {
  var lecture = lecture_of("MLWMM MTLWT MTLWT", [(5, each(6, 9), :falls_silent)])
  lecture.tick()
  expect repairs_for(lecture) == [:move(11, :room(0))]
}

test "a full room that lacks a part first sends a spare away" {
  var lecture = lecture_of("MMMMTTL MTLWW", [])
  expect propose(lecture)
    == [Proposal { repair: :move(0, :room(1)), purpose: :makes_space, room: 0, keeps: [10] }]
  expect lecture.repair(:move(0, :room(1)))
  expect repairs_for(lecture) == [:move(10, :room(0))]
}

test "a full room doesn't send away a silent spare if another would do" {
  var lecture = lecture_of("MMMMTTL MTLWW", [(5, 0, :falls_silent)])
  lecture.tick()
  expect repairs_for(lecture) == [:move(1, :room(1))]
}

test "someone in the lobby is seated where their part has no stand-in" {
  expect repairs_for(lecture_of("MTLWMMMT MTLWT MTLWLL", [])) == [:move(7, :room(2))]
}

test "the lobby is offered an unfinished room first, and then the emptiest that has finished" {
  var lecture = lecture_of("MTLWMMMT MTLWM MTLW MTLW MTLWTT", [(5, 21, :raises_hand)])
  run_until(edit lecture, 500)
  var declined = List<Repair>()
  while propose(lecture, declined: declined) is [card] { declined.push(card.repair) }
  expect declined
    == [:move(7, :room(4)), :move(7, :room(2)), :move(7, :room(3)), :move(7, :room(1))]

  // A finished room's card outlasts an emptier one, but gives way to an unfinished one.
  shown = propose(lecture, declined: declined[..3])
  expect propose(lecture, shown: shown, declined: declined[..1]) == shown
  expect plan_of(propose(lecture, shown: shown)) == [:move(7, :room(4))]
}

test "a finished room is offered to no more of the lobby than it can seat" {
  var lecture = lecture_of("MTLWMMMTTT MTLWMM MTLWM", [])
  run_until(edit lecture, 500)
  expect repairs_for(lecture) == [:move(7, :room(2)), :move(8, :room(2)), :move(9, :room(1))]
}

// Students 1 and 14 hold Timelines and wait in the lobby, and just 1 has finished. Both rooms are
// full until someone drops out of the second, which is still at work.
fn with_one_free_seat(leaver: StudentId) -> Lecture {
  var lecture = lecture_of("MTLWMMM MTLWMMMTL", [
    (5, 7, :raises_hand),
    (100, 7, :lowers_hand),
    (505, 1, :drops),
    (510, 1, :returns),
    (515, leaver, :drops),
  ])
  run_until(edit lecture, 505)
  expect lecture.repair(:move(15, :room(0)))
  run_until(edit lecture, 515)
  expect lecture.roster.students_at(:lobby) == [1, 14]
  expect lecture.standing(1) == :finished and lecture.standing(14) == :stranded
  lecture
}

test "the last seat is offered to whoever hasn't finished, whether or not it fills a gap" {
  (leaver, status) = each((13, Status.working), (8, Status.broken))
  lecture = with_one_free_seat(leaver)
  expect lecture.status(1) == status and repairs_for(lecture) == [:move(14, :room(1))]

  // The other is offered it only while that stands declined, even once their card is showing.
  shown = propose(lecture, declined: [:move(14, :room(1))])
  expect plan_of(shown) == [:move(1, :room(1))]
  expect plan_of(propose(lecture, shown: shown)) == [:move(14, :room(1))]
}

test "mending a room comes before seating someone who hasn't finished" {
  expect repairs_for(with_one_free_seat(10)) == [:move(3, :room(1))]
}

test "a declined repair gives way to the next best, and one that's showing wins a tie" {
  lecture = lecture_of("MLWMM MTLWT MTLWT", [])
  others = propose(lecture, declined: [:move(6, :room(0)), :move(9, :room(0))])
  expect others.map(it => it.repair) == [:move(11, :room(0))]
  expect propose(lecture, shown: others) == others
}

test "a seat that one proposal would free isn't promised by another" {
  // Students 7 and 8 are in the lobby. Room 1 has one free seat, and lends a Witness to room 2.
  expect repairs_for(lecture_of("MTLWMMMTT MTLWWL MTLMMM", []))
    == [:move(12, :room(2)), :move(7, :room(1))]
}

test "a holder whom one proposal would bring isn't counted on by another" {
  // Room 1 would get a third Timeline from room 0, but can spare only one until they've come.
  lecture = lecture_of("TTLLWWW MTLWTM MLWMMM MLWMMM", [])
  expect repairs_for(lecture) == [:move(0, :room(1)), :move(8, :room(2))]
}

// Draws a small class, in which some rooms are ahead of others.
type Letter = m | t | l | w
data Seat { part: Letter, drops_at: u8? }

fn lecture_from(groups: [List<Seat>]) -> Lecture {
  rooms = groups.map(
    group => "MTL"[..group.size % 4] + group.map(it => it.part.name.upper_ascii()).join("") + "W"
  )
  var cues = List<Mishap>()
  class_size = rooms.sum(room => room.size)
  for id, seat in groups.flat_map(group => group) {
    if seat.drops_at is some(at) { cues.push((Int(at % 20), id * 3 % class_size, :drops)) }
  }

  var lecture = lecture_of(rooms.join(" "), cues.sorted_by(cue => cue.0))
  run_until(edit lecture, 20)
  lecture
}

// Approves these in the order given. None may be refused, and each room that they're for has to be
// mended, unless it only made space.
fn expect_all_to_work(take lecture: Lecture, proposals: [Proposal]) {
  for proposal in proposals { expect lecture.repair(proposal.repair) }
  for proposal in proposals {
    expect proposal.purpose == :makes_space or lecture.status(proposal.room) != :broken
  }
}

test "proposals can all be approved in any order, and mend the rooms that they're for" (
  groups: List<List<Seat>>,
  seed: Int,
) {
  lecture = lecture_from(groups)
  var proposals = search(lecture, [], [])
  expect proposals == propose(lecture)
  random.new(seed).shuffle(edit proposals)
  expect_all_to_work(lecture, proposals)
}

test "all through a lecture, proposals can be approved in any order, and none was declined" (
  seed: Int,
) {
  var rng = random.new(seed)
  for it in situations(seed) {
    var proposals = search(it.lecture, it.shown, it.declined)
    expect proposals == it.advice()
    expect not proposals.any(proposal => it.declined.has(proposal.repair))
    for _ in 0..proposals.size {
      rng.shuffle(edit proposals)
      expect_all_to_work(it.lecture, proposals)
    }
  }
}
