// The list as a whole. Each step's own tests are beside it, in planner/.
import random
import ./drawn { situations }
import ./helpers { Mishap, lecture_of, run_until }

fn repairs_for(lecture: Lecture) -> List<Repair> { propose(lecture).map(it => it.repair) }

test "a healthy class needs nothing, and nor does a room that has emptied" {
  var lecture = lecture_of("MTLWM M", [(5, 5, :drops)])
  lecture.tick()
  expect repairs_for(lecture).is_empty()
}

test "a declined repair gives way to the next best, and one that's showing wins a tie" {
  lecture = lecture_of("MLWMM MTLWT MTLWT", [])
  others = propose(lecture, declined: [:move(6, :room(0)), :move(9, :room(0))])
  expect others.map(it => it.repair) == [:move(11, :room(0))]
  expect propose(lecture, shown: others) == others
}

test "a seat that one proposal would free isn't promised by another" {
  // Students 7 and 8 are in the lobby. Room 1 has one free seat, and lends a Witness to room 2.
  expect repairs_for(lecture_of("MTLWMMMTT MTLWWL MTLMMM", []))
    == [:move(12, :room(2)), :move(7, :room(1))]
}

test "a holder whom one proposal would bring isn't counted on by another" {
  // Room 1 would get a third Timeline from room 0, but can spare only one until they've come.
  lecture = lecture_of("TTLLWWW MTLWTM MLWMMM MLWMMM", [])
  expect repairs_for(lecture) == [:move(0, :room(1)), :move(8, :room(2))]
}

// Draws a small class, in which some rooms are ahead of others.
type Letter = m | t | l | w
data Seat { part: Letter, drops_at: u8? }

fn lecture_from(groups: [List<Seat>]) -> Lecture {
  rooms = groups.map(
    group => "MTL"[..group.size % 4] + group.map(it => it.part.name.upper_ascii()).join("") + "W"
  )
  var cues = List<Mishap>()
  class_size = rooms.sum(room => room.size)
  for id, seat in groups.flat_map(group => group) {
    if seat.drops_at is some(at) { cues.push((Int(at % 20), id * 3 % class_size, :drops)) }
  }

  var lecture = lecture_of(rooms.join(" "), cues.sorted_by(cue => cue.0))
  run_until(edit lecture, 20)
  lecture
}

// Approves these in the order given. None may be refused, and each room that they're for has to be
// mended, unless it only made space.
fn expect_all_to_work(take lecture: Lecture, proposals: [Proposal]) {
  for proposal in proposals { expect lecture.repair(proposal.repair) }
  for proposal in proposals {
    expect proposal.purpose == :makes_space or lecture.status(proposal.room) != :broken
  }
}

test "proposals can all be approved in any order, and mend the rooms that they're for" (
  groups: List<List<Seat>>,
  seed: Int,
) {
  lecture = lecture_from(groups)
  var proposals = search(lecture, [], [])
  expect proposals == propose(lecture)
  random.new(seed).shuffle(edit proposals)
  expect_all_to_work(lecture, proposals)
}

test "all through a lecture, proposals can be approved in any order, and none was declined" (
  seed: Int,
) {
  var rng = random.new(seed)
  for it in situations(seed) {
    var proposals = search(it.lecture, it.shown, it.declined)
    expect proposals == it.advice()
    expect not proposals.any(proposal => it.declined.has(proposal.repair))
    for _ in 0..proposals.size {
      rng.shuffle(edit proposals)
      expect_all_to_work(it.lecture, proposals)
    }
  }
}
