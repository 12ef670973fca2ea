import ../drawn { Situation, situations }
import ../helpers { dealt_script, figures, lecture_of, run_until, walk_through_at }
import ../rehearsal { Rehearsal }
import ../setup { Settings, standard }
import ../../words

test "a full room that lacks a part first sends a spare away" {
  var lecture = lecture_of("MMMMTTL MTLWW", [])
  expect propose(lecture)
    == [Proposal { repair: :move(0, :room(1)), purpose: :makes_space, room: 0, keeps: [10] }]
  expect lecture.repair(:move(0, :room(1)))
  expect repairs_for(lecture) == [:move(10, :room(0))]
}

test "a full room doesn't send away a silent spare if another would do" {
  var lecture = lecture_of("MMMMTTL MTLWW", [(5, 0, :falls_silent)])
  lecture.tick()
  expect repairs_for(lecture) == [:move(1, :room(1))]
}

test "the lobby's holder of the part that space is made for waits there, and then moves in for free" {
  var rehearsal = walk_through_at(10)

  // Elif R., Omar T. and Yusuf W. fill Room 4, and its Timeline, Quinn P., returns to the lobby.
  for id in [4, 14, 24] { expect rehearsal.repair(:move(id, :room(3))) }
  run_until(edit rehearsal, 150)
  expect plan_of(rehearsal.proposals) == [:move(4, :room(0)), :merge(21, 20)]
  expect kept_by(rehearsal.proposals) == [16] and rehearsal.unseated_students().is_empty()

  rehearsal.approve_all()
  expect figures(rehearsal.lecture) == [7, 187, 0, 0, 6]
  expect plan_of(rehearsal.proposals) == [:move(16, :room(3))]
  expect words.cost(rehearsal.lecture.roster, :move(16, :room(3))) == "No progress lost"
  rehearsal.approve_all()
  expect figures(rehearsal.lecture) == [0, 194, 0, 0, 6]

  // That's 29.8%.
  expect rehearsal.scene().rooms[2].progress == 2980
}

// Room 1 loses its Lab and is filled by Jonas S., and then Room 4 loses its Lab. The only spare is
// one of Room 3's two, who are students 12 and 14.
fn with_one_lab_for_two_rooms() -> Rehearsal {
  var rehearsal = Rehearsal(dealt_script(Settings { ..standard, students: 20, seats: 5 }, [
    (60, 2, :drops), (90, 17, :drops),
  ]))
  run_until(edit rehearsal, 60)
  expect rehearsal.repair(:move(9, :room(0)))
  run_until(edit rehearsal, 90)
  rehearsal
}

test "the spare that space is made for isn't given to a room that broke later" {
  var rehearsal = with_one_lab_for_two_rooms()
  expect plan_of(rehearsal.proposals) == [:move(0, :room(1))]
    and rehearsal.unmendable_rooms() == [3]
  expect kept_by(rehearsal.proposals) == [12]
  rehearsal.approve_all()
  expect plan_of(rehearsal.proposals) == [:move(12, :room(0))]
  rehearsal.approve_all()
  expect [0, 3].map(room => rehearsal.lecture.status(room)) == [:working, :broken]
  expect figures(rehearsal.lecture) == [4, 14, 0, 0, 2]

  // That's 10.8%.
  expect rehearsal.scene().rooms[0].progress == 1080
}

test "the spare is offered to the later room once every way to make space has been declined" {
  var rehearsal = with_one_lab_for_two_rooms()
  for _ in 0..4 {
    expect rehearsal.proposals.map(it => (it.purpose, it.room)) == [(:makes_space, 0)]
    rehearsal.decline(copy rehearsal.proposals[0].repair)
  }

  expect plan_of(rehearsal.proposals) == [:move(12, :room(3))]
}

test "the instructor can still move a student who's kept, and the card then goes" {
  var rehearsal = with_one_lab_for_two_rooms()
  expect rehearsal.repair(:move(12, :room(3))) and rehearsal.proposals.is_empty()
}

test "a holder is kept for each missing part, and no space is made if one has nobody to keep" {
  lecture = lecture_of("MMMMMTT MTLWL MTLWW", [])
  expect kept_by(propose(lecture)) == [9, 15]
  expect kept_by(propose(lecture, declined: [:move(15, :room(0))])) == [9, 16]
  expect propose(lecture, declined: [:move(15, :room(0)), :move(16, :room(0))]).is_empty()
}

test "two full rooms don't make space for the same spare, or for a room's last two holders" {
  expect kept_by(propose(lecture_of("MMMMTTL MMMMTTL MTLWW", []))) == [17]
  expect kept_by(propose(lecture_of("MMMMTTL MMMMTTL MTLWWW MTLW", []))) == [17, 18]
}

test "a merger may join a kept student's room, but not close it" {
  expect plan_of(propose(lecture_of("MMMMTTL WW MTL MTLWTT", []))) == [:move(0, :room(3))]
  expect plan_of(propose(lecture_of("MMMMTTL WWW MTL MTLWTT", [])))
    == [:move(0, :room(3)), :merge(2, 1)]
}

test "the student whom a card names stays on it, and is then proposed, though another is a bit cheaper" {
  var lecture = lecture_of("MMMMTTL MTLWW MTLWW", [(5, 12, :raises_hand)])
  shown = propose(lecture)
  run_until(edit lecture, 50)
  expect kept_by(propose(lecture)) == [15] and kept_by(propose(lecture, shown: shown)) == [10]
  expect lecture.repair(shown[0].repair)
  expect plan_of(propose(lecture, shown: shown)) == [:move(10, :room(0))]
}

// How many holders of this part could all be moved, one after another.
fn spare_count(roster: Roster, part: Part) -> Int {
  holders = roster.students.filter(it => it.part == part and it.is_connected())
  needed = holders.filter_map(it => it.room()).filter(room => roster.has_work_left(room))
  holders.size - Set.of(needed).size
}

fn expect_no_space_wasted(it: Situation) {
  (before, advice) = (it.lecture.roster, it.advice())
  var after = before
  for proposal in advice { expect after.repair(proposal.repair) }
  for part in before.terms.all_parts() {
    rooms = advice
      .filter(card => card.purpose == :makes_space and before.missing_parts(card.room).has(part))
      .map(card => card.room)
    expect spare_count(after, part) >= rooms.size

    // While someone who could have come for free is seated elsewhere, another waits for each room.
    for id in before.students_at(:lobby).filter(id => before.students[id].part == part) {
      if after.students[id].room() is some(room) and not before.missing_parts(room).has(part) {
        expect after.students.count(other => other == before.students[id])
          >= rooms.count(other => not it.declined.has(:move(id, :room(other))))
      }
    }
  }
}

test "once every card is approved, each room that made space has its own spare for each gap" (
  seed: Int,
) {
  for it in situations(seed) { expect_no_space_wasted(it) }
}
