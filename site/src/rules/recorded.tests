// Each day, played with the standard set-up and all the advice taken, ends as it was recorded here.
// A change to the cues, the paces, the planner's prices or the assistants shows in these figures.
import ./helpers { figures, take_all_advice_until }
import ./rehearsal { Rehearsal }
import ./review
import ./script { Scenario }

// The five figures at 10:00, the effort, and the rooms' progress, each weighted by its number.
fn with_all_advice(scenario: Scenario, seed: Int) -> List<Int> {
  var rehearsal = Rehearsal(script.write(scenario, seed))
  take_all_advice_until(edit rehearsal, 600)
  lecture = rehearsal.lecture
  effort = review.effort(lecture, rehearsal.staff)
  progress = lecture.rooms().sum(room => (room + 1) * lecture.roster.rooms[room].progress)
  figures(lecture)
    + [effort.moves, effort.mergers, effort.visits, effort.seconds_stranded, progress]
}

test with_all_advice {
  :walk_through, 7 => [0, 0, 0, 195, 5, 2, 2, 5, 0, 7865600]
  :ordinary, 7     => [0, 29, 2, 143, 26, 27, 4, 32, 0, 7489048]
  :flaky, 7        => [0, 38, 4, 111, 47, 57, 10, 39, 0, 7143099]
  :blackout, 7     => [0, 35, 5, 136, 24, 38, 13, 35, 20, 6169144]
}
