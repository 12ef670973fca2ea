// The rules go by the set-up's own seats, assistants and times. Its limits are in form.tests.
import ./helpers { Mishap, dealt_script, figures, market, run_until }
import ./lecture { Lecture, Standing }
import ./planner { plan_of }
import ./rehearsal { Rehearsal }
import ./review
import ../words

// Its rooms are BSRB and BSRS.
const pair = Settings {
  ..market,
  students: 8,
  seats: 4,
  lecture_minutes: 10,
  exercise_seconds: 300,
}

const seller_drops_out: List<Mishap> = [(60, 1, :drops), (120, 1, :returns)]
const hand_goes_up: List<Mishap> = [(60, 0, :raises_hand)]

test "a typical room finishes in exactly the exercise's time, whatever that is" {
  for seconds in 120..=1800 by 10 {
    setup = Settings { ..standard, students: 5, lecture_minutes: 30, exercise_seconds: seconds }
    var lecture = Lecture(dealt_script(setup, []))
    run_until(edit lecture, seconds - 5)
    expect lecture.status(0) == :working
    lecture.tick()
    expect lecture.status(0) == :finished
  }
}

test "with four seats, a returner finds their room full and goes to the one that lent a spare" {
  var rehearsal = Rehearsal(dealt_script(pair, seller_drops_out))
  run_until(edit rehearsal, 60)
  expect figures(rehearsal.lecture) == [3, 4, 0, 0, 1]
  expect plan_of(rehearsal.proposals) == [:move(5, :room(0))]
  expect words.cost(rehearsal.lecture.roster, :move(5, :room(0))) == "Room 2 loses 2.0%"
  rehearsal.approve_all()
  run_until(edit rehearsal, 120)
  expect rehearsal.lecture.news.last()?.event == :found_full(1, 0)
  expect figures(rehearsal.lecture) == [1, 7, 0, 0, 0]
  expect plan_of(rehearsal.proposals) == [:move(1, :room(1))]
  rehearsal.approve_all()
  for (time, finished) in [(295, 0), (300, 4), (305, 4), (310, 8)] {
    run_until(edit rehearsal, time)
    expect figures(rehearsal.lecture) == [0, 8 - finished, 0, finished, 0]
  }
}

test "with five seats, the returner rejoins their room" {
  var rehearsal = Rehearsal(dealt_script(Settings { ..pair, seats: 5 }, seller_drops_out))
  run_until(edit rehearsal, 60)
  rehearsal.approve_all()
  run_until(edit rehearsal, 120)
  expect rehearsal.lecture.members(0) == [0, 1, 2, 3, 5]
}

test "with no assistants, a stuck room is listed but stays stuck, whoever is in charge" {
  script = dealt_script(Settings { ..pair, assistants: 0 }, hand_goes_up)
  var rehearsal = Rehearsal(script)
  run_until(edit rehearsal, 60)
  rehearsal.send_assistants()
  expect not rehearsal.send_assistant(0) and rehearsal.staff.waiting_rooms(rehearsal.lecture) == [0]
  run_until(edit rehearsal, 595)
  expect words.percent(script.terms, rehearsal.scene().rooms[0].progress) == "55%"
  rehearsal.tick()
  expect rehearsal.is_over()
  for bar in [
    rehearsal.scene().tally,
    review.left_alone(script, 600),
    review.on_autopilot(script, 600),
  ] {
    expect Standing.all.map(standing => bar.of(standing)) == [0, 4, 0, 4, 0]
  }
}

test "with one assistant, the stuck room finishes at 5:35" {
  var rehearsal = Rehearsal(dealt_script(Settings { ..pair, assistants: 1 }, hand_goes_up))
  run_until(edit rehearsal, 60)
  expect rehearsal.send_assistant(0)
  run_until(edit rehearsal, 330)
  expect rehearsal.lecture.status(0) == :working
  rehearsal.tick()
  expect rehearsal.lecture.status(0) == :finished
}
