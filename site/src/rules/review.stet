// What a rehearsal came to, and what the same class would have done under other hands.
import ./lecture { Lecture }
import ./rehearsal { Rehearsal }
import ./roster { Place, Roster, StudentId }
import ./scene { Scene, Tally }
import ./script { Scenario, Script }
import ./setup { Setup }
import ./staff { Staff }

pub data StrandedGroup { key place: Place, students: List<StudentId> }

// The stranded students by where they were left, from the longest wait to the lobby.
pub fn stranded_groups(lecture: Lecture) -> List<StrandedGroup> {
  spec named = result.flat_map(group => group.students)

  // It names each stranded student once, and nobody else. So it's as long as the headline says,
  // which Scene.new claims to be this same count.
  claim every id in named { id < lecture.people.size }
  claim every id in 0..lecture.people.size {
    named.count_of(id) == Int(lecture.standing(id) == :stranded)
  }

  claim named.size == lecture.standing_count(:stranded)

  // Each is listed under the place where they were left.
  claim every group in result {
    not group.students.is_empty()
      and every id in group.students { lecture.roster.students[id].place == group.place }
  }

  claim result.all_distinct(group => group.place)

  places = lecture.broken_rooms().map(room => Place.room(room)) + [Place.lobby]
  var groups = List<StrandedGroup>()
  for at, place in places {
    invariant every group in groups { places[..at].has(group.place) }
    invariant every id in 0..lecture.people.size {
      groups.flat_map(group => group.students).count_of(id) == Int(
        lecture.standing(id) == :stranded and places[..at].has(lecture.roster.students[id].place)
      )
    }

    students = stranded_at(lecture, place)
    if not students.is_empty() { groups.push(StrandedGroup { place, students }) }
  }

  proof as_many_as_the_headline(lecture, groups.flat_map(group => group.students))
  groups
}

proof fn as_many_as_the_headline(lecture: Lecture, named: [Int]) {
  require every id in named { 0 <= id < lecture.people.size }
  require every id in 0..lecture.people.size {
    named.count_of(id) == Int(lecture.standing(id) == :stranded)
  }

  claim named.size == lecture.standing_count(:stranded)

  spec ids = range_list(0, lecture.people.size)
  spec stranded = ids.filter(id => lecture.standing(id) == :stranded)
  prove every id in ids {
    stranded.count_of(id) == Int(lecture.standing(id) == :stranded)
  } by {
    once_in_range(lecture.people.size, id)
  }

  prove is_permutation(named, stranded)
}

proof fn once_in_range(size: Int, id: Int) {
  claim range_list(0, size).count_of(id) == Int(0 <= id < size)
}

fn stranded_at(lecture: Lecture, place: Place) -> List<StudentId> {
  claim every id in result {
    id < lecture.people.size and lecture.roster.students[id].place == place
  }

  claim every id, student in lecture.roster.students {
    result.count_of(id) == Int(student.place == place and lecture.standing(id) == :stranded)
  }

  var found = List<StudentId>()
  for id, student in lecture.roster.students {
    invariant every other: StudentId {
      found.count_of(other) == Int(
        other < id
          and lecture.roster.students[other].place == place
          and lecture.standing(other) == :stranded
      )
    }

    if student.place == place and lecture.standing(id) == :stranded { found.push(id) }
  }

  found
}

pub data Effort { moves: Int, mergers: Int, break_ups: Int, visits: Int, seconds_stranded: Int }

pub fn effort(lecture: Lecture, staff: Staff) -> Effort {
  Effort {
    moves: lecture.news.count(news => news.event is :repaired(:move(_, _), _)),
    mergers: lecture.news.count(news => news.event is :repaired(:merge(_, _), _)),
    break_ups: lecture.news.count(news => news.event is :broken_up(_)),
    visits: staff.visit_count,
    seconds_stranded: lecture.people.sum(person => person.seconds_stranded),
  }
}

// How the class would have stood at this time if nobody had stepped in.
pub fn left_alone(script: Script, until: Int) -> Tally {
  var lecture = Lecture(script)
  while lecture.now < until and not lecture.is_over() { lecture.tick() }
  Scene(lecture, Staff(0)).tally
}

// The same, if every proposal had been approved and every assistant sent without delay.
pub fn on_autopilot(script: Script, until: Int) -> Tally {
  claim Roster.after_break_up never called

  var rehearsal = Rehearsal(script)
  while rehearsal.lecture.now < until and not rehearsal.is_over() {
    rehearsal.tick()
    rehearsal.approve_all()
    rehearsal.send_assistants()
  }

  rehearsal.scene().tally
}

// How one try at a class was set up, and how it ended.
pub data Attempt { scenario: Scenario, setup: Setup, ending: Tally }

// Whether a try on this day, with this set-up, would meet the same mishaps at the same times.
pub fn Attempt.is_comparable(self, scenario: Scenario, setup: Setup) -> Bool {
  @scenario == scenario
    and @setup.students == setup.students
    and @setup.lecture_minutes == setup.lecture_minutes
}
