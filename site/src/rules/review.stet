// What a rehearsal came to, and what the same class would have done under other hands.
import ./lecture { Lecture }
import ./rehearsal { Rehearsal }
import ./roster { Place, StudentId }
import ./scene { Scene, Tally }
import ./script { Script }
import ./staff { Staff }

pub data StrandedGroup { key place: Place, students: List<StudentId> }

// The stranded students by where they were left, from the longest wait to the lobby.
pub fn stranded_groups(lecture: Lecture) -> List<StrandedGroup> {
  places = lecture.broken_rooms().map(room => Place.room(room)) + [Place.lobby]
  places.filter_map(place => {
    students = lecture.roster.students_at(place).filter(id => lecture.standing(id) == :stranded)
    if students.is_empty() { none } else { StrandedGroup { place, students } }
  })
}

pub data Effort { moves: Int, mergers: Int, visits: Int, seconds_stranded: Int }

pub fn effort(lecture: Lecture) -> Effort {
  Effort {
    moves: lecture.news.count(news => news.event is :repaired(:move(_, _), _)),
    mergers: lecture.news.count(news => news.event is :repaired(:merge(_, _), _)),
    visits: lecture.news.count(news => news.event is :helped(_)),
    seconds_stranded: lecture.people.sum(person => person.seconds_stranded),
  }
}

// How the class would have stood at this time if nobody had stepped in.
pub fn left_alone(script: Script, until: Int) -> Tally {
  var lecture = Lecture(script)
  while lecture.now < until and not lecture.is_over() { lecture.tick() }
  Scene(lecture, Staff()).tally
}

// The same, if every proposal had been approved and every assistant sent without delay.
pub fn on_autopilot(script: Script, until: Int) -> Tally {
  var rehearsal = Rehearsal(script)
  while rehearsal.lecture.now < until and not rehearsal.is_over() {
    rehearsal.tick()
    rehearsal.approve_all()
    rehearsal.send_assistants()
  }

  rehearsal.scene().tally
}
