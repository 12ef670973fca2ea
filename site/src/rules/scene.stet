// A picture of the lecture at one moment, as plain data. The floor and the figures are drawn from
// one, and the debrief replays the ones that were kept.
import ./lecture { Lecture, Standing, Status }
import ./parts { Part }
import ./roster { Closure, Place, RoomId, Student, StudentId }
import ./staff { Staff }
import ./terms { Terms, Work }

pub data StudentScene {
  key id: StudentId,
  part: Part,
  place: Place,
  standing: Standing,
  is_silent: Bool,
  has_hand_up: Bool,
}

pub data RoomScene {
  key id: RoomId,
  status: Status,
  closed_by: Closure?,
  progress: Work,
  members: List<StudentId>,
  missing: List<Part>,
  silent: List<Part>,
  assistant: Size?,
}

// How many students had each standing at one time.
pub type Tally { pub readonly at: Int, counts: List<Int> }
  claim @counts.size == Standing.all.size

pub type Scene {
  pub readonly terms: Terms,
  pub readonly now: Int,
  pub readonly students: List<StudentScene>,
  pub readonly rooms: List<RoomScene>,
  pub readonly tally: Tally,
}
  claim every id, student in @students { student.id == id }
  claim every id, room in @rooms { room.id == id }
  // Each room lists just the students whose place it is, and the trays list the rest.
  claim every student in @students {
    if student.place is :room(room) { room < @rooms.size }
  }
  claim every room in @rooms { lists_just(room.members, @students, :room(room.id)) }
  // Each student counts toward just one figure, which is the one for their standing.
  claim every standing: Standing {
    @tally.of(standing) == @students.count(it => it.standing == standing)
  }
  claim @tally.of(:stranded)
      + @tally.of(:working)
      + @tally.of(:catching_up)
      + @tally.of(:finished)
      + @tally.of(:offline)
    == @students.size

spec fn lists_just(ids: [StudentId], students: [StudentScene], place: Place) -> Bool {
  (every id in ids { id < students.size })
    and (every i in 1..ids.size { ids[i - 1] < ids[i] })
    and every id, student in students { ids.has(id) == (student.place == place) }
}

pub fn Scene.new(lecture: Lecture, staff: Staff) -> Scene {
  claim result.now == lecture.now and result.tally.at == lecture.now
  claim result.students.size == lecture.roster.students.size
  claim every id, student in result.students {
    Student { part: student.part, place: student.place } == lecture.roster.students[id]
      and student.standing == lecture.standing(id)
  }

  claim result.rooms.size == lecture.roster.rooms.size
  claim every room in result.rooms {
    (room.status == :broken) == lecture.roster.is_broken(room.id)
  }

  claim every standing: Standing {
    result.tally.of(standing) == lecture.standing_count(standing)
  }

  students = List.filled_by(lecture.people.size, id => student_scene(lecture, id))
  rooms = lecture.rooms().map(room => room_scene(lecture, staff, room))
  counts = Standing.all.map(standing => students.count(student => student.standing == standing))
  Scene {
    terms: lecture.roster.terms,
    now: lecture.now,
    students,
    rooms,
    tally: Tally { at: lecture.now, counts },
  }
}

fn student_scene(lecture: Lecture, id: StudentId) -> StudentScene {
  StudentScene {
    id,
    part: lecture.roster.students[id].part,
    place: lecture.roster.students[id].place,
    standing: lecture.standing(id),
    is_silent: lecture.people[id].is_silent,
    has_hand_up: lecture.people[id].has_hand_up,
  }
}

fn room_scene(lecture: Lecture, staff: Staff, id: RoomId) -> RoomScene {
  RoomScene {
    id,
    status: lecture.status(id),
    closed_by: lecture.roster.rooms[id].closed_by,
    progress: lecture.roster.rooms[id].progress,
    members: lecture.members(id),
    missing: lecture.roster.missing_parts(id),
    silent: lecture.silent_parts(id),
    assistant: staff.assistant_in(id),
  }
}

pub fn Tally.of(self, standing: Standing) -> Int {
  claim never panics

  @counts[Int(standing)]
}

pub fn Scene.lobby(self) -> List<StudentId> {
  claim lists_just(result, @students, :lobby)

  @students.filter(student => student.place == :lobby).map(student => student.id)
}

pub fn Scene.offline(self) -> List<StudentId> {
  claim every id in result { id < @students.size }
  claim every i in 1..result.size { result[i - 1] < result[i] }
  claim every id, student in @students { result.has(id) == (student.place is :offline(_)) }

  @students.filter(student => student.place is :offline(_)).map(student => student.id)
}
