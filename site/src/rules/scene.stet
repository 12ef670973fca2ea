// A picture of the lecture at one moment, as plain data. The floor and the figures are drawn from
// one, and the debrief replays the ones that were kept.
import ./lecture { Lecture, Standing, Status }
import ./parts { Part }
import ./roster { Place, RoomId, StudentId, Work }
import ./staff { Staff }

pub data StudentScene {
  key id: StudentId,
  part: Part,
  place: Place,
  standing: Standing,
  is_silent: Bool,
  has_hand_up: Bool,
}

pub data RoomScene {
  key id: RoomId,
  status: Status,
  progress: Work,
  members: List<StudentId>,
  missing: List<Part>,
  silent: List<Part>,
  assistant: Size?,
}

// How many students had each standing at one time.
pub type Tally { pub readonly at: Int, counts: List<Int> }

pub data Scene { now: Int, students: List<StudentScene>, rooms: List<RoomScene>, tally: Tally }

pub fn Scene.new(lecture: Lecture, staff: Staff) -> Scene {
  students = List.filled_by(lecture.people.size, id => student_scene(lecture, id))
  rooms = lecture.rooms().map(room => room_scene(lecture, staff, room))
  counts = Standing.all.map(standing => students.count(student => student.standing == standing))
  Scene { now: lecture.now, students, rooms, tally: Tally { at: lecture.now, counts } }
}

fn student_scene(lecture: Lecture, id: StudentId) -> StudentScene {
  StudentScene {
    id,
    part: lecture.roster.students[id].part,
    place: lecture.roster.students[id].place,
    standing: lecture.standing(id),
    is_silent: lecture.people[id].is_silent,
    has_hand_up: lecture.people[id].has_hand_up,
  }
}

fn room_scene(lecture: Lecture, staff: Staff, id: RoomId) -> RoomScene {
  RoomScene {
    id,
    status: lecture.status(id),
    progress: lecture.roster.rooms[id].progress,
    members: lecture.members(id),
    missing: lecture.roster.missing_parts(id),
    silent: lecture.silent_parts(id),
    assistant: staff.assistant_in(id),
  }
}

pub fn Tally.of(self, standing: Standing) -> Int { @counts[Int(standing)] }

pub fn Scene.lobby(self) -> List<StudentId> {
  @students.filter(student => student.place == :lobby).map(student => student.id)
}

pub fn Scene.offline(self) -> List<StudentId> {
  @students.filter(student => student.place is :offline(_)).map(student => student.id)
}
