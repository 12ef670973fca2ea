// How the page names people, rooms, times and troubles.
import ./rules/parts { Part }
import ./rules/roster { RoomId, StudentId, Work }
import ./rules/scene { RoomScene, StudentScene }

const first_names: List<Text> = """
  Amara Bo Carmen Dev Elif Femi Greta Hiro Ines Jonas Kira Luis Mei Nadia Omar Priya Quinn Rosa Sami
  Tomas Uma Viktor Wren Ximena Yusuf Zoe Anders Bianca Chidi Dara Emeka Freya Gus Hana Idris Jun Kofi
  Leila Mateo Noor Olga Pablo Rania Soren Tariq Ulla Vera Wei Yara Zane
  """.words()
  .list()
  .map(name => Text(name))

// No two students have the same name.
pub fn name(id: StudentId) -> Text {
  "{first_names[id % first_names.size]} {Char("BCDFGHKLMNPRSTVWZ"[id * 7 % 17])}."
}

pub fn room_name(room: RoomId) -> Text { "Room {room + 1}" }

pub fn clock(seconds: Int) -> Text { "{seconds / 60}:{(seconds % 60).zero_pad(2)}" }

// This rounds down, so that only a finished room shows 100%.
pub fn percent(work: Work) -> Text { "{work / 100}%" }

// Joins words as in "Map, Lab or Witness".
pub fn series(items: [Text], conjunction: Str) -> Text {
  last = items.last() else return ""
  if items.size == 1 { last } else { "{items[..items.size - 1].join(", ")} {conjunction} {last}" }
}

pub fn lacking(parts: [Part]) -> Text { "no {series(parts.map(part => Text(part.label)), "or")}" }

pub fn room_state(room: RoomScene) -> Text {
  match room.status {
    :working => "working"
    :stuck => "stuck"
    :broken => lacking(room.missing)
    :empty => "empty"
    :finished => "finished"
    :closed => "closed"
  }
}

pub fn student_state(student: StudentScene) -> Text {
  if student.has_hand_up { return "hand up" }
  if student.is_silent { return "silent" }
  student.standing.name
}
