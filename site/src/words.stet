// How the page names people, rooms, times and troubles.
import ./rules/lecture { Lecture }
import ./rules/parts { Part }
import ./rules/repairs { Refusal, Repair }
import ./rules/roster { OnlinePlace, Place, RoomId, Roster, StudentId }
import ./rules/scene { RoomScene, StudentScene, Tally }
import ./rules/setup { Setup }
import ./rules/terms { Terms, Work }

const first_names: List<Text> = """
  Amara Bo Carmen Dev Elif Femi Greta Hiro Ines Jonas Kira Luis Mei Nadia Omar Priya Quinn Rosa Sami
  Tomas Uma Viktor Wren Ximena Yusuf Zoe Anders Bianca Chidi Dara Emeka Freya Gus Hana Idris Jun Kofi
  Leila Mateo Noor Olga Pablo Rania Soren Tariq Ulla Vera Wei Yara Zane
  """.words()
  .list()
  .map(name => Text(name))

// No two students have the same name.
pub fn name(id: StudentId) -> Text {
  "{first_names[id % first_names.size]} {Char("BCDFGHKLMNPRSTVWZ"[id * 7 % 17])}."
}

pub fn room_name(room: RoomId) -> Text { "Room {room + 1}" }

// Names a place within a sentence.
pub fn room_or_lobby(place: OnlinePlace) -> Text {
  if place is :room(room) { room_name(room) } else { "the lobby" }
}

pub fn place_name(place: Place) -> Text {
  match place {
    :room(room) => room_name(room)
    :lobby => "Lobby"
    :offline(_) => "Offline"
  }
}

pub fn clock(seconds: Int) -> Text { "{seconds / 60}:{(seconds % 60).zero_pad(2)}" }

// This rounds down, so that only a finished room shows 100%.
pub fn percent(terms: Terms, work: Work) -> Text { "{work * 100 / terms.whole_exercise()}%" }

const small_numbers: List<Text> = ["no", "one", "two", "three", "four", "five", "six"]

pub fn assistants(count: Size) -> Text {
  "{small_numbers[count]} {if count == 1 { "assistant" } else { "assistants" }}"
}

// Joins words as in "Map, Lab or Witness".
pub fn series(items: [Text], conjunction: Str) -> Text {
  last = items.last() else return ""
  if items.size == 1 { last } else { "{items[..items.size - 1].join(", ")} {conjunction} {last}" }
}

pub fn lacking(terms: Terms, parts: [Part]) -> Text {
  "no {series(parts.map(part => terms.parts[part].name), "or")}"
}

pub fn room_state(terms: Terms, room: RoomScene) -> Text {
  match room.status {
    :working => "working"
    :stuck => "stuck"
    :broken => lacking(terms, room.missing)
    :empty => "empty"
    :finished => "finished"
    :closed => "closed"
  }
}

pub fn student_state(student: StudentScene) -> Text {
  if student.has_hand_up { return "hand up" }
  if student.is_silent { return "silent" }
  student.standing.name.replace("_", " ")
}

// Says what's slowing a stuck room.
pub fn hold_up(lecture: Lecture, room: RoomId) -> Text {
  hands = lecture.raised_hands(room).size
  var reasons =
    lecture.silent_parts(room).map(part => "{lecture.roster.terms.parts[part].name} silent")
  if hands > 0 { reasons.insert(0, "{hands.with_noun("hand", "hands")} up") }
  reasons.join(", ")
}

pub fn room_series(rooms: [RoomId]) -> Text {
  numbers = series(rooms.sorted().map(room => "{room + 1}"), "and")
  if rooms.size == 1 { "Room {numbers}" } else { "Rooms {numbers}" }
}

pub fn remedy(roster: Roster, repair: Repair) -> Text {
  match repair {
    :move(id, to) =>
      "Move {name(id)} from {room_or_lobby(roster.students[id].place)} to {room_or_lobby(to)}"
    :merge(from, into) => "Merge {room_name(from)} into {room_name(into)}"
  }
}

// Says where a break-up would send a room's students, in a sentence for each place, the lobby last.
pub fn break_up_preview(roster: Roster, room: RoomId) -> List<Text> {
  after = roster.after_break_up(room)
  var goers = Map<Place, List<Text>>()
  for id in roster.students_at(:room(room)).sorted_by(id => after.students[id].place == :lobby) {
    goers.get_or_insert(after.students[id].place, []).push(name(id))
  }

  goers.map((to, names) => "{series(names, "and")} would go to {room_or_lobby(to)}.")
}

pub fn refusal(terms: Terms, refusal: Refusal) -> Text {
  match refusal {
    :offline => "That student is offline."
    :already_there => "They're already in that room."
    :closed => "That room has closed."
    :finished => "That room has already finished."
    :full => "That room is full."
    :only_holder(part) =>
      "They're their room's only {terms.parts[part].name} holder, so they have to stay."
  }
}

// Says which room an allowed repair would set back, and by how much of the exercise.
pub fn cost(roster: Roster, repair: Repair) -> Text {
  lost = repairs.work_lost(roster, repair)
  loser = match repair {
    :move(id, _) => roster.students[id].room()
    :merge(a, b) => if roster.rooms[a].progress > roster.rooms[b].progress { a } else { b }
  }

  if loser is some(room) and lost > 0 {
    "{room_name(room)} loses {fine_percent(roster.terms, lost)}"
  } else {
    "No progress lost"
  }
}

// This rounds up, so that a small loss doesn't show as none.
fn fine_percent(terms: Terms, work: Work) -> Text {
  tenths = (work * 1000).ceil_div(terms.whole_exercise())
  "{tenths / 10}.{tenths % 10}%"
}

// What the instructor should weigh before calling everyone back.
pub fn stakes(lecture: Lecture, tally: Tally) -> Text {
  time_left = lecture.script.terms.lecture_seconds - lecture.now
  "That leaves {clock(time_left)} to discuss, with {tally.of(:finished)} finished, "
    + "{tally.of(:catching_up)} catching up, {tally.of(:working)} still working and "
    + "{tally.of(:stranded)} stranded. "
    + "At this pace, {lecture.about_to_finish(60)} more would finish in the next minute."
}

// Two tries are compared only if they had as many students, and as long a lecture.
pub fn differences(last: Setup, now: Setup) -> Text {
  changes = [
    (last.parts != now.parts, "the parts {series(last.parts, "and")}"),
    (last.group_size != now.group_size, "groups of {last.group_size}"),
    (last.seats != now.seats, "{last.seats} seats per room"),
    (last.assistants != now.assistants, assistants(last.assistants)),
    (
      last.exercise_seconds != now.exercise_seconds,
      "an exercise of {clock(last.exercise_seconds)}",
    ),
  ]
    .filter(change => change.0)
    .map(change => change.1)
  "Your last try had {if changes.is_empty() { "the same set-up" } else { series(changes, "and") }}."
}
