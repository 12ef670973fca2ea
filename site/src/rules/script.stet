// Everything that the students will do is written down before the rooms open. It doesn't depend on
// the instructor, so the same class can be rehearsed twice and the results compared.
import random { Rng }
import ./parts { Part }
import ./roster { StudentId }
import ./terms { Terms, standard_terms, typical_pace }

pub const room_count = 40
pub const class_size = 200

pub type Happening = drops | returns | falls_silent | speaks_up | raises_hand | lowers_hand

// All times are in seconds since the rooms opened.
pub data Cue { at: Int, student: StudentId, happening: Happening }

// The work that a room does in a second when nothing holds it up.
pub type Pace = Int where 1 <= it <= 100

// The cues are in order of time, so none can hold up one that's due.
pub data Script { terms: Terms, groups: List<List<Part>>, paces: List<Pace>, cues: List<Cue> }
  where paces.size == groups.size and cues.is_sorted_by(cue => cue.at)

pub table Scenario | title: Str            | summary: Str {
  walk_through     | "Walk-through"        | "A few mishaps, with tips for a first try."
  ordinary         | "An ordinary Tuesday" | "A trickle of dropouts and questions."
  flaky            | "Flaky Wi-Fi"         | "Students come and go all session, and the spares run out."
  blackout         | "Dorm blackout"       | "A third of the class goes dark at 3:00. Only some come back."
}

pub fn write(scenario: Scenario, seed: Int) -> Script {
  var rng = random.new(seed)
  cues = match scenario {
    :walk_through => return Script {
      terms: standard_terms,
      groups: groups(),
      paces: List.filled(room_count, typical_pace),
      cues: tour(),
    }
    :ordinary => dropouts(edit rng, 0.22) + distractions(edit rng, 0.16)
    :flaky => dropouts(edit rng, 0.55) + distractions(edit rng, 0.22)
    :blackout => blackout(edit rng) + distractions(edit rng, 0.2)
  }

  var paces = List<Pace>()
  for _ in 0..room_count { paces.push(rng.between(17, 24)) }
  Script { terms: standard_terms, groups: groups(), paces, cues: cues.sorted_by(cue => cue.at) }
}

// Each room starts with all four parts and one spare, and the spares take turns.
fn groups() -> List<List<Part>> {
  List.filled_by(room_count, room => standard_terms.all_parts() + [room % 4])
}

// Each student drops out with this chance, and just over half of those who do come back.
fn dropouts(edit rng: Rng, chance: F64) -> List<Cue> {
  var cues = List<Cue>()
  for student in 0..class_size {
    if not rng.chance(chance) { continue }
    at = rng.between(5, 660)
    cues.push(Cue { at, student, happening: :drops })
    if rng.chance(0.55) {
      cues.push(Cue { at: at + rng.between(30, 240), student, happening: :returns })
    }
  }

  cues
}

fn blackout(edit rng: Rng) -> List<Cue> {
  var cues = List<Cue>()
  for student in rng.sample(List.filled_by(class_size, id => id), class_size / 3) {
    cues.push(Cue { at: rng.between(180, 190), student, happening: :drops })
    if rng.chance(0.5) {
      cues.push(Cue { at: rng.between(390, 600), student, happening: :returns })
    }
  }

  cues
}

// A student who's left alone does snap out of it, or work it out, but that takes minutes.
fn distractions(edit rng: Rng, chance: F64) -> List<Cue> {
  var cues = List<Cue>()
  for student in 0..class_size {
    for (start, end) in [
      (Happening.falls_silent, Happening.speaks_up),
      (:raises_hand, :lowers_hand),
    ] {
      if not rng.chance(chance) { continue }
      at = rng.between(15, 720)
      cues.push(Cue { at, student, happening: start })
      cues.push(Cue { at: at + rng.between(150, 300), student, happening: end })
    }
  }

  cues
}

// The walk-through is the same every time. Room 1 has students 0 to 4, room 2 has 5 to 9, and so
// on.
fn tour() -> List<Cue> {
  [
    // Room 4 loses its only Timeline, and room 7 loses just a spare.
    Cue { at: 10, student: 16, happening: :drops },
    Cue { at: 20, student: 34, happening: :drops },
    // Rooms 19 and 11 need an assistant.
    Cue { at: 40, student: 90, happening: :falls_silent },
    Cue { at: 50, student: 52, happening: :raises_hand },
    // Rooms 21 and 22 fall apart, but have every part between them.
    Cue { at: 100, student: 102, happening: :drops },
    Cue { at: 100, student: 103, happening: :drops },
    Cue { at: 100, student: 105, happening: :drops },
    Cue { at: 100, student: 106, happening: :drops },
    Cue { at: 100, student: 109, happening: :drops },
    // Students return to rooms 4, 21 and 22. After the merger, there's no seat for the last.
    Cue { at: 150, student: 16, happening: :returns },
    Cue { at: 170, student: 102, happening: :returns },
    Cue { at: 190, student: 105, happening: :returns },
    Cue { at: 210, student: 106, happening: :returns },
    // Later, room 33 loses two parts at once, and three more hands go up.
    Cue { at: 260, student: 161, happening: :drops },
    Cue { at: 260, student: 163, happening: :drops },
    Cue { at: 320, student: 25, happening: :raises_hand },
    Cue { at: 330, student: 136, happening: :raises_hand },
    Cue { at: 340, student: 188, happening: :raises_hand },
  ]
}
