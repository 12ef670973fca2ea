// Everything that the students will do is written down before the rooms open. It doesn't depend on
// the instructor, so the same class can be rehearsed twice and the results compared.
import random { Rng }
import ./dealing { deal }
import ./parts { Part }
import ./roster { StudentId }
import ./setup { Setup, standard, terms_of }
import ./terms { Terms, typical_pace }

pub type Happening = drops | returns | falls_silent | speaks_up | raises_hand | lowers_hand

// All times are in seconds since the rooms opened.
pub data Cue { at: Int, student: StudentId, happening: Happening }

// The work that a room does in a second when nothing holds it up.
pub type Pace = Int where 1 <= it <= 100

// The cues are in order of time, so none can hold up one that's due.
pub data Script { terms: Terms, groups: List<List<Part>>, paces: List<Pace>, cues: List<Cue> }
  where paces.size == groups.size and cues.is_sorted_by(cue => cue.at)

pub table Scenario | title: Str {
  walk_through     | "Walk-through"
  ordinary         | "An ordinary Tuesday"
  flaky            | "Flaky Wi-Fi"
  blackout         | "Dorm blackout"
}

// The days below are written for a lecture of this length, and stretched to fit any other.
const written_minutes = 15
const blackout_at = 180

// The walk-through's script and tips suit only the standard set-up.
pub fn Scenario.setup(self, own: Setup) -> Setup {
  if self == :walk_through { standard } else { own }
}

// The mishaps are drawn first, and then a pace for each room in turn. So neither depends on how the
// students are grouped, and one class can be tried in several ways.
pub fn write(scenario: Scenario, seed: Int, own: Setup = standard) -> Script {
  setup = scenario.setup(own)
  (terms, groups, students) = (terms_of(setup), deal(setup), setup.students)
  var rng = random.new(seed)
  cues = match scenario {
    :walk_through => return Script {
      terms,
      groups,
      paces: List.filled(groups.size, typical_pace),
      cues: tour(),
    }
    :ordinary => dropouts(edit rng, students, 0.22) + distractions(edit rng, students, 0.16)
    :flaky => dropouts(edit rng, students, 0.55) + distractions(edit rng, students, 0.22)
    :blackout => blackout(edit rng, students) + distractions(edit rng, students, 0.2)
  }

  var paces = List<Pace>()
  for _ in groups { paces.push(rng.between(17, 24)) }
  stretched = cues.map(cue => Cue { ..cue, at: stretch(cue.at, setup.lecture_minutes) })
  Script { terms, groups, paces, cues: stretched.sorted_by(cue => cue.at) }
}

fn stretch(time: Int, lecture_minutes: Int) -> Int { time * lecture_minutes / written_minutes }

pub fn blackout_time(lecture_minutes: Int) -> Int { stretch(blackout_at, lecture_minutes) }

// Each student drops out with this chance, and just over half of those who do come back.
fn dropouts(edit rng: Rng, class_size: Size, chance: F64) -> List<Cue> {
  var cues = List<Cue>()
  for student in 0..class_size {
    if not rng.chance(chance) { continue }
    at = rng.between(5, 660)
    cues.push(Cue { at, student, happening: :drops })
    if rng.chance(0.55) {
      cues.push(Cue { at: at + rng.between(30, 240), student, happening: :returns })
    }
  }

  cues
}

fn blackout(edit rng: Rng, class_size: Size) -> List<Cue> {
  var cues = List<Cue>()
  for student in rng.sample(List.filled_by(class_size, id => id), class_size / 3) {
    cues.push(Cue { at: rng.between(blackout_at, blackout_at + 10), student, happening: :drops })
    if rng.chance(0.5) {
      cues.push(Cue { at: rng.between(390, 600), student, happening: :returns })
    }
  }

  cues
}

// A student who's left alone does snap out of it, or work it out, but that takes minutes.
fn distractions(edit rng: Rng, class_size: Size, chance: F64) -> List<Cue> {
  var cues = List<Cue>()
  for student in 0..class_size {
    for (start, end) in [
      (Happening.falls_silent, Happening.speaks_up),
      (:raises_hand, :lowers_hand),
    ] {
      if not rng.chance(chance) { continue }
      at = rng.between(15, 720)
      cues.push(Cue { at, student, happening: start })
      cues.push(Cue { at: at + rng.between(150, 300), student, happening: end })
    }
  }

  cues
}

// The walk-through is the same every time. Room 1 has students 0 to 4, room 2 has 5 to 9, and so
// on.
fn tour() -> List<Cue> {
  [
    // Room 4 loses its only Timeline, and room 7 loses just a spare.
    Cue { at: 10, student: 16, happening: :drops },
    Cue { at: 20, student: 34, happening: :drops },
    // Rooms 19 and 11 need an assistant.
    Cue { at: 40, student: 90, happening: :falls_silent },
    Cue { at: 50, student: 52, happening: :raises_hand },
    // Rooms 21 and 22 fall apart, but have every part between them.
    Cue { at: 100, student: 102, happening: :drops },
    Cue { at: 100, student: 103, happening: :drops },
    Cue { at: 100, student: 105, happening: :drops },
    Cue { at: 100, student: 106, happening: :drops },
    Cue { at: 100, student: 109, happening: :drops },
    // Students return to rooms 4, 21 and 22. After the merger, there's no seat for the last.
    Cue { at: 150, student: 16, happening: :returns },
    Cue { at: 170, student: 102, happening: :returns },
    Cue { at: 190, student: 105, happening: :returns },
    Cue { at: 210, student: 106, happening: :returns },
    // Later, room 33 loses two parts at once, and three more hands go up.
    Cue { at: 260, student: 161, happening: :drops },
    Cue { at: 260, student: 163, happening: :drops },
    Cue { at: 320, student: 25, happening: :raises_hand },
    Cue { at: 330, student: 136, happening: :raises_hand },
    Cue { at: 340, student: 188, happening: :raises_hand },
  ]
}
