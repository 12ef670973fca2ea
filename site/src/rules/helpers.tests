import ./dealing { deal }
import ./lecture { Lecture, Standing }
import ./parts { Part }
import ./rehearsal { Rehearsal }
import ./roster { Roster }
import ./scene { Scene }
import ./script { Cue, Happening, Script }
import ./setup { Settings, Setup, standard, terms_of }
import ./staff { Staff }
import ./terms { Terms }

pub fn standard_terms() -> Terms { terms_of(standard) }

// The ticket's first case.
pub const market = Settings {
  ..standard,
  students: 137,
  parts: ["Buyer", "Seller", "Regulator"],
  group_size: 4,
  seats: 6,
}

// The standard parts.
pub const map: Part = 0
pub const timeline: Part = 1

// Builds a class from a word for each room, with a letter for each student, as in "MTLW MTL".
// Students are numbered from 0 in the order of the letters.
pub fn class_of(rooms: Str) -> Roster {
  Roster(standard_terms(), rooms.words().list().map(word => parts_of(word)))
}

fn parts_of(word: Str) -> List<Part> {
  word.bytes.map(letter => "MTLW".find(letter) else panic("no part has this letter"))
}

// A lecture with that class, in which a room that's going well does 1% in each five seconds. Each
// cue is a time, a student and what they do.
pub fn lecture_of(rooms: Str, cues: [(Int, Size, Happening)]) -> Lecture {
  groups = rooms.words().list().map(word => parts_of(word))
  Lecture(Script {
    terms: standard_terms(),
    groups,
    paces: groups.map(_ => 20),
    cues: cues.map(((at, student, happening)) => Cue { at, student, happening }),
  })
}

pub fn run_until(edit lecture: Lecture, time: Int) {
  while lecture.now < time and not lecture.is_over() { lecture.tick() }
}

// A rehearsal with this set-up and just these mishaps, in which every room has the typical pace.
pub fn rehearsal_of(setup: Setup, cues: [(Int, Size, Happening)]) -> Rehearsal {
  groups = deal(setup)
  Rehearsal(Script {
    terms: terms_of(setup),
    groups,
    paces: groups.map(_ => 20),
    cues: cues.map(((at, student, happening)) => Cue { at, student, happening }),
  })
}

pub fn play_until(edit rehearsal: Rehearsal, time: Int) {
  while rehearsal.lecture.now < time { rehearsal.tick() }
}

// How many are stranded, working, catching up, finished and dropped out.
pub fn figures(lecture: Lecture) -> List<Int> {
  scene = Scene(lecture, Staff(0))
  Standing.all.map(standing => scene.tally.of(standing))
}
