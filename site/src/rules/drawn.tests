// Small classes drawn at random, each with a whole lecture's worth of mishaps and an instructor who
// may be anything from idle to busy. The tests of the rules share these.
import random { Rng }
import ./helpers { figures }
import ./lecture { Lecture, Standing }
import ./parts { Label, Part }
import ./planner { Proposal }
import ./repairs { Repair }
import ./script { Cue, Happening, Pace, Script }
import ./terms { Terms }

fn draw_terms(edit rng: Rng) -> Terms {
  (parts, minutes) = (rng.between(2, 6), rng.between(5, 30))
  Terms {
    parts: List.filled_by(parts, part => Label("{part}")),
    seats: rng.between(parts, 10),
    assistants: rng.between(0, 6),
    lecture_seconds: minutes * 60,
    exercise_seconds: rng.between(12, minutes * 6) * 10,
  }
}

// Rooms run from empty to overfull, and the quickest has five times the typical pace. Cues come in
// bursts, so that several often fall in one tick.
pub fn draw_script(edit rng: Rng) -> Script {
  terms = draw_terms(edit rng)
  var groups = List<List<Part>>(), paces = List<Pace>(), cues = List<Cue>()
  for _ in 0..rng.between(2, 7) {
    groups.push(draw_group(edit rng, terms))
    paces.push([10, 20, 50, 100][rng.below(4)])
  }

  class_size = groups.sum(group => group.size)
  for _ in 0..class_size * rng.between(1, 4) {
    (at, student) =
      (rng.between(1, terms.lecture_seconds / 30) * 20 - rng.below(2), rng.below(class_size))
    (start, end) = mishaps[rng.below(mishaps.size)]
    cues.push(Cue { at, student, happening: start })
    if rng.chance(0.8) {
      cues.push(Cue { at: at + rng.below(10) * 20, student, happening: end })
    }
  }

  Script { terms, groups, paces, cues: cues.sorted_by(cue => cue.at) }
}

// With hardly a seat to spare, the lobby is busy and red rooms are often full. Some rooms empty
// too.
pub fn draw_crowded_script(edit rng: Rng) -> Script {
  Script { terms, groups, paces, cues } = draw_script(edit rng)
  var shuffled = groups, more_cues = cues, first = 0
  for edit group in shuffled {
    rng.shuffle(edit group)
    if rng.chance(0.3) {
      at = rng.between(1, 20) * 10
      for student in first..first + group.size {
        more_cues.push(Cue { at, student, happening: :drops })
      }
    }

    first += group.size
  }

  Script {
    terms: Terms { ..terms, seats: terms.parts.size + rng.below(3) },
    groups: shuffled,
    paces,
    cues: more_cues.sorted_by(cue => cue.at),
  }
}

const mishaps: List<(Happening, Happening)> = [
  (:drops, :returns), (:drops, :returns), (:falls_silent, :speaks_up), (:raises_hand, :lowers_hand),
]

fn draw_group(edit rng: Rng, terms: Terms) -> List<Part> {
  parts = terms.parts.size
  var group = List<Part>()
  for part in 0..parts {
    if rng.chance(0.9) { group.push(part) }
  }

  // A room's spares tend to hold the same part, which is what leaves it both full and broken.
  favorite = rng.below(parts)
  for _ in 0..rng.below(terms.seats - parts + 3) {
    group.push(if rng.chance(0.6) { favorite } else { rng.below(parts) })
  }

  group
}

// Any move or merger in this class, whether or not it's allowed.
pub fn draw_repair(edit rng: Rng, lecture: Lecture) -> Repair {
  (students, rooms) = (lecture.roster.students.size, lecture.roster.rooms.size)
  if rng.chance(0.3) { return :merge(rng.below(rooms), rng.below(rooms)) }
  :move(rng.below(students + 1), if rng.chance(0.15) { :lobby } else { :room(rng.below(rooms)) })
}

// All that the planner is asked about.
pub data Situation { lecture: Lecture, shown: List<Proposal>, declined: List<Repair> }

pub fn Situation.advice(self) -> List<Proposal> {
  planner.propose(@lecture, shown: @shown, declined: @declined)
}

// These come from two classes, of which the second is crowded.
pub fn situations(seed: Int) -> List<Situation> {
  var rng = random.new(seed)
  first = play(draw_script(edit rng), edit rng)
  first + play(draw_crowded_script(edit rng), edit rng)
}

// How one class stood after each tick that brought news, and after all that the instructor did.
fn play(script: Script, edit rng: Rng) -> List<Situation> {
  var found = List<Situation>()
  var now = Situation { lecture: Lecture(script), shown: [], declined: [] }
  diligence = rng.float() * 0.5
  while not now.lecture.is_over() {
    news = now.lecture.news.size
    now.lecture.tick()
    is_acting = rng.chance(diligence)
    if is_acting { act(edit rng, edit now) }
    if is_acting or now.lecture.news.size > news {
      found.push(now)
      now.shown = now.advice()
    }
  }

  found
}

fn act(edit rng: Rng, edit now: Situation) {
  match rng.below(8) {
    0 | 1 => if rng.choice(now.shown) is some(it) { _ = now.lecture.repair(it.repair) }
    2 | 3 | 4 => if rng.choice(now.shown) is some(it) { now.declined.push(it.repair) }
    5 => now.declined.truncate(rng.below(3))
    6 => _ = now.lecture.repair(draw_repair(edit rng, now.lecture))
    else => now.lecture.help(rng.below(now.lecture.roster.rooms.size))
  }
}

// The tests that use these would pass on classes in which nothing happened.
test "the drawn classes meet every kind of trouble while there's advice to give" {
  all = List.filled_by(40, seed => seed).flat_map(seed => situations(seed))
  busy = all.filter(it => it.advice().size >= 2)
  expect busy.count(it => it.lecture.rooms().any(room => it.lecture.status(room) == :finished))
    >= 20
  expect busy.count(it => it.lecture.rooms().any(room => it.lecture.status(room) == :closed)) >= 20
  expect busy.count(it => it.lecture.news.any(news => news.event is :rejoined(_, _))) >= 20
  expect busy.count(it => it.lecture.news.any(news => news.event is :found_full(_, _))) >= 20
  expect busy.count(it => it.lecture.news.any(news => news.event is :followed_group(_, _))) >= 20
  expect busy.count(it => it.lecture.news.any(news => news.event is :found_merged_full(_, _))) >= 10
  expect busy.count(it => it.lecture.people.any(person => person.is_silent)) >= 20
  expect busy.count(it => figures(it.lecture)[Int(Standing.catching_up)] > 0) >= 20
  expect busy.count(it => it.advice().any(card => it.lecture.status(card.room) == :finished)) >= 20

  // What's showing, and what was declined, each change the advice.
  expect busy.count(it => it.advice() != Situation { ..it, shown: [] }.advice()) >= 20
  expect busy.count(it => it.advice() != Situation { ..it, declined: [] }.advice()) >= 20
  for purpose in planner.Purpose.all {
    expect busy.count(it => it.advice().any(proposal => proposal.purpose == purpose)) >= 20
  }
}
