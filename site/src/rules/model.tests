// A slow, plain lecture, written from README.md's rules. It shares no code with the real one.
import random
import ./drawn { draw_repair, draw_script }
import ./lecture { Lecture, Standing, Status }
import ./parts { Part }
import ./repairs { Repair }
import ./roster { Place }
import ./script { Cue, Script }

// `room` is none in the lobby, and is their group's room while they're offline.
data Pupil {
  part: Part,
  room: Size?,
  is_online: Bool = true,
  is_silent: Bool = false,
  has_hand_up: Bool = false,
  has_finished: Bool = false,
  seconds_stranded: Int = 0,
}

data Group { done: Int = 0, is_open: Bool = true, broken_since: Int? = none, seconds_lost: Int = 0 }
data Model { script: Script, now: Int = 0, pupils: List<Pupil> = [], groups: List<Group> = [] }

fn model_of(script: Script) -> Model {
  var model = Model { script }
  for room, parts in script.groups {
    model.groups.push(Group {})
    for seat, part in parts {
      model.pupils.push(Pupil { part, room: if seat < script.terms.seats { room } else { none } })
    }
  }

  model.note_troubles()
  model
}

fn Pupil.is_in(self, room: Size) -> Bool { @is_online and @room == room }

fn Pupil.place(self) -> Place {
  if not @is_online { return :offline(@room) }
  if @room is some(room) { :room(room) } else { :lobby }
}

fn Pupil.calm_down(edit self) { (@is_silent, @has_hand_up) = (false, false) }

fn Model.present(self, room: Size) -> List<Pupil> { @pupils.filter(pupil => pupil.is_in(room)) }

// At the typical pace of 20, this takes just the exercise's time.
fn Model.whole(self) -> Int { @script.terms.exercise_seconds * 20 }

fn Model.is_at_work(self, room: Size) -> Bool {
  @groups[room].is_open and @groups[room].done < @whole()
}

fn Model.status(self, room: Size) -> Status {
  present = @present(room)
  if not @groups[room].is_open { return :closed }
  if @groups[room].done == @whole() { return :finished }
  if present.is_empty() { return :empty }
  if Set.of(present.map(pupil => pupil.part)).size < @script.terms.parts.size { return :broken }
  if @fifths(room) < 5 { :stuck } else { :working }
}

// The pace of a room that has every part, in fifths of its best.
fn Model.fifths(self, room: Size) -> Int {
  present = @present(room)
  if present.any(pupil => pupil.has_hand_up) { return 1 }
  if Set.of(present.filter(it => not it.is_silent).map(it => it.part)).size
      < @script.terms.parts.size {
    2
  } else {
    5
  }
}

fn Model.standing(self, pupil: Pupil) -> Standing {
  if pupil.has_finished { return :finished }
  if not pupil.is_online { return :offline }
  room = pupil.room else return :stranded
  if @status(room) == :finished { return :catching_up }
  if @status(room) == :broken { :stranded } else { :working }
}

fn Model.tick(edit self) {
  @now += 5
  for id in 0..@pupils.size {
    if @standing(@pupils[id]) == :stranded { @pupils[id].seconds_stranded += 5 }
  }

  for room in 0..@groups.size {
    if @status(room) is not :working | :stuck { continue }
    @groups[room].done = min(@groups[room].done + @script.paces[room] * @fifths(room), @whole())
    @groups[room].seconds_lost += 5 - @fifths(room)
    if @groups[room].done == @whole() { @credit_finishers(room) }
  }

  for cue in @script.cues.filter(cue => @now - 5 < cue.at <= @now) { @play(cue) }
}

fn Model.credit_finishers(edit self, room: Size) {
  for edit pupil in @pupils {
    if pupil.is_in(room) {
      pupil.has_finished = true
      pupil.calm_down()
    }
  }
}

fn Model.play(edit self, cue: Cue) {
  var pupil = @pupils[cue.student]
  is_at_work = pupil.is_online and pupil.room is some(room) and @is_at_work(room)
  has_seat = pupil.room is some(room) and @present(room).size < @script.terms.seats
  match cue.happening {
    :drops => {
      pupil.is_online = false
      pupil.calm_down()
    }
    :returns => {
      if not pupil.is_online and not has_seat { pupil.room = none }
      pupil.is_online = true
    }
    :falls_silent => if is_at_work { pupil.is_silent = true }
    :raises_hand => if is_at_work { pupil.has_hand_up = true }
    :speaks_up => pupil.is_silent = false
    :lowers_hand => pupil.has_hand_up = false
  }

  @pupils[cue.student] = pupil
}

fn Model.repair(edit self, repair: Repair) -> Bool {
  match repair {
    :move(id, place) => {
      to: Size? = if place is :room(room) { room } else { none }
      pupil = copy (@pupils.get(id) else return false)
      if not pupil.is_online or pupil.room == to { return false }
      if to is some(room) {
        if not @groups[room].is_open or @present(room).size == @script.terms.seats { return false }
        if @status(room) == :finished and pupil.room is not none { return false }
      }

      if pupil.room is some(from) and @is_at_work(from) {
        if @present(from).count(other => other.part == pupil.part) == 1 { return false }
        @groups[from].done -= @groups[from].done / 10
      }

      @pupils[id].room = to
      if to is none { @pupils[id].calm_down() }
    }
    :merge(from, into) => {
      if from == into or not @is_at_work(from) or not @is_at_work(into) { return false }
      if @present(from).size + @present(into).size > @script.terms.seats { return false }
      @groups[into].done = min(@groups[into].done, @groups[from].done)
      @groups[from].is_open = false
      for edit pupil in @pupils {
        if pupil.room == from { pupil.room = into }
      }
    }
  }

  true
}

fn Model.break_up(edit self, room: Size) -> Bool {
  if @status(room) != :broken or @groups.count(group => group.is_open) == 1 { return false }
  for id in 0..@pupils.size {
    if @pupils[id].room != room { continue }
    to = if @pupils[id].is_online { @neediest(@pupils[id].part, room) } else { none }
    @pupils[id].room = to
    if to is none { @pupils[id].calm_down() }
  }

  @groups[room].is_open = false
  true
}

// Of the other red rooms with a free seat and without this part, the one that has the most parts.
fn Model.neediest(self, part: Part, leaving: Size) -> Size? {
  var best: Size? = none, best_score = (0, 0)
  for room, group in @groups {
    held = Set.of(@present(room).map(pupil => pupil.part))
    if room == leaving or @status(room) != :broken or held.has(part) { continue }
    if @present(room).size == @script.terms.seats { continue }
    if (held.size, group.done) > best_score { (best, best_score) = (room, (held.size, group.done)) }
  }

  best
}

fn Model.help(edit self, room: Size) {
  for edit pupil in @pupils {
    if pupil.is_in(room) { pupil.calm_down() }
  }
}

// A room's lost time counts from when it was last working properly.
fn Model.note_troubles(edit self) {
  for room in 0..@groups.size {
    status = @status(room)
    if status != :broken { @groups[room].broken_since = none }
    if status == :broken and @groups[room].broken_since is none {
      @groups[room].broken_since = @now
    }

    if status != :broken and status != :stuck { @groups[room].seconds_lost = 0 }
  }
}

fn expect_same(lecture: Lecture, model: Model) {
  expect lecture.now == model.now
  for id, pupil in model.pupils {
    person = lecture.people[id]
    expect lecture.roster.students[id].place == pupil.place()
    expect lecture.standing(id) == model.standing(pupil)
    expect (person.is_silent, person.has_hand_up) == (pupil.is_silent, pupil.has_hand_up)
    expect person.seconds_stranded == pupil.seconds_stranded
  }

  for room, group in model.groups {
    trouble = lecture.troubles[room]
    expect lecture.status(room) == model.status(room)
    expect lecture.roster.rooms[room].progress == group.done
    expect (trouble.broken_since, trouble.seconds_lost) == (group.broken_since, group.seconds_lost)
  }
}

test "a lecture agrees with the plain model, whatever the instructor does" (seed: Int) {
  var rng = random.new(seed)
  script = draw_script(edit rng)
  var lecture = Lecture(script), model = model_of(script)
  diligence = rng.float()
  while model.now < script.terms.lecture_seconds {
    expect not lecture.is_over()
    lecture.tick()
    model.tick()
    model.note_troubles()
    expect_same(lecture, model)
    if not rng.chance(diligence) { continue }
    if rng.chance(0.7) {
      repair = draw_repair(edit rng, lecture)
      expect lecture.repair(repair) == model.repair(repair)
    } else {
      room = rng.below(model.groups.size)
      lecture.help(room)
      model.help(room)
    }

    model.note_troubles()
    expect_same(lecture, model)
  }

  expect lecture.is_over()
}

// Red rooms are left to pile up here, so that a student often has several to choose from.
test "a lecture agrees with the plain model when rooms are broken up" (seed: Int) {
  var rng = random.new(seed)
  script = draw_script(edit rng)
  var lecture = Lecture(script), model = model_of(script)
  while not lecture.is_over() {
    lecture.tick()
    model.tick()
    model.note_troubles()
    if rng.chance(0.05) {
      repair = draw_repair(edit rng, lecture)
      expect lecture.repair(repair) == model.repair(repair)
      model.note_troubles()
    }

    if rng.chance(0.02 * F64(lecture.broken_rooms().size)) {
      room = rng.below(model.groups.size)
      expect lecture.break_up(room) == model.break_up(room)
      model.note_troubles()
    }

    expect_same(lecture, model)
  }
}
