// One rehearsal as it unfolds: the clock plays the script, and the rooms work as well as they can.
import ./attendance { after_cue, after_cues, is_online }
import ./breakups
import ./parts { Part }
import ./repairs { Repair }
import ./roster { OnlinePlace, RoomId, Roster, StudentId }
import ./script { Cue, Script }
import ./terms { Work }

pub const tick_seconds = 5

// What the roster doesn't say about a student. Work that they've finished stays theirs, even if
// they go on to another room or drop out.
pub data Person {
  is_silent: Bool = false,
  has_hand_up: Bool = false,
  has_finished: Bool = false,
  seconds_stranded: Int = 0,
  // Their group's room when they last dropped out, if they had a group. It may since have merged.
  last_group: RoomId? = none,
}

// A room's present trouble: when it lost a part, and how much time being stuck has cost it.
pub data Trouble { broken_since: Int? = none, seconds_lost: Int = 0 }

pub type Status = working | stuck | broken | empty | finished | closed

// Where a student stands. Everyone has exactly one of these.
pub table Standing | label: Str    | meaning: Str {
  stranded         | "Stranded"    | "Unfinished, and in the lobby or a room that lacks a part"
  working          | "Working"     | "Unfinished, in a room that has every part"
  catching_up      | "Catching up" | "Unfinished, in a room that finished without them"
  finished         | "Finished"    | "Was in a room at the moment that it finished"
  offline          | "Dropped out" | "Went offline before finishing"
}

pub type Event =
  | dropped(student: StudentId, from: OnlinePlace)
  | rejoined(student: StudentId, room: RoomId)
  | found_full(student: StudentId, room: RoomId)
  // In these two, mergers took the student's group to `room` while they were away.
  | followed_group(student: StudentId, room: RoomId)
  | found_merged_full(student: StudentId, room: RoomId)
  | back_in_lobby(student: StudentId)
  | fell_silent(student: StudentId, room: RoomId)
  | raised_hand(student: StudentId, room: RoomId)
  | repaired(repair: Repair, lost: Work)
  | broken_up(room: RoomId)
  | helped(room: RoomId)
  | finished(room: RoomId)

pub data News { at: Int, event: Event }

pub type Lecture {
  pub readonly script: Script,
  pub readonly next_cue: Size = 0,
  pub readonly now: Int = 0,
  pub readonly roster: Roster,
  pub readonly people: List<Person>,
  pub readonly troubles: List<Trouble>,
  pub readonly news: List<News> = [],
}
  claim @people.size == @roster.students.size and @troubles.size == @roster.rooms.size
  claim @next_cue <= @script.cues.size
  claim @roster.terms == @script.terms

// Just the cues that are due have been played, and just the students that they leave online are
// connected. This is false partway through a tick, so it's a Rehearsal that claims it.
pub spec fn Lecture.follows_script(self) -> Bool {
  (every at, cue in @script.cues { (at < @next_cue) == (@now > 0 and cue.at <= @now) })
    and @now >= 0
    and every id, student in @roster.students {
      student.is_connected() == is_online(@script.cues[..@next_cue], id)
    }
}

// Just the rooms that are broken have a time when they broke. A Rehearsal claims this too.
pub spec fn Lecture.has_taken_stock(self) -> Bool {
  every room, trouble in @troubles {
    (trouble.broken_since is not none) == @roster.is_broken(room)
  }
}

// Whoever had finished still has.
pub spec fn Lecture.keeps_credit(self, before: Lecture) -> Bool {
  @people.size == before.people.size and every id, person in before.people {
    if person.has_finished { @people[id].has_finished }
  }
}

// Of the others, just those have finished whose room was still at work then, and has finished now.
pub spec fn Lecture.earns_credit(self, before: Lecture) -> Bool {
  every id, person in before.people {
    if not person.has_finished {
      @people[id].has_finished
        == (before.roster.students[id].place is :room(room)
          and before.roster.has_work_left(room)
          and @roster.is_finished(room))
    }
  }
}

pub fn Lecture.new(take script: Script) -> Lecture {
  claim result.follows_script() and result.has_taken_stock()
  claim every person in result.people { not person.has_finished }

  roster = Roster(script.terms, script.groups)
  people = roster.students.map(_ => Person {})
  troubles = roster.rooms.map(_ => Trouble {})
  var lecture = Lecture { script, roster, people, troubles }
  lecture.take_stock()
  lecture
}

pub fn Lecture.is_over(self) -> Bool { @now >= @script.terms.lecture_seconds }

pub fn Lecture.rooms(self) -> List<RoomId> {
  claim result == range_list(0, @roster.rooms.size)

  List.filled_by(@roster.rooms.size, room => room)
}

pub fn Lecture.members(self, room: RoomId) -> List<StudentId> { @roster.students_at(:room(room)) }

pub fn Lecture.status(self, room: RoomId) -> Status {
  claim (result == :broken) == @roster.is_broken(room)

  if not @roster.exists(room) { return :closed }
  if @roster.is_finished(room) { return :finished }
  if @roster.headcount(room) == 0 { return :empty }
  if not @roster.missing_parts(room).is_empty() { return :broken }
  if @useful_seconds(room) < tick_seconds { :stuck } else { :working }
}

// The rooms whose students can't finish, starting with the one that has waited longest.
pub fn Lecture.broken_rooms(self) -> List<RoomId> {
  claim every room: RoomId { result.has(room) == @roster.is_broken(room) }
  claim result.all_distinct(room => room)
  claim result.is_sorted_by(room => @broken_since(room))

  @rooms()
    .filter(room => @status(room) == :broken)
    .sorted_by(room => @troubles[room].broken_since else 0)
}

pub spec fn Lecture.broken_since(self, room: RoomId) -> Int {
  @troubles.get(room)?.broken_since else 0
}

pub fn Lecture.standing(self, id: StudentId) -> Standing {
  require id < @people.size
  spec place = @roster.students[id].place
  spec is_unfinished = not @people[id].has_finished
  claim (result == :stranded)
    == (is_unfinished and (place == :lobby or (place is :room(room) and @roster.is_broken(room))))
  claim (result == :catching_up)
    == (is_unfinished and place is :room(room) and @roster.is_finished(room))
  claim (result == :offline) == (is_unfinished and place is :offline(_))
  claim (result == :finished) == not is_unfinished

  // Nobody is counted as working in a room that can't get anywhere, or has nothing left to do.
  claim if result == :working {
    place is :room(room)
      and @roster.has_work_left(room)
      and every part in 0..@roster.terms.parts.size { @roster.has_holder(room, part) }
  }

  if @people[id].has_finished { return :finished }
  match @roster.students[id].place {
    :offline(_) => :offline
    :lobby => :stranded
    :room(room) if @roster.is_finished(room) => :catching_up
    :room(room) => if @roster.missing_parts(room).is_empty() { :working } else { :stranded }
  }
}

pub spec fn Lecture.standing_count(self, standing: Standing) -> Int {
  range_list(0, @people.size).count(id => @standing(id) == standing)
}

pub fn Lecture.raised_hands(self, room: RoomId) -> List<StudentId> {
  @members(room).filter(id => @people[id].has_hand_up)
}

// The parts that a room has, but whose holders have all fallen silent.
pub fn Lecture.silent_parts(self, room: RoomId) -> List<Part> {
  members = @members(room)
  @roster.terms.all_parts().filter(part => {
    holders = members.filter(id => @roster.students[id].part == part)
    not holders.is_empty() and holders.all(id => @people[id].is_silent)
  })
}

// How many of a tick's five seconds a room puts to use.
fn Lecture.useful_seconds(self, room: RoomId) -> Int {
  if not @raised_hands(room).is_empty() { return 1 }
  if not @silent_parts(room).is_empty() { return 2 }
  tick_seconds
}

// How many more students would finish within this time, if every room kept its present pace.
pub fn Lecture.about_to_finish(self, seconds: Int) -> Int {
  ticks = min(seconds, @script.terms.lecture_seconds - @now) / tick_seconds
  @rooms().sum(room => {
    progress = @roster.rooms[room].progress + ticks * @script.paces[room] * @useful_seconds(room)
    if progress < @script.terms.whole_exercise() { return 0 }
    @members(room).count(id => @standing(id) == :working)
  })
}

// The five seconds pass with the rooms as they stand, and then whatever is due happens.
pub fn Lecture.tick(edit self) {
  claim @now == old @now + if old @now < @script.terms.lecture_seconds { tick_seconds } else { 0 }
  claim @keeps_credit(old self) and @earns_credit(old self)
  claim @roster.only_advances(old @roster)
  claim @script == old @script and @next_cue >= old @next_cue
  claim if (old self).follows_script() { @follows_script() }
  claim if (old self).has_taken_stock() { @has_taken_stock() }
  claim @roster.students == after_cues(old @roster, @script.cues[old @next_cue..@next_cue])

  if @is_over() { return }
  @now += tick_seconds
  for id in 0..@people.size {
    if @standing(id) == :stranded { @people[id].seconds_stranded += tick_seconds }
  }

  for room in 0..@troubles.size {
    // One room's work takes no credit or progress from another.
    invariant @earns_credit(old self) and @roster.only_advances(old @roster)

    @work(room)
  }

  while @next_cue < @script.cues.size and @script.cues[@next_cue].at <= @now {
    @play(copy @script.cues[@next_cue])
    @next_cue += 1
  }

  @take_stock()
}

fn Lecture.work(edit self, room: RoomId) {
  claim @roster.only_advances(old @roster) and @earns_credit(old self)
  claim every id, person in old @people {
    @people[id].has_finished
      == (person.has_finished
        or (@roster.students[id].place == :room(room)
          and (old @roster).has_work_left(room)
          and @roster.is_finished(room)))
  }

  if @status(room) is not :working | :stuck { return }
  seconds = @useful_seconds(room)
  @troubles[room].seconds_lost += tick_seconds - seconds
  @roster.work(room, @script.paces[room] * seconds)
  if not @roster.is_finished(room) { return }
  celebrate(edit @people, @roster.students_at(:room(room)))
  @report(:finished(room))
}

fn Lecture.play(edit self, cue: Cue) {
  claim @roster.students == after_cue(old @roster.students, @roster.terms.seats, cue)
  claim every id, person in old @people { @people[id].has_finished == person.has_finished }

  id = cue.student
  match cue.happening {
    :drops => @drop(id)
    :returns => @welcome_back(id)
    :speaks_up => @people[id].is_silent = false
    :lowers_hand => @people[id].has_hand_up = false
    :falls_silent => if @unfinished_room_of(id) is some(room) {
      @people[id].is_silent = true
      @report(:fell_silent(id, room))
    }
    :raises_hand => if @unfinished_room_of(id) is some(room) {
      @people[id].has_hand_up = true
      @report(:raised_hand(id, room))
    }
  }
}

fn Lecture.unfinished_room_of(self, id: StudentId) -> RoomId? {
  room = try @roster.students[id].room()
  if @roster.has_work_left(room) { room } else { none }
}

fn Lecture.drop(edit self, id: StudentId) {
  if not @roster.students[id].is_connected() { return }
  @report(:dropped(id, @roster.students[id].place))
  @people[id].last_group = @roster.students[id].room()
  @roster.disconnect(id)
  @people[id].settle()
}

fn Lecture.welcome_back(edit self, id: StudentId) {
  :offline(group) = copy @roster.students[id].place else return
  @roster.reconnect(id)
  has_moved = group != @people[id].last_group
  is_seated = @roster.students[id].place != :lobby
  @report(match group {
    none => :back_in_lobby(id)
    some(room) if has_moved and is_seated => :followed_group(id, room)
    some(room) if has_moved => :found_merged_full(id, room)
    some(room) if is_seated => :rejoined(id, room)
    some(room) => :found_full(id, room)
  })
}

fn Person.settle(edit self) {
  @is_silent = false
  @has_hand_up = false
}

// Returns false, and changes nothing, if the repair isn't allowed as things stand.
pub fn Lecture.repair(edit self, repair: Repair) -> Bool {
  claim if (old self).follows_script() { @follows_script() }
  claim if (old self).has_taken_stock() { @has_taken_stock() }

  // A raised hand or a silence ends in the lobby, and nothing else about anyone changes.
  claim every id, person in old @people {
    @people[id]
      == if result and repair == :move(id, :lobby) {
        Person { ..person, is_silent: false, has_hand_up: false }
      } else {
        person
      }
  }

  if not repairs.is_allowed(@roster, repair) { return false }
  @report(:repaired(repair, repairs.work_lost(@roster, repair)))
  _ = @roster.repair(repair)
  if repair is :move(id, :lobby) { @people[id].settle() }
  @take_stock()
  true
}

// Returns false, and changes nothing, if the room can't be broken up as things stand.
pub fn Lecture.break_up(edit self, room: RoomId) -> Bool {
  claim result == breakups.is_allowed(old @roster, room)
  claim if result {
    identical(@roster, (old @roster).after_break_up(room))
  } else {
    identical(self, old self)
  }

  claim if (old self).follows_script() { @follows_script() }
  claim if (old self).has_taken_stock() { @has_taken_stock() }

  // A raised hand or a silence ends for those who go to the lobby, and nothing else about anyone
  // changes.
  claim every id, person in old @people {
    @people[id]
      == if old @roster.students[id].place == :room(room) and @roster.students[id].place == :lobby {
        Person { ..person, is_silent: false, has_hand_up: false }
      } else {
        person
      }
  }

  if not breakups.is_allowed(@roster, room) { return false }
  after = @roster.after_break_up(room)
  for id, student in @roster.students {
    if student.place == :room(room) and after.students[id].place == :lobby { @people[id].settle() }
  }

  @roster = after
  @report(:broken_up(room))
  @take_stock()
  true
}

// An assistant has answered every question in the room, and got everyone talking.
pub fn Lecture.help(edit self, room: RoomId) {
  claim identical(self, Lecture { ..old self, people: @people, troubles: @troubles, news: @news })
  claim if (old self).has_taken_stock() { @has_taken_stock() }

  if not @roster.has_work_left(room) { return }
  for id in @members(room) { @people[id].settle() }
  @report(:helped(room))
  @take_stock()
}

// Brings each room's record up to date, after anything has changed.
fn Lecture.take_stock(edit self) {
  claim @has_taken_stock()
  claim identical(self, Lecture { ..old self, troubles: @troubles })

  for room in 0..@troubles.size {
    status = @status(room)
    edit trouble = @troubles[room]
    trouble.broken_since = if status == :broken { trouble.broken_since else @now } else { none }
    if status is not :stuck | :broken { trouble.seconds_lost = 0 }
  }
}

// Credit is given at once, since a student may drop out before the tick is over.
fn celebrate(edit people: List<Person>, finishers: [StudentId]) {
  claim people.size == old people.size
  claim every id, person in old people {
    people[id].has_finished == (person.has_finished or finishers.has(id))
  }

  for id in finishers {
    people[id].settle()
    people[id].has_finished = true
  }
}

fn Lecture.report(edit self, event: Event) { @news.push(News { at: @now, event }) }
