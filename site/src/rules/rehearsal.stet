// The lecture together with the console's advice on it. Everything that the instructor can do is a
// method here.
import ./attendance { after_cues }
import ./lecture { Lecture, tick_seconds }
import ./planner { Proposal }
import ./promises { disturbs_nobody_kept, is_not_idle, is_same_offer }
import ./repairs { Repair, is_allowed, takes_only_holder }
import ./roster { RoomId, StudentId, place_after }
import ./scene { Scene }
import ./script { Script }
import ./staff { Staff }
import ./breakups
import ./plans

pub const decline_seconds = 60

data Declined { repair: Repair, until: Int }

pub type Rehearsal {
  pub readonly lecture: Lecture,
  pub readonly staff: Staff,
  pub readonly proposals: List<Proposal> = [],
  declined: List<Declined> = [],
  is_called_back: Bool = false,
}
  // The brief's rule: no proposal takes away a room's only holder of a part that it needs.
  claim every proposal in @proposals { not takes_only_holder(@lecture.roster, proposal.repair) }
  // The proposals are never out of date, and can be approved in any order.
  claim every proposal in @proposals { is_allowed(@lecture.roster, proposal.repair) }
  claim plans.is_sound(@lecture.roster, planner.plan_of(@proposals))
  // The list isn't empty while there's something to propose, and disturbs no student who's kept.
  claim is_not_idle(@lecture, @declined.map(it => it.repair), @proposals)
  claim disturbs_nobody_kept(@lecture.roster, @proposals)
  // Nothing that's set aside is proposed.
  claim every proposal in @proposals {
    every it in @declined { not is_same_offer(it.repair, proposal.repair) }
  }
  // Whatever the instructor does, students drop out and come back just when the script says.
  claim @lecture.follows_script()
  claim @lecture.has_taken_stock()
  claim @staff.assignments.size == @lecture.script.terms.assistants

pub fn Rehearsal.new(take script: Script) -> Rehearsal {
  claim not result.is_called_back

  lecture = Lecture(script)
  proposals = advice(lecture, [], [])
  staff = Staff(lecture.script.terms.assistants)
  Rehearsal { lecture, staff, proposals }
}

pub fn Rehearsal.is_over(self) -> Bool { @is_called_back or @lecture.is_over() }

pub fn Rehearsal.scene(self) -> Scene { Scene(@lecture, @staff) }

// The broken rooms that no proposal is about.
pub fn Rehearsal.unmendable_rooms(self) -> List<RoomId> {
  @lecture.broken_rooms().filter(room => not @proposals.any(it => it.is_about(room)))
}

pub fn Rehearsal.unseated_students(self) -> List<StudentId> {
  planner.left_unseated(@lecture, @proposals)
}

pub fn Rehearsal.tick(edit self) {
  claim @lecture.now == old @lecture.now + if (old self).is_over() { 0 } else { tick_seconds }
  claim if (old self).is_over() { identical(self, old self) }
  claim @is_called_back == old @is_called_back
  claim @lecture.script == old @lecture.script
  claim @lecture.keeps_credit(old @lecture) and @lecture.earns_credit(old @lecture)
  claim @lecture.roster.only_advances(old @lecture.roster)
  claim @lecture.roster.students == after_cues(
    old @lecture.roster,
    @lecture.script.cues[old @lecture.next_cue..@lecture.next_cue],
  )

  if @is_over() { return }
  @lecture.tick()
  @staff.end_visits(edit @lecture)
  now = @lecture.now
  @declined.retain(it => it.until > now)
  @proposals = advice(@lecture, @proposals, @declined)
}

// Makes a repair, whether it was proposed or is the instructor's own idea.
pub fn Rehearsal.repair(edit self, repair: Repair) -> Bool {
  claim result == (not (old self).is_over() and is_allowed(old @lecture.roster, repair))
  claim if not result { identical(self, old self) }
  claim @is_called_back == old @is_called_back
  claim if result {
    every id, student in old @lecture.roster.students {
      @lecture.roster.students[id].place == place_after(repair, id, student.place)
    }
  }

  claim if result { @lecture.roster.has_paid_for(repair, old @lecture.roster) }
  claim @lecture.roster.keeps_parts(old @lecture.roster)
  claim @lecture.keeps_credit(old @lecture) and @lecture.earns_credit(old @lecture)

  if @is_over() or not is_allowed(@lecture.roster, repair) { return false }
  _ = @lecture.repair(repair)
  @staff.end_visits(edit @lecture)
  @proposals = advice(@lecture, @proposals, @declined)
  true
}

pub fn Rehearsal.can_break_up(self, room: RoomId) -> Bool {
  not @is_over() and breakups.is_allowed(@lecture.roster, room)
}

pub fn Rehearsal.break_up(edit self, room: RoomId) -> Bool {
  claim result == (not (old self).is_over() and breakups.is_allowed(old @lecture.roster, room))
  claim if not result { identical(self, old self) }
  claim @is_called_back == old @is_called_back
  claim if result {
    identical(@lecture.roster, (old @lecture.roster).after_break_up(room))
  }

  claim if result { not @staff.is_visiting(room) }
  claim @lecture.keeps_credit(old @lecture) and @lecture.earns_credit(old @lecture)

  // It strands nobody, and sets no other room back.
  claim every id in 0..@lecture.people.size {
    if @lecture.standing(id) == :stranded { (old @lecture).standing(id) == :stranded }
  }

  claim @lecture.standing_count(:stranded) <= (old @lecture).standing_count(:stranded)
  claim breakups.spares_other_rooms(old @lecture.roster, @lecture.roster, room)

  if not @can_break_up(room) { return false }
  _ = @lecture.break_up(room)
  @staff.end_visits(edit @lecture)
  @proposals = advice(@lecture, @proposals, @declined)
  true
}

// Approves just the proposals that are showing, and not any that follow from them.
pub fn Rehearsal.approve_all(edit self) {
  claim @is_called_back == old @is_called_back

  // Each student who was kept is still where they were, and can still be spared.
  claim every proposal in old @proposals {
    every id in proposal.keeps {
      @lecture.roster.students[id] == old @lecture.roster.students[id]
        and not takes_only_holder(@lecture.roster, :move(id, :room(proposal.room)))
    }
  }

  spec before = @lecture.roster
  spec plan = planner.plan_of(@proposals)
  for proposal in copy @proposals {
    invariant @lecture.roster.students.size == before.students.size
    invariant every room: RoomId {
      if @lecture.roster.has_work_left(room) { before.has_work_left(room) }
    }

    invariant every id, student in before.students {
      if every repair in plan { place_after(repair, id, student.place) == student.place } {
        @lecture.roster.students[id] == student
      }
    }

    _ = @repair(proposal.repair)
  }
}

pub fn Rehearsal.decline(edit self, repair: Repair) {
  claim identical(self, Rehearsal { ..old self, proposals: @proposals, declined: @declined })
  claim every proposal in @proposals { not is_same_offer(repair, proposal.repair) }

  @declined.push(Declined { repair, until: @lecture.now + decline_seconds })
  @proposals = advice(@lecture, @proposals, @declined)
}

pub fn Rehearsal.send_assistant(edit self, room: RoomId) -> Bool {
  claim identical(self, Rehearsal { ..old self, staff: @staff })
  claim result
    == (not @is_over()
      and (old @staff).is_waiting(@lecture, room)
      and (old @staff).free_count() > 0)

  not @is_over() and @staff.send(@lecture, room)
}

// Sends each free assistant to the most stuck room that's left.
pub fn Rehearsal.send_assistants(edit self) {
  claim identical(self, Rehearsal { ..old self, staff: @staff })

  // A room is left waiting only if everyone is busy, and nobody went to a room that's less stuck.
  claim if not @is_over() {
    every left in 0..@lecture.roster.rooms.size {
      if @staff.is_waiting(@lecture, left) {
        @staff.free_count() == 0 and every room in 0..@lecture.roster.rooms.size {
          if @staff.is_visiting(room) and not (old @staff).is_visiting(room) {
            @lecture.troubles[room].seconds_lost >= @lecture.troubles[left].seconds_lost
          }
        }
      }
    }
  }

  waiting = @staff.waiting_rooms(@lecture)
  for at, room in waiting {
    invariant every other: RoomId {
      @staff.is_visiting(other) == ((old @staff).is_visiting(other) or waiting[..at].has(other))
    }

    if not @send_assistant(room) { return }
  }
}

// Each of the other methods claims to leave this flag alone.
pub fn Rehearsal.call_back(edit self) { @is_called_back = true }

fn advice(lecture: Lecture, shown: [Proposal], declined: [Declined]) -> List<Proposal> {
  planner.propose(lecture, shown: shown, declined: declined.map(it => it.repair))
}
