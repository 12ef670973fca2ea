// The list as it's built up. Each step asks it what can still be offered, and adds to it.
part of planner

// The proposals so far, and the roster as it would be if they were all approved.
type Draft {
  lecture: read Lecture,
  shown: [Proposal],
  declined: [Repair],
  roster: Roster,
  proposals: List<Proposal> = [],
}
  claim @roster.terms == @lecture.roster.terms
  claim @roster.students.size == @lecture.roster.students.size
  claim @roster.rooms.size == @lecture.roster.rooms.size
  claim if @proposals.is_empty() { identical(@roster, @lecture.roster) }
  claim every proposal in @proposals {
    is_allowed(@lecture.roster, proposal.repair) and not proposal.repair.is_among(@declined)
  }
  claim if @proposals.first() is some(first) {
    leaves_spare(@lecture.roster, [first.repair], first.keeps)
  }

fn Draft.can_offer(self, repair: Repair) -> Bool {
  claim if result {
    is_allowed(@lecture.roster, repair) and not repair.is_among(@declined)
  }

  claim if @proposals.is_empty() {
    result == (is_allowed(@lecture.roster, repair) and not repair.is_among(@declined))
  }

  plan = plan_of(@proposals)
  not repair.is_among(@declined)
    and can_join(@lecture.roster, plan, repair)
    and can_keep(@lecture.roster, plan + [repair], kept_by(@proposals))
}

fn Draft.add(edit self, proposal: Proposal) {
  proved require is_allowed(@lecture.roster, proposal.repair)
    and not proposal.repair.is_among(@declined)
  proved require if @proposals.is_empty() {
    leaves_spare(@lecture.roster, [proposal.repair], proposal.keeps)
  }

  claim @extends(old self)
  claim if old @proposals.is_empty() { @proposals == [proposal] }

  if @roster.repair(proposal.repair) { @proposals.push(proposal) }
}

fn Draft.is_showing(self, repair: Repair) -> Bool { @shown.any(it => it.repair == repair) }

fn Draft.is_moving(self, id: StudentId) -> Bool {
  @roster.students[id].place != @lecture.roster.students[id].place
}

fn Draft.is_merging(self, room: RoomId) -> Bool {
  @proposals.any(it => it.purpose == :merges and it.is_about(room))
}

fn Draft.is_receiving(self, room: RoomId) -> Bool {
  @proposals.any(it => it.repair.moves_into(room))
}

fn Draft.needs_seat(self, id: StudentId) -> Bool {
  @lecture.roster.students[id].place == :lobby and not @lecture.people[id].has_finished
}
