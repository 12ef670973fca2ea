// How much a repair would disturb the class, which is what the search means by its price.
part of planner

// Repairs are compared by the work that they lose, and these are added to that. They're in
// hundredths of a percent of the exercise, so they weigh the same however long it is.
const price_of_uprooting = 150
const price_of_silence = 500

// A proposal that's already on screen gets this much off, so that it isn't swapped for one that's
// barely better while the instructor is reading it.
const loyalty_discount = 200

fn Draft.price(self, repair: Repair) -> Int {
  upheaval = match repair {
    // Leaving the lobby is a gain, and not an upheaval.
    :move(id, _) if @roster.students[id].place == :lobby => -price_of_uprooting
    :move(id, _) => price_of_uprooting + if @brings_silence(id) { price_of_silence } else { 0 }
    :merge(from, _) => price_of_uprooting * @roster.headcount(from)
  }

  lost = match repair {
    :move(id, _) => work_lost_with(@lecture.roster, id)
    :merge(_, _) => work_lost(@lecture.roster, repair)
  }

  discount = if @shown.any(it => it.leads_to(repair)) { loyalty_discount } else { 0 }
  lost + (upheaval - discount) * @roster.terms.whole_exercise() / 10_000
}

// Whether this student is silent, or would leave their part to others who all are.
fn Draft.brings_silence(self, id: StudentId) -> Bool {
  if @lecture.people[id].is_silent { return true }
  student = @roster.students[id]
  room = student.room() else return false
  @roster.has_work_left(room) and not @roster.students_at(student.place).any(other => {
    other != id
      and @roster.students[other].part == student.part
      and not @lecture.people[other].is_silent
  })
}

// Whether this is the repair that's proposed, or a move that it makes space for.
fn Proposal.leads_to(self, repair: Repair) -> Bool {
  @repair == repair or @keeps.any(id => repair == :move(id, :room(@room)))
}
