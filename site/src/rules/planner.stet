// Finds the repairs that disturb the class least. `search` drafts the list in three steps:
//
// 1. Each broken room is mended, by moves or a merger. Failing that, it makes space.
// 2. Empty rooms are refilled from the lobby, if someone there would otherwise be left stranded.
// 3. The rest of the lobby is seated.
//
// Claims hold each search for a spare, a merger or a way out to the cheapest that's left, in the
// terms of proofs/planner.stet. That the repairs can all be offered together isn't proved of the
// search, so `propose` checks each against the rules in plans.stet.
import ./lecture { Lecture }
import ./parts { Part }
import ./plans { can_join, can_keep, is_sound, leaves_spare }
import ./promises {
  can_be_mended, can_be_refilled, can_be_seated, disturbs_nobody_kept, is_first_in_line,
  is_not_idle,
}
import ./repairs { Repair, is_allowed, takes_only_holder, work_lost, work_lost_with }
import ./roster { RoomId, Roster, StudentId }

part planner/draft, planner/prices
part planner/mending, planner/making_space, planner/refilling, planner/seating
part proofs/planner

pub type Purpose = fills_gap | merges | makes_space | refills | seats_from_lobby

// `room` is the one that the repair is for. Only the instructor sends anyone to the lobby.
pub data Proposal {
  key repair: Repair,
  purpose: Purpose,
  room: RoomId,
  // Those whom it makes space for, one for each missing part. No other proposal may disturb them.
  keeps: List<StudentId> = [],
} where repair is not :move(_, :lobby)

pub fn Proposal.is_about(self, room: RoomId) -> Bool { @room == room or @repair.merges(room) }

pub fn kept_by(proposals: [Proposal]) -> List<StudentId> {
  proposals.flat_map(proposal => proposal.keeps)
}

pub fn plan_of(proposals: [Proposal]) -> List<Repair> { proposals.map(proposal => proposal.repair) }

// `shown` is the list that's on screen now, and `declined` has the repairs that are set aside.
pub fn propose(
  lecture: Lecture,
  shown: [Proposal] = [],
  declined: [Repair] = [],
) -> List<Proposal> {
  claim every proposal in result { is_allowed(lecture.roster, proposal.repair) }
  claim every proposal in result { not takes_only_holder(lecture.roster, proposal.repair) }
  claim is_sound(lecture.roster, plan_of(result))
  claim disturbs_nobody_kept(lecture.roster, result)
  claim every proposal in result { not proposal.repair.is_among(declined) }
  claim is_not_idle(lecture, declined, result)

  var offered = List<Proposal>()
  found = search(lecture, shown, declined)
  for at, proposal in found {
    invariant offered.first() == found[..at].first()
    invariant is_sound(lecture.roster, plan_of(offered))
    invariant disturbs_nobody_kept(lecture.roster, offered)

    longer = offered + [proposal]
    if not proposal.repair.is_among(declined)
        and can_join(lecture.roster, plan_of(offered), proposal.repair)
        and can_keep(lecture.roster, plan_of(longer), kept_by(longer)) {
      prove every it in longer {
        every id in it.keeps { kept_by(longer).has(id) }
      }

      offered = longer
    }
  }

  offered
}

fn search(lecture: Lecture, shown: [Proposal], declined: [Repair]) -> List<Proposal> {
  claim is_not_idle(lecture, declined, result)
  claim if result.first() is some(first) {
    is_allowed(lecture.roster, first.repair)
      and not first.repair.is_among(declined)
      and leaves_spare(lecture.roster, [first.repair], first.keeps)
  }

  var draft = Draft { lecture, shown, declined, roster: lecture.roster }

  // The rooms that have waited longest come first, and get the first pick of the spares.
  rooms = lecture.broken_rooms()
  for at, room in rooms {
    invariant if draft.proposals.first() is some(first) { rooms[..at].has(first.room) }
    invariant every done in rooms[..at] {
      if can_be_mended(lecture.roster, declined, done) {
        is_first_in_line(lecture, draft.proposals, done)
      }
    }

    draft.mend(room)
  }

  // Seating the lobby is tried on a copy of the draft. If that would leave someone stranded, an
  // empty room is refilled first, and it's tried again.
  spec mended = draft
  loop {
    invariant draft.extends(mended)

    proposals = draft.with_lobby_seated()
    unseated = left_unseated(lecture, proposals)
    if unseated.is_empty() { return proposals }
    crew = draft.best_crew(unseated) else return proposals
    draft.refill(crew)
  }
}
