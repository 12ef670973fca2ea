// Who starts in which room, and with which part.
import ./parts { Part }
import ./setup { Setup }

// A room's first students hold one part each, in order. Its spares take the parts in turn, carrying
// on from the previous room's.
pub fn deal(setup: Setup) -> List<List<Part>> {
  spec class = result.flat_map(group => group)
  claim result.size == setup.room_count() and 1 <= result.size <= 60
  claim class.size == setup.students
  claim every room, group in result {
    group.size == setup.room_size(room)
      and setup.group_size <= group.size <= setup.seats
      and every part in 0..setup.parts.size { group[part] == part }
  }

  claim every a in 0..setup.parts.size {
    every b in 0..setup.parts.size { holders(class, a) <= holders(class, b) + 1 }
  }

  (parts, rooms) = (setup.parts.size, setup.room_count())
  var groups = List<List<Part>>(), turn: Part = 0
  for room in 0..rooms {
    invariant groups.flat_map(it => it).size
      == room * (setup.students / rooms) + min(room, setup.students % rooms)
    invariant turn < parts and is_even(groups.flat_map(it => it), parts, 0, turn)

    groups.push(deal_room(parts, setup.room_size(room), edit turn))
  }

  groups
}

fn deal_room(parts: Size, size: Size, edit turn: Part) -> List<Part> {
  proved require turn < parts <= size
  claim result.size == size and every part in 0..parts { result[part] == part }
  claim turn < parts and is_even(result, parts, old turn, turn)

  var group: List<Part> = List.filled_by(parts, part => part)
  prove every part in 0..parts { holders(group, part) == 1 }
  while group.size < size {
    // Each spare evens up the part whose turn it is.
    invariant turn < parts and is_even(group, parts, old turn, turn)

    group.push(turn)
    turn = if turn + 1 < parts { turn + 1 } else { 0 }
  }

  group
}

spec fn holders(dealt: [Part], part: Int) -> Int { dealt.count_of(part) }

// Every part has as many holders, except for one more in those that the turn has moved past.
spec fn is_even(dealt: [Part], parts: Int, first_turn: Int, turn: Int) -> Bool {
  every part in 0..parts {
    holders(dealt, part) + Int(part < first_turn) - Int(part < turn)
      == holders(dealt, 0) + Int(0 < first_turn) - Int(0 < turn)
  }
}
