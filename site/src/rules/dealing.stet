// Who starts in which room, and with which part.
import ./parts { Part }
import ./setup { Setup }

// A room's first students hold one part each, in order. Its spares take the parts in turn, carrying
// on from the previous room's.
pub fn deal(setup: Setup) -> List<List<Part>> {
  parts = setup.parts.size
  var groups = List<List<Part>>(), turn: Part = 0
  for room in 0..setup.room_count() {
    var group: List<Part> = List.filled_by(parts, part => part)
    while group.size < setup.room_size(room) {
      group.push(turn)
      turn = if turn + 1 < parts { turn + 1 } else { 0 }
    }

    groups.push(group)
  }

  groups
}
