import ./parts { Part }
import ./roster { Roster }

// Builds a class from a word for each room, with a letter for each student, as in "MTLW MTL".
// Students are numbered from 0 in the order of the letters.
pub fn class_of(rooms: Str) -> Roster { Roster(rooms.words().list().map(word => parts_of(word))) }

fn parts_of(word: Str) -> List<Part> {
  word.bytes.map(letter => {
    Part.all.first_where(part => part.letter[0] == letter) else panic("no part has this letter")
  })
}
