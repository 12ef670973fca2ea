// Each student holds one part of the exercise, and a room needs them all.
import unicode

// A part is known by its position in the exercise's list of them.
pub type Part = Size

// What a part is called, and the letter or digit that marks its holders.
pub data Label { name: Text, mark: Text }

// The standard exercise is to trace an outbreak to its source, from four pieces of evidence.
pub const standard_parts: List<Text> = ["Map", "Timeline", "Lab", "Witness"]

pub fn Label.new(name: Str) -> Label {
  var mark = ""
  for letter in unicode.first_graphemes(name, 1).chars {
    mark.push_char(unicode.upper_char(letter))
  }

  Label { name, mark }
}

expect ["map", "2nd", "élan", "e\u{301}lan", "ßeta", ""].map(name => Label(name).mark)
  == ["M", "2", "É", "E\u{301}", "ß", ""]
