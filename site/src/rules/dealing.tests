import ./helpers { market }
import ./setup { Settings, standard }

fn rooms_of(setup: Setup) -> List<Text> {
  deal(setup).map(group => group.map(part => setup.parts[part].first_bytes(1)).join(""))
}

test "137 students with three parts make one room of five and 33 of four" {
  rooms = rooms_of(market)
  expect rooms.map(room => room.size) == [5] + List.filled(33, 4)
  expect rooms[..3] == ["BSRBS", "BSRR", "BSRB"] and rooms[33] == "BSRS"
  expect "BSR".bytes.map(letter => rooms.join("").bytes.count(it => it == letter)) == [46, 46, 45]
}

test "leftover students go round the rooms again, if there are seats for them" {
  debate = Settings { ..standard, students: 11, parts: ["Pro", "Con"], group_size: 4, seats: 6 }
  expect rooms_of(debate) == ["PCPCPC", "PCPCP"]
  expect not Settings { ..debate, seats: 5 }.is_acceptable()
}

test "every class is dealt as if by hand, and refused just when that would go wrong" {
  (parts, group_size) = (each(2..=6), each(2..=10))
  if group_size < parts { return }
  names = List.filled_by(parts, part => "{part}")
  for students in 4..=300 {
    var sizes = List.filled(students / group_size, group_size)
    if not sizes.is_empty() {
      for leftover in 0..students % group_size { sizes[leftover % sizes.size] += 1 }
    }

    for seats in group_size..=10 {
      settings = Settings { ..standard, students, parts: names, group_size, seats }
      expect settings.is_acceptable() == (1 <= sizes.size <= 60 and sizes.all(it => it <= seats))
    }

    groups = deal(
      Setup.of(Settings { ..standard, students, parts: names, group_size, seats: 10 }) else continue
    )
    expect groups.map(group => group.size) == sizes
    expect groups.all(group => group[..parts] == List.filled_by(parts, part => part))
    spares = groups.flat_map(group => group[parts..].map(part => part))
    expect spares == List.filled_by(spares.size, turn => turn % parts)
  }
}
