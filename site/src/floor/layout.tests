import ../rules/helpers { lecture_of }
import ../rules/script { Happening }
import ../rules/staff { Staff }

fn Box.holds(self, point: Point) -> Bool {
  radius = 8.0
  @x + radius <= point.x <= @x + @width - radius and @y + radius <= point.y <= @y + @height - radius
}

test "each student has a spot of their own inside their room or tray, however crowded it is" {
  layout = Layout { columns: each(4, 8) }
  drops = List.filled_by(90, id => (5, Size(id + 110), Happening.drops))
  var lecture = lecture_of("MMMMMMM TTTTTTT MTLWLWW " + "MTLW".repeat(45), drops)
  lecture.tick()
  scene = Scene(lecture, Staff(3))
  spots = scene.students.map(student => layout.position(scene, student.id))
  for student in scene.students {
    expect layout.box(student.place).holds(spots[student.id])
    expect spots.count(spot => spot == spots[student.id]) == 1
  }
}

test "a point in the window finds its room, when the floor has margins at its sides" {
  layout = Layout { columns: 8 }

  // The floor is 1024 by 592, so here it's at half scale, and starts 44 from the frame's left.
  frame = Box { x: 10.0, y: 20.0, width: 600.0, height: 296.0 }
  points = [(53.0, 21.0), (55.0, 21.0), (119.0, 73.0), (565.0, 279.0), (565.0, 281.0)]
  rooms = points.map(((x, y)) => layout.room_at(layout.from_window(Point { x, y }, frame)))
  expect rooms == [none, 0, 9, 39, none]
}
