import ../rules/helpers { lecture_of }
import ../rules/script { Happening }
import ../rules/staff { Staff }

fn Box.holds(self, point: Point) -> Bool {
  radius = 8.0
  @x + radius <= point.x <= @x + @width - radius and @y + radius <= point.y <= @y + @height - radius
}

test "each student has a spot of their own inside their room or tray, however crowded it is" {
  layout = Layout { columns: each(4, 8) }
  drops = List.filled_by(90, id => (5, Size(id + 110), Happening.drops))
  var lecture = lecture_of("MMMMMMM TTTTTTT MTLWLWW " + "MTLW".repeat(45), drops)
  lecture.tick()
  scene = Scene(lecture, Staff())
  spots = scene.students.map(student => layout.position(scene, student.id))
  for student in scene.students {
    expect layout.box(student.place).holds(spots[student.id])
    expect spots.count(spot => spot == spots[student.id]) == 1
  }
}
