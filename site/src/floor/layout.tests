import ../rules/helpers { lecture_of }
import ../rules/script { Happening }
import ../rules/staff { Staff }

fn Box.holds(self, point: Point) -> Bool {
  radius = seats.head_radius + 3.0
  @x + radius <= point.x <= @x + @width - radius and @y + radius <= point.y <= @y + @height - radius
}

test "each student has a spot of their own inside their room or tray, however crowded it is" {
  drops = List.filled_by(90, id => (5, Size(id + 110), Happening.drops))
  var lecture = lecture_of("MMMMMMM TTTTTTT MTLWLWW " + "MTLW".repeat(45), drops)
  lecture.tick()
  scene = Scene(lecture, Staff(3))
  layout = Layout.for_window(each(320, 390, 920, 1366), 768, scene)
  spots = scene.students.map(student => layout.position(scene, student.id))
  for student in scene.students {
    expect layout.box(student.place).holds(spots[student.id])
    own = spots[student.id]
    expect spots.count(spot => (spot.x - own.x).hypot(spot.y - own.y) < 2.0 * seats.head_radius)
      == 1
  }
}

test "a point in the window finds its room, when the floor has margins at its sides" {
  layout = Layout { rooms: 40, columns: 8, tray_rows: 2 }

  // The floor is 1024 by 592, so here it's at half scale, and starts 44 from the frame's left.
  frame = Box { x: 10.0, y: 20.0, width: 600.0, height: 296.0 }
  points = [(53.0, 21.0), (55.0, 21.0), (119.0, 73.0), (565.0, 279.0), (565.0, 281.0)]
  places = points.map(((x, y)) => layout.place_at(layout.from_window(Point { x, y }, frame)))
  expect places == [none, :room(0), :room(9), :room(39), none]
}

fn layout_for(rooms: Size, width: Int, height: Int) -> Layout {
  Layout.for_window(width, height, Scene(lecture_of("MTLWM ".repeat(rooms), []), Staff(3)))
}

test "the rooms are as large as fits the window, and scroll where they'd be tiny" {
  shapes = [(40, 1366, 768), (60, 1366, 768), (4, 1366, 768), (40, 920, 700), (60, 390, 800)].map(
    ((rooms, width, height)) => layout_for(rooms, width, height)
  )
  expect shapes.map(it => (it.columns, it.scrolls))
    == [(8, false), (10, false), (4, false), (5, true), (4, true)]
}

test "a point finds just the room or lobby that's drawn there, however many rooms there are" {
  layout = layout_for(each(1, 2, 7, 33, 60), each(320, 1366), 768)
  places = List.filled_by(layout.rooms, room => Place.room(room)) + [Place.lobby]
  for x in -10..1400 by 31 {
    for y in -10..2200 by 47 {
      point = Point { x: F64(x), y: F64(y) }
      drawn = places.first_where(place => {
        box = layout.box(place)
        box.x <= point.x < box.x + box.width and box.y <= point.y < box.y + box.height
      })

      expect layout.place_at(point) == drawn
    }
  }
}
