// Where everything goes on the floor, in the drawing's own units.
import ../rules/roster { Place, RoomId, StudentId }
import ../rules/scene { Scene }
import ../rules/setup { standard }
import ./seats

pub const cell_width = 128.0
pub const cell_height = 104.0

// The middle of a room's puzzle, from the corner of its cell.
pub const table = Point { x: 64.0, y: 53.0 }

const head_spacing = 19.0

pub data Point { x: F64, y: F64 }
pub data Box { x: F64, y: F64, width: F64, height: F64 }

// The rooms are in a grid, with a tray for the lobby and one for those who are offline below it.
pub data Layout { columns: Size } where columns >= 4

pub fn Layout.for_window(width: Int) -> Layout {
  Layout { columns: if width < 640 { 4 } else { 8 } }
}

pub fn Layout.width(self) -> F64 { F64(@columns) * cell_width }

pub fn Layout.height(self) -> F64 { @grid_height() + @tray_height() }

fn Layout.grid_height(self) -> F64 { F64(standard.room_count().ceil_div(@columns)) * cell_height }

fn Layout.tray_rows(self) -> Size {
  if @columns < 8 { 4 } else { 2 }
}

fn Layout.tray_height(self) -> F64 { 34.0 + F64(@tray_rows()) * head_spacing }

pub fn Layout.box(self, place: Place) -> Box {
  lobby_width = @width() / 4.0
  tray = Box { x: 0.0, y: @grid_height(), width: lobby_width, height: @tray_height() }
  match place {
    :lobby => tray
    :offline(_) => Box { ..tray, x: lobby_width, width: @width() - lobby_width }
    :room(room) => Box {
      x: F64(room % @columns) * cell_width,
      y: F64(room / @columns) * cell_height,
      width: cell_width,
      height: cell_height,
    }
  }
}

pub fn Layout.room_at(self, point: Point) -> RoomId? {
  if not (0.0 <= point.x < @width() and 0.0 <= point.y < @grid_height()) { return none }
  column = try (point.x / cell_width).floor().to_int()
  row = try (point.y / cell_height).floor().to_int()
  RoomId.of(row * @columns + column)
}

// Turns a point in the window into one on the floor, which is centered in its frame at whatever
// scale fits.
pub fn Layout.from_window(self, point: Point, frame: Box) -> Point {
  scale = min(frame.width / @width(), frame.height / @height())
  Point {
    x: (point.x - frame.x - frame.width / 2.0) / scale + @width() / 2.0,
    y: (point.y - frame.y - frame.height / 2.0) / scale + @height() / 2.0,
  }
}

pub fn Layout.table_of(self, room: RoomId) -> Point {
  box = @box(:room(room))
  Point { x: box.x + table.x, y: box.y + table.y }
}

pub fn Layout.position(self, scene: Scene, id: StudentId) -> Point {
  student = scene.students[id]
  match student.place {
    :lobby => @in_tray(student.place, scene.lobby(), id)
    :offline(_) => @in_tray(student.place, scene.offline(), id)
    :room(room) => @seat(scene, room, scene.rooms[room].members, id)
  }
}

// Where this student would sit, if these were the students in the room.
pub fn Layout.seat(self, scene: Scene, room: RoomId, members: [StudentId], id: StudentId) -> Point {
  rank = members.find(id) else panic("the student is one of the members")
  seat =
    seats.seating(scene.terms.parts.size, members.map(member => scene.students[member].part))[rank]
  middle = @table_of(room)
  Point { x: middle.x + seat.x, y: middle.y + seat.y }
}

// A tray fills row by row, and its rows close up when they'd otherwise overflow.
fn Layout.in_tray(self, place: Place, everyone: [StudentId], id: StudentId) -> Point {
  box = @box(place)
  span = box.width - 42.0
  roomy = (span / head_spacing).to_int_clamped(1, 1000) + 1
  per_row = max(roomy, everyone.size.ceil_div(@tray_rows()))
  rank = everyone.count(other => other < id)
  Point {
    x: box.x + 21.0 + F64(rank % per_row) * span / F64(per_row - 1),
    y: box.y + 36.0 + F64(rank / per_row) * head_spacing,
  }
}
