// Where everything goes on the floor, in the drawing's own units.
import ../rules/roster { OnlinePlace, Place, RoomId, StudentId }
import ../rules/scene { Scene }
import ./seats

pub const cell_width = 128.0
pub const cell_height = 104.0

// The middle of a room's puzzle, from the corner of its cell.
pub const table = Point { x: 64.0, y: 53.0 }

const head_spacing = 19.0
const tray_margin = 21.0

// The trays' titles need this much width.
const fewest_columns = 3

// Rather than shrink further, and be hard to read, the floor scrolls.
const smallest_scale = 0.72
pub const largest_scale = 1.8

pub data Point { x: F64, y: F64 }
pub data Box { x: F64, y: F64, width: F64, height: F64 }

// The rooms are in a grid, with a tray for the lobby and one for those who are offline below it. A
// floor that doesn't scroll is scaled to fit its frame.
pub data Layout { rooms: Size, columns: Size, tray_rows: Size, scrolls: Bool = false }
  where columns >= fewest_columns

pub fn Layout.for_window(width: Int, height: Int, scene: Scene) -> Layout {
  // These allow for the panel, the figures and the news, as style.css places them.
  across = F64(width - if width < 900 { 16 } else { 388 })
  down = F64(height - if width < 1200 { 260 } else { 200 })
  widest = min(
    (across / cell_width / smallest_scale).to_int_clamped(fewest_columns, 1000),
    max(scene.rooms.size, fewest_columns),
  )

  var choices = List<Layout>()
  for columns in fewest_columns..=widest {
    layout = Layout.with_columns(columns, scene)
    if width >= 900 and layout.scale(across, down) >= smallest_scale { choices.push(layout) }
  }

  best = choices.min_by(
    it => (-(it.scale(across, down) * 100.0).to_int_clamped(0, 1000), it.gaps())
  ) else Layout { ..Layout.with_columns(widest, scene), scrolls: true }
  best.with_trays_for(scene.lobby().size, scene.offline().size)
}

// The trays start with room for three eighths of the class to be offline, so they seldom grow.
fn Layout.with_columns(columns: Size, scene: Scene) -> Layout {
  Layout { rooms: scene.rooms.size, columns, tray_rows: 2 }.with_trays_for(
    0,
    scene.students.size * 3 / 8,
  )
}

fn Layout.with_trays_for(self, waiting: Size, offline: Size) -> Layout {
  rows = max(waiting.ceil_div(@per_row(:lobby)), offline.ceil_div(@per_row(:offline(none))))
  Layout { ..self, tray_rows: max(@tray_rows, rows) }
}

fn Layout.scale(self, across: F64, down: F64) -> F64 {
  min(min(across / @width(), down / @height()), largest_scale)
}

fn Layout.rows(self) -> Size { @rooms.ceil_div(@columns) }

fn Layout.gaps(self) -> Size { @rows() * @columns - @rooms }

pub fn Layout.width(self) -> F64 { F64(@columns) * cell_width }

pub fn Layout.height(self) -> F64 { @grid_height() + @tray_height() }

fn Layout.grid_height(self) -> F64 { F64(@rows()) * cell_height }

fn Layout.tray_height(self) -> F64 { 34.0 + F64(@tray_rows) * head_spacing }

// Rooms that don't fill one row are centered.
fn Layout.indent(self) -> F64 { F64(max(@columns - @rooms, 0)) * cell_width / 2.0 }

pub fn Layout.box(self, place: Place) -> Box {
  lobby_width = @width() / 4.0
  tray = Box { x: 0.0, y: @grid_height(), width: lobby_width, height: @tray_height() }
  match place {
    :lobby => tray
    :offline(_) => Box { ..tray, x: lobby_width, width: @width() - lobby_width }
    :room(room) => Box {
      x: @indent() + F64(room % @columns) * cell_width,
      y: F64(room / @columns) * cell_height,
      width: cell_width,
      height: cell_height,
    }
  }
}

// The room or the lobby that's drawn at this point, if any is.
pub fn Layout.place_at(self, point: Point) -> OnlinePlace? {
  if @box(:lobby).contains(point) { return :lobby }
  x = point.x - @indent()
  if not (0.0 <= x < @width() and 0.0 <= point.y < @grid_height()) { return none }
  column = try (x / cell_width).floor().to_int()
  row = try (point.y / cell_height).floor().to_int()
  room = row * @columns + column
  if room < @rooms { :room(room) } else { none }
}

fn Box.contains(self, point: Point) -> Bool {
  @x <= point.x < @x + @width and @y <= point.y < @y + @height
}

// Turns a point in the window into one on the floor, which is centered in its frame at whatever
// scale fits.
pub fn Layout.from_window(self, point: Point, frame: Box) -> Point {
  scale = min(frame.width / @width(), frame.height / @height())
  Point {
    x: (point.x - frame.x - frame.width / 2.0) / scale + @width() / 2.0,
    y: (point.y - frame.y - frame.height / 2.0) / scale + @height() / 2.0,
  }
}

pub fn Layout.table_of(self, room: RoomId) -> Point {
  box = @box(:room(room))
  Point { x: box.x + table.x, y: box.y + table.y }
}

pub fn Layout.position(self, scene: Scene, id: StudentId) -> Point {
  student = scene.students[id]
  match student.place {
    :lobby => @in_tray(student.place, scene.lobby(), id)
    :offline(_) => @in_tray(student.place, scene.offline(), id)
    :room(room) => @seat(scene, room, scene.rooms[room].members, id)
  }
}

// Where this student would sit, if these were the students in the room.
pub fn Layout.seat(self, scene: Scene, room: RoomId, members: [StudentId], id: StudentId) -> Point {
  rank = members.find(id) else panic("the student is one of the members")
  seat =
    seats.seating(scene.terms.parts.size, members.map(member => scene.students[member].part))[rank]
  middle = @table_of(room)
  Point { x: middle.x + seat.x, y: middle.y + seat.y }
}

fn Layout.per_row(self, tray: Place) -> Size {
  ((@box(tray).width - 2.0 * tray_margin) / head_spacing).to_int_clamped(1, 1000) + 1
}

// A tray fills row by row.
fn Layout.in_tray(self, place: Place, everyone: [StudentId], id: StudentId) -> Point {
  (box, per_row) = (@box(place), @per_row(place))
  span = box.width - 2.0 * tray_margin
  rank = everyone.count(other => other < id)
  Point {
    x: box.x + tray_margin + F64(rank % per_row) * span / F64(per_row - 1),
    y: box.y + 36.0 + F64(rank / per_row) * head_spacing,
  }
}
