// The map's squares, each about ten metres across, and the compass. North is up.

pub const width = 26
pub const height = 18
const area = width * height

pub type Column = Int where 0 <= it < width
pub type Row = Int where 0 <= it < height
pub data Square { x: Column, y: Row }

// Every square, row by row.
pub const squares: List<Square> = List.filled_by(area, i => Square { x: i % width, y: i / width })

pub proof fn is_listed(square: Square) {
  claim squares.has(square)

  prove squares[square.y * width + square.x] == square
}

// These go clockwise.
pub table Direction | dx: Int | dy: Int | title: Str   | arrow: Str {
  north             | 0       | -1      | "north"      | "↑"
  north_east        | 1       | -1      | "north-east" | "↗"
  east              | 1       | 0       | "east"       | "→"
  south_east        | 1       | 1       | "south-east" | "↘"
  south             | 0       | 1       | "south"      | "↓"
  south_west        | -1      | 1       | "south-west" | "↙"
  west              | -1      | 0       | "west"       | "←"
  north_west        | -1      | -1      | "north-west" | "↖"
}

// Turns clockwise by this many eighths of a circle.
pub fn Direction.turned(self, eighths: Int) -> Direction {
  Direction.all[(Int(self) + eighths).floor_mod(8)]
}

pub fn Direction.opposite(self) -> Direction { @turned(4) }

// Returns the square that's this far away, or none if it's off the map.
pub fn Square.toward(self, direction: Direction, count: Int = 1) -> Square? {
  x = try Column.of(@x + direction.dx * count)
  y = try Row.of(@y + direction.dy * count)
  Square { x, y }
}

// A diagonal counts as one square.
pub fn Square.distance(self, other: Square) -> Int {
  claim every reach: Int {
    (result <= reach) == (-reach <= @x - other.x <= reach and -reach <= @y - other.y <= reach)
  }

  max((@x - other.x).abs(), (@y - other.y).abs())
}

pub fn column_letter(x: Column) -> Char { Char(u8('A' + x)) }

// The map reference, such as C7.
pub fn Square.label(self) -> Text { "{column_letter(@x)}{@y + 1}" }

// A value for each square.
pub type Grid<T> { cells: List<T> } where cells.size == area

pub fn Grid.of<T>(value: fn(Square) -> T) -> Grid<T> {
  Grid { cells: List.filled_by(area, i => value(squares[i])) }
}

pub fn Grid.at<T>(self, square: Square) -> edit T { @cells[square.y * width + square.x] }

expect Square { x: 0, y: 0 }.label() == "A1" and Square { x: 25, y: 17 }.label() == "Z18"
expect Square { x: 0, y: 5 }.toward(:west) is none
expect Square { x: 3, y: 5 }.toward(:north_east, 2) == Square { x: 5, y: 3 }
expect Square { x: 3, y: 5 }.distance(Square { x: 5, y: 4 }) == 2
expect Direction.north.turned(-1) == :north_west and Direction.east.opposite() == :west

test "a grid keeps each square's own value" (square: Square) {
  expect Grid.of(each => each).at(square) == square
}
