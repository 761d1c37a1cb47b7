// Where things are in the picture of the table, in pixels. It's drawn as in a mirror, so that a
// ringer who faces it sees their left hand on the left.
import ./choir { Home, ringer_of, side_of }
import ./piece { Bell }
import ./plan { Plan }

pub const table_top = 290.0
pub const row_height = 70.0
pub const column_width = 41.0
pub const ringer_width = 270.0

const min_width = 760.0
const own_columns = 4
const shared_columns = 2

pub data Point { x: F64, y: F64 }

pub type Layout {
  pub readonly width: F64,
  pub readonly table_bottom: F64,
  first_ringer_x: F64,
  spots: Map<Bell, Point>,
}

pub fn Layout.new(made: Plan) -> Layout {
  ringers = made.choir.ringers.size
  width = max(F64(ringers) * ringer_width + 60.0, min_width)
  first_ringer_x = (width - F64(ringers - 1) * ringer_width) / 2.0
  var spots = Map<Bell, Point>(), rows = 1
  for ringer in 0..ringers {
    x = first_ringer_x + F64(ringer) * ringer_width
    for (home, middle, columns) in [
      (Home.in_front_of(ringer), x, own_columns),
      (Home.between(ringer), x + ringer_width / 2.0, shared_columns),
    ] {
      bells = made.bells_at(home)
      rows = max(rows, bells.size.ceil_div(columns))
      for index, bell in bells {
        (row, column) = (index / columns, index % columns)
        in_row = min(bells.size - row * columns, columns)
        spots[bell] = Point {
          x: middle + (F64(column) - F64(in_row - 1) / 2.0) * column_width,
          y: table_top + 52.0 + F64(row) * row_height,
        }
      }
    }
  }

  Layout { width, table_bottom: table_top + 18.0 + F64(rows) * row_height, first_ringer_x, spots }
}

pub fn Layout.ringer_x(self, ringer: Size) -> F64 { @first_ringer_x + F64(ringer) * ringer_width }

// Where the middle of a bell is while it lies on the table.
pub fn Layout.spot(self, bell: Bell) -> Point {
  @spots.get(bell) else panic("a bell that's rung has a home")
}

// Returns a point that's this far from the middle of a hand's ringer, on that hand's side.
pub fn Layout.beside(self, hand: Size, distance: F64, y: F64) -> Point {
  Point { x: @ringer_x(ringer_of(hand)) + outward(hand) * distance, y }
}

pub fn outward(hand: Size) -> F64 { F64(side_of(hand).step) }
