// The pews and the people in them, read from a chart that's laid out like the plan itself.
import ./geometry { Point }

pub const aisle_half_width = 90
pub const row_spacing = 95
pub const seat_width = 60
const first_row_x = 380
const pew_end = aisle_half_width + 15

pub type Role = guest | aunt(name: Text) | bride | groom | vicar

// Rows are numbered from the west door. The wedding party counts as a row of its own.
pub data Listener { role: Role, row: Int, ear: Point }

pub data Pew { row: Int, north: Int, south: Int }

pub data Seating { rows: Int, half_width: Int, pews: List<Pew>, listeners: List<Listener> }

pub fn Seating.has_aunt(self) -> Bool { @listeners.any(listener => listener.role is :aunt(_)) }

pub fn row_x(row: Int) -> Int { first_row_x + (row - 1) * row_spacing }

table occupant(mark: u8) -> Role? {
  'o'  => :guest
  'A'  => :aunt("Agatha")
  'H'  => :aunt("Hester")
  'M'  => :aunt("Maud")
  'P'  => :aunt("Prudence")
  'W'  => :aunt("Winifred")
  else => none
}

// Each column of the chart is a row of pews, and its middle line is the aisle. An `o` is a guest, a
// capital is an aunt's initial, a dot is an empty place, and a column of spaces has no pews.
pub fn read_chart(chart: Str) -> Seating {
  lines = chart.lines()
  aisle = lines.size / 2
  rows = lines[aisle].size
  half_width = pew_end + aisle * seat_width

  var pews = List<Pew>(), listeners = List<Listener>()
  for row in 1..=rows {
    if lines[0][row - 1] == ' ' { continue }
    pews.push(Pew { row, north: -half_width, south: -pew_end })
    pews.push(Pew { row, north: pew_end, south: half_width })
    for index, line in lines {
      role = occupant(line[row - 1]) else continue
      listeners.push(Listener { role, row, ear: Point(row_x(row), seat_y(index - aisle)) })
    }
  }

  Seating { rows, half_width, pews, listeners: listeners + wedding_party(rows + 3) }
}

// Seats count outward from the aisle, and are negative on its north side.
pub fn seat_y(seat: Int) -> Int { seat.sign() * (pew_end - seat_width / 2) + seat * seat_width }

fn wedding_party(row: Int) -> List<Listener> {
  [
    Listener { role: :bride, row, ear: Point(row_x(row), -45) },
    Listener { role: :groom, row, ear: Point(row_x(row), 45) },
    Listener { role: :vicar, row, ear: Point(row_x(row + 1), 0) },
  ]
}
