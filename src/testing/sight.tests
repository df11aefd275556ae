// Reads the screen as a person would.
import ../trip { Trip }

// A screen, and the trip that it has to be true to.
pub data Sight { trip: Trip, rows: List<Text>, grid: List<List<Char>> }

pub fn Sight.new(take trip: Trip, screen: Str) -> Sight {
  rows = screen.split('\n').map(row => "{row}")
  Sight { trip, grid: rows.map(row => row.char_list()), rows }
}

// A row is blank past its end.
pub fn Sight.cell(self, row: Int, column: Int) -> Char { @grid[row].get(column) else ' ' }

pub fn Sight.cells(self, row: Int, column: Int, width: Int) -> Text {
  var text = ""
  for at in column..column + width { text.push_char(@cell(row, at)) }
  text
}

// The row with the bottom border of the card and the gauge, which is higher over a full menu.
pub fn Sight.border_row(self) -> Size {
  @rows.find_where(row => row.starts_with("╰")) else panic("the card has a border")
}
