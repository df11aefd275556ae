// Reads the screen as a person would. The rows and columns are for 80 by 24, and are spelled out
// again here, so that a slip in the layout shows.
import ../rapid { Side }
import ../trip { Trip }

// The card and the gauge stand side by side, with their titles in their top border.
const panel_titles_row = 5
const panel_top = panel_titles_row + 1
const card_left = 2
const card_width = 48
pub const gauge_left = 54
pub const gauge_width = 24

// A lane is a picture, with three rows of words under it.
const lane_width = 16
const picture_top = 10
const picture_rows = 5
const name_row = picture_top + picture_rows
const status_row = name_row + 1
pub const range_row = status_row + 1

// The text with single spaces between its words.
pub fn squeezed(text: Str) -> Text { text.words().list().join(" ") }

// A screen, and the trip that it has to be true to.
pub data Sight { trip: Trip, text: Text, rows: List<Text>, grid: List<List<Char>> }

pub fn Sight.new(take trip: Trip, take text: Text) -> Sight {
  rows = text.split('\n').map(row => "{row}")
  Sight { trip, text, grid: rows.map(row => row.char_list()), rows }
}

pub fn Sight.contains(self, text: Str) -> Bool { @text.contains(text) }

// Whether these words follow one another on the screen, however they're spaced or wrapped.
pub fn Sight.says(self, words: Str) -> Bool { squeezed(@text).contains(words) }

// A row is blank past its end.
pub fn Sight.cell(self, row: Int, column: Int) -> Char { @grid[row].get(column) else ' ' }

pub fn Sight.cells(self, row: Int, column: Int, width: Int) -> Text {
  var text = ""
  for at in column..column + width { text.push_char(@cell(row, at)) }
  text
}

fn Sight.trimmed(self, row: Int, column: Int, width: Int) -> Text {
  "{@cells(row, column, width).trim()}"
}

pub fn Sight.title_bar(self) -> Str { @rows[0] }

// Whether the title bar has this time.
pub fn Sight.is_at(self, time: Str) -> Bool { @title_bar().contains(" {time}   Score") }

pub fn Sight.panel_titles(self) -> Str { @rows[panel_titles_row] }

// The row with the bottom border of the card and the gauge, which is higher over a full menu.
pub fn Sight.border_row(self) -> Size {
  @rows.find_where(row => row.starts_with("╰")) else panic("the card has a border")
}

// The card's rows, and the gauge's, count from the first row inside the border.
pub fn Sight.card_row(self, row: Int) -> Text { @trimmed(panel_top + row, card_left, card_width) }

pub fn Sight.gauge_rows(self) -> List<Text> {
  List.filled_by(
    @border_row() - panel_top,
    row => @trimmed(panel_top + row, gauge_left, gauge_width),
  )
}

// What the card shows of one line. Its status is its hazard, or else how long it stays clean.
pub data Lane { picture: List<Text>, name: Text, status: Text, range: Text }

pub fn Sight.lane(self, side: Side) -> Lane {
  left = card_left + lane_width * Int(side)
  Lane {
    picture: List.filled_by(picture_rows, row => @trimmed(picture_top + row, left, lane_width)),
    name: @trimmed(name_row, left, lane_width),
    status: @trimmed(status_row, left, lane_width),
    range: @trimmed(range_row, left, lane_width),
  }
}

// These go from left to right.
pub fn Sight.statuses(self) -> List<Text> { Side.all.map(side => @lane(side).status) }

pub fn Sight.ranges(self) -> List<Text> { Side.all.map(side => @lane(side).range) }

// All three statuses, with the spaces around them.
pub fn Sight.spaced_statuses(self) -> Text { @cells(status_row, card_left, card_width) }

// The rows between the forecast's hours and the gauge's border.
pub fn Sight.timetable_rows(self) -> List<Text> {
  rows = @gauge_rows()
  hours = rows.find_where(row => row.starts_with("now ")) else panic("the forecast has its hours")
  written_rows(rows[hours + 1..])
}

pub fn Sight.menu_rows(self) -> List<Text> { written_rows(@rows[@border_row() + 1..]) }

// The minutes in the menu's row for these keys.
pub fn Sight.minutes_shown(self, keys: Str) -> Int? {
  row = try @rows.first_where(row => row.starts_with(" {keys}  ") and row.contains(" min "))
  (before, _) = row.cut_text(" min ")
  (try before.words().last()).to_int()
}

fn written_rows(rows: [Text]) -> List<Text> {
  rows.filter(row => not row.is_blank()).map(row => squeezed(row))
}

// A bar's height in eighths of a cell. It has to stand on the bottom row, with no gaps.
pub fn Sight.bar_height(self, column: Int, top: Int, rows: Int) -> Int {
  var height = 0
  for level in 0..rows {
    cell = @cell(top + rows - 1 - level, column)
    filled = if cell == ' ' { 0 } else { Int(cell) - Int('▁') + 1 }
    expect 0 <= filled <= 8 and (filled == 0 or height == 8 * level)
    height += filled
  }

  height
}
