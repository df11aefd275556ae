// The colors and wording that the parts of the screen share.
import extra/tui { Style }
import ./rapid { Outcome }
import ./water { Minute, Place }

pub const plain = Style {}
pub const strong = Style { bold: true }
pub const muted = Style { dim: true }
pub const key = Style { color: :cyan, bold: true }
pub const current = Style { color: :blue }
pub const raft = Style { color: :yellow, bold: true }

pub table outcome_style(outcome: Outcome) -> Style {
  :clean               => Style { color: :green, bold: true }
  :scraped or :swamped => Style { color: :yellow, bold: true }
  :pinned or :flipped  => Style { color: :red, bold: true }
}

const gates_open_hour = 8

// The time of day, followed by the number of midnights since the gates opened, if any.
pub fn clock(minute: Minute) -> Text {
  hours = gates_open_hour + minute / 60
  days = if hours < 24 { "" } else { "+{hours / 24}d" }
  "{(hours % 24).zero_pad(2)}:{(minute % 60).zero_pad(2)}{days}"
}

pub fn kilometers(place: Place) -> Text { "{place / 10}.{place % 10}" }

pub fn signed(points: Int) -> Text {
  if points > 0 { "+{points}" } else { "{points}" }
}

expect clock(0) == "08:00" and clock(959) == "23:59" and clock(960) == "00:00+1d"
expect kilometers(5) == "0.5" and kilometers(120) == "12.0"
expect signed(5) == "+5" and signed(0) == "0" and signed(-50) == "-50"
