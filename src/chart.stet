// The end of a trip: its score, and a chart of the raft against the water. Time runs to the right,
// and each row is a place on the river.
import extra/term_ui as ui
import extra/tui { Frame, Run, Style }
import ./card
import ./dam { Dam }
import ./look
import ./score
import ./trip { Crossing, Trip }
import ./water { Flow, Minute, Place, base_flow }

const plot_left = 15
const plot_width = 49
const results_left = plot_left + plot_width + 2

pub fn show(trip: Trip) {
  total = score.total(trip)
  clean = trip.crossings.count(crossing => crossing is :ran(run) and run.outcome == :clean)
  scouted = trip.log.count(step => step.action == :scout)
  ui.column(height: :fill, padding: (1, 0), children: () => {
    // A call takes up the blank rows above and below.
    if trip.called is none { ui.label("") }
    ui.label("Final score {total}: {score.rank(total)}", style: look.raft)
    ui.label(
      "You took out at {look.clock(trip.minute)}, having run {clean} of {trip.crossings.size} rapids clean and scouted {scouted}."
    )
    if trip.called is some(began) {
      ui.label("You called the dam at {look.clock(began)}, which cost {score.call_price} points.")
    }

    ui.canvas(height: :fixed(1), (edit frame) => draw_reopening(edit frame, trip))
    ui.canvas((edit frame) => draw(edit frame, trip))
    ui.styled_text(
      [
        Run { text: "━●━", style: look.raft },
        Run { text: " your stay, and when you passed   " },
        Run { text: "─○─", style: look.raft },
        Run { text: " on dry rocks   " },
        Run { text: "░▒▓", style: look.current },
        Run { text: " low to high water" },
      ],
      wraps: false,
    )
    if trip.dam().reopens is some(opens) { legend_for_call(opens) } else { ui.label("") }
  })
}

fn legend_for_call(opens: Minute) {
  ui.styled_text(
    [
      Run { text: " ▼ ", style: look.key },
      Run { text: " the gates reopened at {look.clock(opens)}   " },
      Run { text: "█", style: look.current },
      Run { text: " a surge, higher than either crest" },
    ],
    wraps: false,
  )
}

// The mark has a row of its own over the dam's, so that it hides no water.
fn draw_reopening(edit frame: Frame, trip: Trip) {
  opens = trip.dam().reopens else return
  frame.put(plot_left + opens / scale(trip), 0, "▼", look.key)
}

// The minutes to a column, so that both the whole trip and all the water fit.
fn scale(trip: Trip) -> Int {
  last = max(trip.minute, trip.dam().last_at(trip.river.take_out).gone())
  (last + 1).ceil_div(plot_width)
}

fn draw(edit frame: Frame, trip: Trip) {
  rapids = trip.river.rapids
  draw_place(edit frame, 0, trip, "Dam", 0)
  if trip.called is not none {
    frame.put(results_left, 0, result_text("Called", -score.call_price), look.strong)
  }

  for stop, crossing in trip.crossings {
    draw_place(edit frame, stop + 1, trip, rapids[stop].name, rapids[stop].place)
    draw_stay(edit frame, stop + 1, trip, stop)
    (text, style) = describe(crossing)
    frame.put(results_left, stop + 1, text, style)
  }

  last_row = rapids.size + 1
  draw_place(edit frame, last_row, trip, "Take-out", trip.river.take_out)
  frame.put(plot_left + trip.minute / scale(trip), last_row, passing_mark(trip.flow()), look.raft)
  draw_time_axis(edit frame, last_row + 1, scale(trip))
}

// A place's name, and its water through the day.
fn draw_place(edit frame: Frame, row: Int, trip: Trip, name: Str, place: Place) {
  frame.put(0, row, name, look.plain)
  frame.put(plot_left - 1, row, "│", look.muted)
  dam = trip.dam()
  minutes = scale(trip)
  for column in 0..plot_width {
    // A cell shows its highest flow, so that the pulse can't fall between two of them.
    flow = dam.highest_during(place, column * minutes, (column + 1) * minutes - 1)
    frame.put(plot_left + column, row, water_mark(dam, place, flow), look.current)
  }
}

// The shades are thirds of one release, with or without a call, so a call never repaints the past.
fn water_mark(dam: Dam, place: Place, flow: Flow) -> Str {
  if dam.is_surge(place, flow) { return "█" }
  thirds = (3 * (flow - base_flow)).ceil_div(dam.release.flow)
  [" ", "░", "▒", "▓"][thirds]
}

// The raft is at a rapid from its first action there until it paddles on. Its marks cover the
// water's, so they say whether it had any of a release.
fn draw_stay(edit frame: Frame, row: Int, trip: Trip, stop: Size) {
  steps = trip.log.filter(step => step.stop == stop)
  passing = steps.first_where(step => step.action is :run(_) | :carry)
    else panic("a finished trip has passed every rapid")
  minutes = scale(trip)
  (dam, place) = (trip.dam(), trip.river.rapids[stop].place)
  (came, left) = (steps[0].start, steps[steps.size - 1].start)
  for column in came / minutes..=left / minutes {
    flow =
      dam.highest_during(place, max(came, column * minutes), min(left, (column + 1) * minutes - 1))
    frame.put(plot_left + column, row, if flow > base_flow { "━" } else { "─" }, look.raft)
  }

  mark = passing_mark(dam.flow_at(place, passing.start))
  frame.put(plot_left + passing.start / minutes, row, mark, look.raft)
}

fn passing_mark(flow: Flow) -> Str {
  if flow > base_flow { "●" } else { "○" }
}

fn describe(crossing: Crossing) -> (Text, Style) {
  :ran(run) = crossing else return ("Carried", look.muted)
  (result_text(card.verdict(run.outcome), score.points(crossing)), look.outcome_style(run.outcome))
}

fn result_text(verdict: Str, points: Int) -> Text {
  "{verdict.pad_end(8)}{look.signed(points).pad_start(4)}"
}

fn draw_time_axis(edit frame: Frame, row: Int, minutes_per_column: Int) {
  frame.put(plot_left - 1, row, "└" + "─".repeat(plot_width), look.muted)

  // Ticks are on the hour, and far enough apart for the longest label.
  end: Minute = plot_width * minutes_per_column
  between = ((look.clock(end).size + 2) * minutes_per_column).round_up(60)
  for tick in 0..end.ceil_div(between) {
    column = plot_left + tick * between / minutes_per_column
    frame.put(column, row, "┬", look.muted)
    frame.put(column, row + 1, look.clock(tick * between), look.muted)
  }
}
