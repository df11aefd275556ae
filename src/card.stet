// The card for the rapid that the raft is at: hints before it's crossed, and the result afterward.
import extra/term_ui as ui
import extra/tui { Frame, Style }
import ./look
import ./rapid { Class, Outcome, Rapid, Severity, Side, Tip }
import ./score
import ./trip { Report, Run, Trip }
import ./water { Minute }

const lane_width = 16

pub fn show(trip: Trip) {
  here = trip.rapid()
  title = "{here.name}, rapid {trip.stop + 1} of {trip.river.rapids.size}"
  ui.panel(title, width: :fixed(3 * lane_width + 4), padding: (1, 0), children: () => {
    if trip.is_above_rapid() { return show_ahead(trip) }
    match trip.crossings[trip.stop] {
      :ran(run) => show_run(here, run)
      :carried => show_carry()
    }
  })
}

fn show_ahead(trip: Trip) {
  seen = trip.rapid().glance(trip.flow())
  ui.label("Class {class_name(seen.class)}", style: look.strong)
  hint("Rocks", rock_hint(seen.rocks))
  hint("Waves", wave_hint(seen.waves))
  hint("Book", tip_text(trip.rapid().tip))
  ui.canvas((edit frame) => {
    for side in Side.all {
      draw_lane(edit frame, side, trip.report(side), trip.clean_to(side))
    }
  })
}

// The lines are drawn as they were when the raft went down.
fn show_run(here: Rapid, run: Run) {
  points = score.points(:ran(run))
  ui.label(
    "{verdict(run.outcome)}! {look.signed(points)} points",
    style: look.outcome_style(run.outcome),
  )
  ui.label("You ran the {run.side.name} line on {run.flow} m³/s.")
  ui.column(height: :fixed(2), () => ui.text(story(run.outcome)))
  ui.canvas((edit frame) => {
    for side in Side.all {
      line = here.line(side)
      draw_lane(edit frame, side, Report { line, outcome: line.outcome(run.flow) })
    }

    put_centered(edit frame, run.side, 2, " (=o=) ", look.raft)
  })
}

fn show_carry() {
  ui.label("Carried. 0 points", style: look.strong)
  ui.text("You drag the raft over the boulders, and go back twice for the gear.")
  ui.spacer()
  ui.label(`   _______________   `, style: look.raft, align: :center)
  ui.label(`  (_______________)  `, style: look.raft, align: :center)
  ui.label(`    \o/  \o/  \o/    `, align: :center)
  ui.label(`    / \  / >  / \    `, align: :center)
  ui.label("▄█▄▁▂▁▁▄▄▁▁▁▂▁▁▁▁▂▁▁▁▁▂▁▁▁▄█▄▁▂▄▄", style: look.muted, align: :center)
  ui.spacer()
}

fn hint(subject: Str, text: Str) {
  ui.styled_text(
    [tui.Run { text: subject.pad_end(7), style: look.muted }, tui.Run { text }],
    wraps: false,
  )
}

table class_name(class: Class) -> Str {
  1 => "I, easy"
  2 => "II, lively"
  3 => "III, tricky"
  4 => "IV, hard"
  5 => "V, fearsome"
}

table rock_hint(worst: Severity) -> Str {
  0 => "All deep under water."
  1 => "Some lurk just under the surface."
  2 => "Bare boulders stand in the way."
}

table wave_hint(worst: Severity) -> Str {
  0 => "Nothing is breaking."
  1 => "Whitecaps, enough to fill a raft."
  2 => "A roar, and spray over the horizon."
}

fn tip_text(tip: Tip) -> Text {
  match tip {
    :rockiest(side) => "\"The {side.name} line is the rockiest.\""
    :biggest_waves(side) => "\"The {side.name} line has the biggest waves.\""
  }
}

pub table verdict(outcome: Outcome) -> Str {
  :clean   => "Clean"
  :scraped => "Scraped"
  :pinned  => "Pinned"
  :swamped => "Swamped"
  :flipped => "Flipped"
}

table story(outcome: Outcome) -> Str {
  :clean   => "Down the tongue and out through the tail waves, with the whole crew whooping."
  :scraped => "You grind over a ledge, and something under your feet starts to hiss."
  :pinned  => "The raft wraps around a boulder, and the current holds it there."
  :swamped => "A wave breaks over the bow. You wallow out, up to your knees in river."
  :flipped => "The raft climbs a wall of water, stalls and goes over. Everybody swims."
}

table hazard(outcome: Outcome) -> Str {
  :clean   => "Clean"
  :scraped => "Rocks: scrape"
  :pinned  => "Rocks: pin"
  :swamped => "Waves: swamp"
  :flipped => "Waves: flip"
}

// On a later day the words give way to the time, so as to leave a margin on each side of the lane.
fn clean_to_text(last: Minute) -> Text {
  time = look.clock(last)
  for text in ["Clean to {time}", "OK to {time}"] {
    if text.size <= lane_width - 2 { return text }
  }

  "to {time}"
}

table picture(outcome: Outcome?) -> [Str; 5] {
  none           => [`~ ~~ ~  ~~ ~ ~`, `░░░░░░░░░░░░░░`, `░░░░░ ?? ░░░░░`, `░░░░░░░░░░░░░░`, `~ ~  ~~ ~  ~ ~`]
  some(:clean)   => [`~  ~  /\  ~  ~`, ` ~   /  \   ~ `, `~   /    \   ~`, `   /      \   `, `~ /        \ ~`]
  some(:scraped) => [`~ ▂▂  ~   ~ ▂ `, `  ~  ▂▃▂ ~   ~`, `▂▂  ~   ~  ▃▂ `, ` ~  ▃▂ ~ ▂▂  ~`, `~  ~   ▂  ~  ~`]
  some(:pinned)  => [` ▄█▄  ~  ▄▄  ~`, `~   ▄██▄ ~  ▄█`, `▄▄ ~   ~  ▄█▄ `, `~ ▄██▄  ▄▄  ~ `, ` ~   ~ ▄██▄  ~`]
  some(:swamped) => [`~ ^^ ~  ^^  ~ `, `^^ ~ ^^^ ~ ^^ `, `~ ^^^ ~  ^^^ ~`, `^^ ~  ^^^ ~ ^^`, `~  ^^ ~  ^^ ~ `]
  some(:flipped) => [` * . *  * . * `, `.@@@@. * .@@@.`, `@@^^@@@@@@^^@@`, `^^~~^^@@^^~~^^`, `~ ^^ ~^^~ ^^ ~`]
}

table picture_style(char: Char) -> Style {
  '~' or '/' or '\\'       => look.current
  '^' or '@' or '*' or '.' => Style { color: :cyan, bold: true }
  '░' or '?'               => look.muted
  else                     => look.plain
}

// A lane that has no report is hidden in mist.
fn draw_lane(edit frame: Frame, side: Side, report: Report?, clean_to: Minute? = none) {
  for row, line in picture(report?.outcome) {
    for column, char in line.char_list() {
      frame.put(Int(side) * lane_width + 1 + column, row, "{char}", picture_style(char))
    }
  }

  put_centered(edit frame, side, 5, side.name, look.key)
  known = report else return put_centered(edit frame, side, 6, "not scouted", look.muted)
  status = if clean_to is some(last) { clean_to_text(last) } else { hazard(known.outcome) }
  put_centered(edit frame, side, 6, status, look.outcome_style(known.outcome))
  put_centered(edit frame, side, 7, "needs {known.line.low}-{known.line.high}", look.plain)
}

fn put_centered(edit frame: Frame, side: Side, row: Int, text: Str, style: Style) {
  frame.put(Int(side) * lane_width + (lane_width - text.char_count()) / 2, row, text, style)
}
