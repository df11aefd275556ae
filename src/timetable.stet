// When the ordered releases arrive at a place, crest, start to drop and are gone.
import extra/term_ui as ui
import extra/tui { Run, Style }
import ./dam { Dam, Passage }
import ./look
import ./water { Minute, Place }

// Some words, which are dimmed once their minute has passed.
type Entry { text: Text, minute: Minute }

// A row is one entry, or else a title and an entry for each release.
type Row = single(Entry) | pair(title: Text, first: Entry, second: Entry)

pub type Timetable { rows: List<Row> }

pub fn Timetable.new(dam: Dam, place: Place) -> Timetable {
  if dam.reopens is none { return Timetable { rows: rows_for_one(dam.first_at(place)) } }
  Timetable { rows: rows_for_two(dam, place) }
}

pub fn Timetable.height(self) -> Size { @rows.size }

pub fn Timetable.show(self, now: Minute) {
  for row in @rows {
    match row {
      :single(entry) => ui.label(entry.text, style: entry.style(now))

      // The second release's times may be on a later day, so its column has the most room.
      :pair(title, first, second) => ui.styled_text(
        [
          Run { text: title.pad_end(8) },
          Run { text: first.text.pad_end(6), style: first.style(now) },
          Run { text: second.text, style: second.style(now) },
        ],
        wraps: false,
      )
    }
  }
}

fn Entry.style(self, now: Minute) -> Style {
  if @minute < now { look.muted } else { look.plain }
}

fn rows_for_one(release: Passage) -> List<Row> {
  [
    event(release.arrives(), "Arrives"),
    event(release.crests(), "Crests at {release.pulse.crest}"),
    event(release.ebbs(), "Starts to drop"),
    event(release.gone(), "Gone"),
  ]
}

fn event(minute: Minute, title: Str) -> Row {
  :single(Entry { text: "{look.clock(minute)}  {title}", minute })
}

fn rows_for_two(dam: Dam, place: Place) -> List<Row> {
  (first, second) = (dam.first_at(place), dam.last_at(place))
  var rows: List<Row> = [
    :pair("Arrives", time(first.arrives()), time(second.arrives())),
    :pair("Crests", time(first.crests()), time(second.crests())),
    :pair(" m³/s", flow(dam, place, first.crests()), flow(dam, place, second.crests())),
  ]
  if dam.surge_ends(place) is some(ends) {
    text = "Down to {first.pulse.crest} by {look.clock(ends)}"
    rows.push(:single(Entry { text, minute: ends }))
  }

  rows.push(:pair("Drops", time(first.ebbs()), time(second.ebbs())))
  rows.push(:pair("Gone", time(first.gone()), time(second.gone())))
  rows
}

fn time(minute: Minute) -> Entry { Entry { text: look.clock(minute), minute } }

fn flow(dam: Dam, place: Place, minute: Minute) -> Entry {
  Entry { text: "{dam.flow_at(place, minute)}", minute }
}
