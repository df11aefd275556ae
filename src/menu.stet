// The actions on offer, with their keys and what each costs.
import extra/term_ui as ui
import extra/tui { Key, Run }
import ./look
import ./rapid { Outcome }
import ./score
import ./trip { Action, Trip }
import ./water { Minute }

const usual_height = 5
const outlook_width = 36  // what's left of a row after its keys, title and minutes

const bindings: List<(Key, Action)> = [
  (:char('l'), :run(:left)),
  (:left, :run(:left)),
  (:char('m'), :run(:middle)),
  (:up, :run(:middle)),
  (:char('r'), :run(:right)),
  (:right, :run(:right)),
  (:char('s'), :scout),
  (:char('c'), :carry),
  (:char('w'), :wait),
  (:char('u'), :wait_for_water),
  (:char('d'), :call_dam),
  (:char(' '), :recover),
  (:enter, :recover),
  (:char(' '), :paddle_on),
  (:enter, :paddle_on),
]

pub fn handle_keys(edit trip: Trip) {
  for (key, action) in bindings {
    if trip.minutes_for(action) is not none and ui.is_pressed(key) {
      trip.act(action) catch _ { panic("an action that has a cost is on offer") }
    }
  }
}

// The three lines cost the same, so they share a row.
const listed: List<Action> = [
  :run(:middle),
  :scout,
  :carry,
  :wait,
  :wait_for_water,
  :call_dam,
  :recover,
  :paddle_on,
]

// The menu has a sixth row only when everything is on offer at once, and takes it from the card and
// the gauge. They can spare it, since that's before scouting and before a call, when the card has
// no ranges to show and the timetable has one release.
pub fn show(trip: Trip) {
  offers = listed.filter_map(action => (action, try trip.minutes_for(action)))
  ui.column(height: :fixed(max(offers.size, usual_height)), () => {
    for (action, minutes) in offers { show_row(trip, action, minutes) }
  })
}

fn show_row(trip: Trip, action: Action, minutes: Int) {
  (keys, title) = wording(trip, action)
  outlook = forecast(trip, action, trip.minute + minutes)

  // Months into a trip the time is wide, and the gap has to give it room.
  gap = if outlook.char_count() <= outlook_width { "   " } else { " " }
  ui.styled_text(
    runs: [
      Run { text: " {keys.pad_end(7)}", style: look.key },
      Run { text: title.pad_end(26) },
      Run { text: "{"{minutes}".pad_start(3)} min{gap}", style: look.strong },
      Run { text: outlook, style: look.muted },
    ],
    wraps: false,
  )
}

// The keys and the title for an action that's on offer.
fn wording(trip: Trip, action: Action) -> (Str, Text) {
  match action {
    :run(_) => ("l m r", "Run left, middle or right")
    :scout => ("s", "Scout the three lines")
    :carry => ("c", "Carry around it")
    :wait => ("w", "Wait in the eddy")
    :wait_for_water => ("u", "Wait until water arrives")
    :call_dam => ("d", "Call the dam, -{score.call_price} points")
    :recover => {
      :in_trouble(outcome) = trip.stage else panic("only a raft in trouble can recover")
      ("Space", recovery(outcome))
    }
    :paddle_on => ("Space", "Paddle to {trip.next_rapid()?.name else "the take-out"}")
  }
}

table recovery(outcome: Outcome) -> Str {
  :clean   => "Catch your breath"
  :scraped => "Patch the floor"
  :pinned  => "Haul the raft free"
  :swamped => "Bail out the raft"
  :flipped => "Right the raft"
}

// The water that an action has, or leaves the raft with.
fn forecast(trip: Trip, action: Action, ends: Minute) -> Text {
  match action {
    :run(_) => "on the {trip.flow()} m³/s here now"
    :call_dam => "its water gets here at {look.clock(trip.arrival_if_called())}"
    :paddle_on => {
      flow = trip.dam().flow_at(trip.next_place(), ends)
      "until {look.clock(ends)}, with {flow} m³/s there"
    }
    :scout | :carry | :wait | :wait_for_water | :recover => {
      "until {look.clock(ends)}, with {trip.dam().flow_at(trip.place(), ends)} m³/s here"
    }
  }
}
