// The actions on offer, with their keys and what each costs.
import extra/term_ui as ui
import extra/tui { Key, Run }
import ./look
import ./rapid { Outcome }
import ./trip { Action, Trip }
import ./water { Minute }

const bindings: List<(Key, Action)> = [
  (:char('l'), :run(:left)),
  (:left, :run(:left)),
  (:char('m'), :run(:middle)),
  (:up, :run(:middle)),
  (:char('r'), :run(:right)),
  (:right, :run(:right)),
  (:char('s'), :scout),
  (:char('c'), :carry),
  (:char('w'), :wait),
  (:char('u'), :wait_for_water),
  (:char(' '), :recover),
  (:enter, :recover),
  (:char(' '), :paddle_on),
  (:enter, :paddle_on),
]

pub fn handle_keys(edit trip: Trip) {
  for (key, action) in bindings {
    if trip.minutes_for(action) is not none and ui.is_pressed(key) {
      trip.act(action) catch _ { panic("an action that has a cost is on offer") }
    }
  }
}

pub fn show(trip: Trip) {
  // The three lines cost the same, so they share a row.
  offer(trip, :run(:middle), "l m r", "Run left, middle or right")
  offer(trip, :scout, "s", "Scout the three lines")
  offer(trip, :carry, "c", "Carry around it")
  offer(trip, :wait, "w", "Wait in the eddy")
  offer(trip, :wait_for_water, "u", "Wait until water arrives")
  if trip.stage is :in_trouble(outcome) { offer(trip, :recover, "Space", recovery(outcome)) }
  offer(trip, :paddle_on, "Space", "Paddle to {trip.next_rapid()?.name else "the take-out"}")
}

table recovery(outcome: Outcome) -> Str {
  :clean   => "Catch your breath"
  :scraped => "Patch the floor"
  :pinned  => "Haul the raft free"
  :swamped => "Bail out the raft"
  :flipped => "Right the raft"
}

// One row, if the action is on offer.
fn offer(trip: Trip, action: Action, keys: Str, title: Str) {
  minutes = trip.minutes_for(action) else return
  ui.styled_text(
    runs: [
      Run { text: " {keys.pad_end(7)}", style: look.key },
      Run { text: title.pad_end(26) },
      Run { text: "{"{minutes}".pad_start(3)} min   ", style: look.strong },
      Run { text: forecast(trip, action, trip.minute + minutes), style: look.muted },
    ],
    wraps: false,
  )
}

// The water that an action has, or leaves the raft with.
fn forecast(trip: Trip, action: Action, ends: Minute) -> Text {
  match action {
    :run(_) => "on the {trip.flow()} m³/s here now"
    :paddle_on => {
      flow = trip.dam().flow_at(trip.next_place(), ends)
      "until {look.clock(ends)}, with {flow} m³/s there"
    }
    :scout | :carry | :wait | :wait_for_water | :call_dam | :recover => {
      "until {look.clock(ends)}, with {trip.dam().flow_at(trip.place(), ends)} m³/s here"
    }
  }
}
