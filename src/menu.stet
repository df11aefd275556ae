// The actions on offer, with their keys and what each costs.
import extra/term_ui as ui
import extra/tui { Key, Run }
import ./look
import ./rapid { Outcome }
import ./score
import ./trip { Action, Trip }
import ./water { Minute }

const outlook_width = 36  // what's left of a row after its keys, title and minutes

const bindings: List<(Key, Action)> = [
  (:char('l'), :run(:left)),
  (:left, :run(:left)),
  (:char('m'), :run(:middle)),
  (:up, :run(:middle)),
  (:char('r'), :run(:right)),
  (:right, :run(:right)),
  (:char('s'), :scout),
  (:char('c'), :carry),
  (:char('w'), :wait),
  (:char('u'), :wait_for_water),
  (:char('d'), :call_dam),
  (:char(' '), :recover),
  (:enter, :recover),
  (:char(' '), :paddle_on),
  (:enter, :paddle_on),
]

pub fn handle_keys(edit trip: Trip) {
  for (key, action) in bindings {
    if trip.minutes_for(action) is not none and ui.is_pressed(key) {
      trip.act(action) catch _ { panic("an action that has a cost is on offer") }
    }
  }
}

// Five rows hold the menu, unless everything is on offer at once.
pub fn height(trip: Trip) -> Size {
  extras: [Action; 3] = [:scout, :wait_for_water, :call_dam]
  if extras.all(action => trip.minutes_for(action) is not none) { 6 } else { 5 }
}

pub fn show(trip: Trip) {
  // The three lines cost the same, so they share a row.
  offer(trip, :run(:middle), "l m r", "Run left, middle or right")
  offer(trip, :scout, "s", "Scout the three lines")
  offer(trip, :carry, "c", "Carry around it")
  offer(trip, :wait, "w", "Wait in the eddy")
  offer(trip, :wait_for_water, "u", "Wait until water arrives")
  offer(trip, :call_dam, "d", "Call the dam, -{score.call_price} points")
  if trip.stage is :in_trouble(outcome) { offer(trip, :recover, "Space", recovery(outcome)) }
  offer(trip, :paddle_on, "Space", "Paddle to {trip.next_rapid()?.name else "the take-out"}")
}

table recovery(outcome: Outcome) -> Str {
  :clean   => "Catch your breath"
  :scraped => "Patch the floor"
  :pinned  => "Haul the raft free"
  :swamped => "Bail out the raft"
  :flipped => "Right the raft"
}

// One row, if the action is on offer.
fn offer(trip: Trip, action: Action, keys: Str, title: Str) {
  minutes = trip.minutes_for(action) else return
  outlook = forecast(trip, action, trip.minute + minutes)

  // Months into a trip the time is wide, and the gap has to give it room.
  gap = if outlook.char_count() <= outlook_width { "   " } else { " " }
  ui.styled_text(
    runs: [
      Run { text: " {keys.pad_end(7)}", style: look.key },
      Run { text: title.pad_end(26) },
      Run { text: "{"{minutes}".pad_start(3)} min{gap}", style: look.strong },
      Run { text: outlook, style: look.muted },
    ],
    wraps: false,
  )
}

// The water that an action has, or leaves the raft with.
fn forecast(trip: Trip, action: Action, ends: Minute) -> Text {
  match action {
    :run(_) => "on the {trip.flow()} m³/s here now"
    :call_dam => "its water gets here at {look.clock(trip.arrival_if_called())}"
    :paddle_on => {
      flow = trip.dam().flow_at(trip.next_place(), ends)
      "until {look.clock(ends)}, with {flow} m³/s there"
    }
    :scout | :carry | :wait | :wait_for_water | :recover => {
      "until {look.clock(ends)}, with {trip.dam().flow_at(trip.place(), ends)} m³/s here"
    }
  }
}
