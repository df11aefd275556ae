// How to play, shown at the put-in and whenever the player asks.
import extra/term_ui as ui
import ./look
import ./river { River }
import ./score
import ./trip { call_minutes, recovery_minutes }

pub fn show(today: River) {
  ui.column(height: :fill, gap: 1, padding: (2, 1), children: () => {
    ui.text(
      "At {look.clock(0)} the dam lets out {today.release.flow} m³/s for {today.release.minutes} minutes, and then shuts. "
        + "You have {today.rapids.size} rapids and {look.kilometers(today.take_out)} km to go. "
        + "On good water your raft is faster than the release. Hurry, and you'll reach dry rocks ahead of it. "
        + "Dawdle, and it will leave you behind."
    )
    ui.column(() => {
      topic(
        "Run",
        "the left, middle or right line. Each needs a range of flows: with less you hit rocks, and with more, waves. "
          + "The card hints at the worst of both. Class I has no trouble, and each class above it adds some.",
      )
      topic(
        "Scout",
        "to see what every line needs. It's slow, but never wrong. \"Clean to\" "
          + "is the last minute to start a run before the flow leaves that range.",
      )
      topic("Carry", "around the rapid, safely and for no points.")
      topic("Wait", "for the water to rise or fall, or with u until a release arrives.")
      topic(
        "Call",
        "the dam with d, once a trip, for a second release like the first. It takes {call_minutes} minutes and costs {score.call_price} points. "
          + "Beware the surge: where it catches the first one's tail their water adds up, and can flip you on a line that's clean at the crest. "
          + "A call can move a \"Clean to\" time.",
      )
    })

    ui.column(() => {
      ui.label("A clean run scores its flow, plus {score.points_per_class} for each class.")
      ui.label(
        "A scrape or a swamping scores nothing, and takes {recovery_minutes(:scraped)} minutes to put right."
      )
      ui.label(
        "A flip or a pin loses {score.wreck_penalty}, and takes {recovery_minutes(:flipped)} or {recovery_minutes(:pinned)} minutes."
      )
    })
  })
}

fn topic(action: Str, text: Str) {
  ui.row(() => {
    ui.label(action, style: look.key, width: :fixed(7))
    ui.text(text, width: :fill)
  })
}
