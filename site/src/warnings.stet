// Tells someone what a step would take away for good, and lets them cancel it.
import widgets/dialog
import ../../src/losses { Losses, Step }

// Returns whether to go ahead. `told` is what they've already been shown. If that's none, they're
// asked even with nothing to lose.
//
// A screen may be out of date, and more may be at stake by the time that they answer. So this asks
// the server each time, until they've accepted all of it.
pub fn confirm(step: Step, question: Str, detail: Str, accept: Str, told: Losses?) -> Bool {
  var accepted = told
  loop {
    lost = await Server.losses.of(step)
    if accepted is some(known) and is_within(lost, known) { return true }
    text = ([Text(detail)] + in_words(lost)).filter(part => not part.is_empty()).join("\n\n")
    if not await dialog.confirm(question, text, accept: accept, is_destructive: true) {
      return false
    }

    accepted = lost
  }
}

fn is_within(lost: Losses, known: Losses) -> Bool {
  lost.invitees.all(name => known.invitees.has(name))
    and lost.successors.all(it => known.successors.has(it))
}

// Returns a paragraph for each kind of loss that there is.
pub fn in_words(lost: Losses) -> List<Text> {
  successors = lost.successors.map(it => "{it.name} for {it.service_name}, from {it.leaver_name}")
  listing("Invitations that will be withdrawn for good", lost.invitees)
    + listing("Successors who will be dropped for good", successors)
}

fn listing(heading: Str, lines: [Text]) -> List<Text> {
  if lines.is_empty() { return [] }

  // A long list scrolls, which may not show.
  count = if lines.size > 5 { " ({lines.size})" } else { "" }
  ["{heading}{count}:\n• {lines.join("\n• ")}"]
}
