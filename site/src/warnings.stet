// Tells someone what a step would take away for good, and lets them cancel it.
import widgets/dialog
import ../../src/losses { Losses, Step }

// `accept` is the label of the button that goes ahead.
pub data Question { title: Text, detail: Text = "", accept: Text }

// Returns whether to go ahead. They're asked even if there's nothing to lose.
pub fn always_ask(step: Step, question: Question) -> Bool {
  lost = await Server.losses.of(step)
  if not await ask(question, lost) { return false }
  await ask_if_losing(step, question, already_shown: lost)
}

// Returns whether to go ahead. They're asked only if there's a loss that they haven't been shown.
//
// A screen may be out of date, and more may be at stake by the time that they answer. So this asks
// the server each time, until they've accepted all of it.
pub fn ask_if_losing(step: Step, question: Question, already_shown: Losses = Losses {}) -> Bool {
  var accepted = already_shown
  loop {
    lost = await Server.losses.of(step)
    if is_within(lost, accepted) { return true }
    if not await ask(question, lost) { return false }
    accepted = lost
  }
}

fn ask(question: Question, lost: Losses) -> Bool {
  text = ([question.detail] + in_words(lost)).filter(part => not part.is_empty()).join("\n\n")
  await dialog.confirm(question.title, text, accept: question.accept, is_destructive: true)
}

fn is_within(lost: Losses, known: Losses) -> Bool {
  lost.invitees.all(name => known.invitees.has(name))
    and lost.successors.all(it => known.successors.has(it))
}

// Returns a paragraph for each kind of loss that there is.
pub fn in_words(lost: Losses) -> List<Text> {
  successors = lost.successors.map(it => "{it.name} for {it.service_name}, from {it.leaver_name}")
  listing("Invitations that will be withdrawn for good", lost.invitees)
    + listing("Successors who will be dropped for good", successors)
}

fn listing(heading: Str, lines: [Text]) -> List<Text> {
  if lines.is_empty() { return [] }

  // A long list scrolls, which may not show.
  count = if lines.size > 5 { " ({lines.size})" } else { "" }
  ["{heading}{count}:\n• {lines.join("\n• ")}"]
}
