# Notes

## Open questions

There are none.

## Rules that must always hold

### Who may see and do what

One server is one team, which people join only by invitation. Nobody may see or do what's listed only for a higher role.

| Person | Sees | Does |
|-|-|-|
| A visitor, or someone who has left | Nothing | Nothing |
| An engineer | The services, all claims, the grid, last days, handovers, and the dates of everyone's current and coming time off | Makes and withdraws their own claims, confirms colleagues' claims, takes back their own confirmations, enters their own time off, and signs off their own handover |
| A manager | That, email addresses, and the departure preview | That, and adds, changes and removes services, takes back a colleague's confirmation, sends claims back to learning, names, replaces and removes successors, signs off any handover, invites engineers, and marks them as having left or as back. They set, move and clear the last day of anyone whom they could mark |
| An admin | The same as a manager | That, and gives out roles |

- Nobody makes, rewords or withdraws someone else's claim, except by removing its service.
- Nobody enters, changes or removes someone else's time off, or reads its note.

### Coverage

- A service is covered on a day only if someone with a confirmed claim is not away that day. Weekends are days like any other.
- Someone counts through their last day. After it, or once they're marked as having left, they cover nothing and are never called away.
- Neither giving someone a last day who had none, nor a preview, makes any day look safer.
- Previewing a departure never changes anything that other people see.
- Time off never ends before it starts, and one person's entries never overlap.

### Claims

- Nobody can confirm their own claim, even in a sign-off. Any colleague can, expert or not.
- A confirmation is in the name of whoever gave it, which everyone sees, and is for the words that they read. It doesn't expire, even when they leave.
- Every claim is for a service that's listed.

### Last days and handovers

- Only someone on the team has a last day, so marking them as having left clears it. Until they're marked, they can sign in and act as before.
- A handover has a row for each of the leaver's confirmed services. A row reads "Done" only while its successor's claim is confirmed.
- A successor is on the team, has no last day, and wasn't confirmed for the service when they were named. Naming, replacing or removing one changes no claim and no day's cover.
- A naming is dropped for good when its row goes, or its successor can no longer be one. Moving a last day drops none.
  - A row goes when the leaver's last day is cleared, they're marked as having left, their claim is unconfirmed or withdrawn, or the service is removed.
  - A successor goes when they're given a last day or marked as having left, or their invitation is withdrawn, by itself or with its sender.
- An out-of-date screen can't replace a last day or a successor that's newer than the one it showed.
- A sign-off confirms all of the claims that it listed or none, and changes nothing else. If one of them or its naming has changed since it was shown, it confirms none, and asks them to look again.

### Invitations and warnings

- An invitation is withdrawn for good when whoever sent it last is marked as having left, or given a lower role. It then can't be accepted, and the invitee is no longer listed.
- A step that would withdraw a sender's invitations, or drop successors who aren't done, first lists them in a warning, and cancelling that changes nothing. A step with nothing to lose has no warning. Removing a service is the one step that drops successors without listing them.

### Names

- No two services have the same name, and nobody is given a name that someone else has, even someone who has left. Names that differ only in case or in spaces at their ends are the same, and so are people's names that differ in other spacing or in characters that aren't drawn.

## Other rules that a user would notice

### Days and time off

- Today is the date on the reader's device. Time off is in whole days, and includes its first and last.
- New time off, or a last day, is refused if it's over in every time zone, or reaches more than two years from today, which is 731 days from the date in UTC. Time off that keeps its first day can be changed however old that is, and can be made to end in the past.
- Time off is never refused for leaving a gap. The person is shown the gaps up to any last day of theirs, and decides. For days that are over, or too far off to be booked, the form says nothing either way.
- Colleagues see time off only until it's over, and only up to its owner's last day. The owner sees all of it and can remove it, and it counts again if the last day is moved or cleared.

### The grid, the totals and the preview

- Saying that you'll learn a service is shown to the team, and counts for nothing in the grid.
- The totals and the gaps cover only the weeks that are shown, so a gap may go on past its listed end.
- The ranking and the "Known by" totals count only people who haven't gone by the last date shown, whether as experts or as learners to suggest. "Who can repair it" and "Nobody else knows" count only those who haven't gone by today.
- A service needs another expert if it has under two, or has a gap in the weeks that are shown. Those with the fewest experts rank first, then the most important, then those with the most uncovered days.
- In a preview, a ticked name with no date is gone throughout. With a date, that or their real last day applies, whichever is earlier. Ticks and dates are forgotten at a reload, or on leaving that screen.
- Whenever "Known by one person" falls in a preview, it says why: "Down from 1, as more are known by nobody".
- If a ticked person hasn't gone by the last date shown, even if they're away then, a preview names them beside the totals: "Bo is still here throughout these weeks."
- "Show the weeks after" then moves the grid on by whole weeks, until its first week has the day after the latest of those people's last days. It stops 104 weeks ahead, and isn't offered there. Ticks, dates and the number of weeks are kept.

### Leaving and handing over

- A last day shows on the Team screen and under the grid, even if it's after the weeks shown, and its form says that everyone will see it. Once it has passed, the Team screen reminds every manager to mark that person as having left.
- Neither a last day nor "Mark as having left" is offered for someone who hasn't accepted their invitation, though they can be a successor.
- Someone who is marked as back gets their claims and time off back too, but no last day or naming.
- A handover's rows go by how many experts stay, meaning that they have no last day, then by importance, then by name.
- A row reads "No successor", or follows the successor's claim: "Not started", "Learning", "Waiting to be confirmed" or "Done". After the last day, a successor who isn't done is also "Overdue".
- Choices of successor with a waiting claim come first, then learners, then the rest. Ties go to the most days together, then by name. Days together are the Mondays to Fridays, from today through the last day, on which neither person is away.
- A successor who isn't done sees that at the top of their Claims screen, soonest first. The ranking names them too, unless they're ticked in a preview.
- "Sign off" shows only when there's something to sign off, and still works after the last day. It first lists the successors' waiting claims in the handover's order, each with its service, successor and words. The reader's own is left off and stays waiting, and the list says so.
- That list stays as it was when it opened, so a claim that's made meanwhile stays waiting. Moving the last day meanwhile doesn't stop the sign-off.
- Accepting it says how many were confirmed. Whoever signs off is each claim's confirmer, and can take each back singly.
- A warning names each successor's service and leaver, as in "Di for Fax, from Ann". A last day's form has its warning in it, and other steps ask a question.
- A warning is up to date even if the screen isn't. If more is at stake by the time that it's accepted, the question is asked again with the longer list.

### Names, forms and screens

- People choose their own names, and their earlier confirmations then show the new one. A name with a hidden character, such as a direction mark, is refused. Namesakes that are already saved stay until one changes their name.
- An admin that ADMIN_EMAIL adds is called "Admin", or "Admin 2" and so on if that's taken.
- Initials are the first characters of a name's first and last words, in the grid and in an avatar alike. One word gives one, and any kind of space separates words.
- The grid shows a lone expert's initials. Experts who share theirs, even in different services, get another letter, as in "AnL" and "AlL", or failing that a number, and a key under the grid says who is who.
- A service with no expert is marked in red, and one with a single expert in amber, in the ranking, the list of services and a handover alike.
- To reword a claim, withdraw it and make it again. It then needs a new confirmation.
- A runbook link is refused unless it's an http or https address with a valid host, and no user name or backslash.
- A dialog that has a form is closed by Cancel or Escape, and not by a click beside it.
- No screen or dialog is wider than a phone. Long words wrap, and grids and tables scroll by themselves.
