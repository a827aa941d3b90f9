# Notes

## Open questions

There are none.

## Rules that must always hold

### Who may see and do what

| Person | Sees | Does |
|-|-|-|
| A visitor, or someone who has left | Nothing | Nothing |
| An engineer | The services, all claims, the grid, last days, handovers, and the dates of everyone's current and coming time off | Makes and withdraws their own claims, confirms colleagues' claims, enters their own time off, and signs off their own handover |
| A manager | That, email addresses, and the departure preview | That, and lists the services, sends claims back, names successors, signs off any handover, invites engineers, sets their last days and marks them as having left |
| An admin | The same as a manager | That, and gives out roles |

- One server is one team.
- One account counts as one person, and managers are trusted. Nothing stops one from inviting another address of theirs, confirming their own claim from it, and marking it as having left.

### Coverage

- A service is covered on a day only if someone with a confirmed claim is not away that day.
- Weekends count. Someone is away only on the days that they've entered, so two entries of Monday to Friday leave them counted for the weekend between.
- Someone who has left covers nothing.
- Someone counts as usual through their last day, and covers nothing after it. They're then gone, and are never called away.
- Neither giving someone a last day who had none, nor a preview, makes any day look safer.
- Previewing a departure never changes anything that other people see.

### Claims

- Nobody can confirm their own claim. Any colleague can, expert or not, and everyone sees who did.
- A confirmation doesn't expire, even when the colleague who gave it leaves.
- Nobody can confirm in someone else's name, and a confirmation is for the words that were confirmed.
- Nobody can make, reword or withdraw someone else's claim. Claims do go when their service is removed.
- Only the colleague who gave a confirmation, or a manager, can take it back.
- Only a manager can send someone's claim back to learning.
- Every claim is for a service that's listed.

### Last days and handovers

- Only a manager can set, change or clear a last day, and only for someone whom they could mark as having left.
- Only someone on the team has a last day, so marking them as having left clears it. Its passing locks nobody out.
- Only a manager can name, replace or remove a successor, and doing so changes no claim and no day's cover.
- A handover has a row for each of the leaver's confirmed services. A row reads "Done" only while its successor's claim is confirmed.
- A successor is on the team, has no last day, and wasn't confirmed for the service when they were named.
- A naming is dropped for good when its row goes, or its successor gets a last day or is no longer on the team.
- An out-of-date screen can't overwrite a newer last day or successor.
- Only a manager or the leaver can sign off a handover.
- The claim of a manager who is also a successor is left off their own sign-off list, and stays waiting for the leaver or another manager.
- A sign-off confirms all of the claims that it listed or none, and changes no other claim, naming or last day. It marks nobody as having left.
- If a listed claim or its naming has changed since it was shown, a sign-off confirms nothing, and asks them to look again.

### Invitations

- An invitation can't be accepted once its sender has been marked as having left, or given a lower role. It's withdrawn for good, and the invitee is no longer listed.
- The sender is whoever sent it last. Accounts that have been accepted stay, and so do invitations whose sender is unknown.

### Warnings

- Before a step withdraws a sender's invitations, the manager is told whose will go, and can cancel.
- Before a step drops successors who aren't done, each is listed with their service as going for good, and the person can cancel. Those steps are marking the leaver or a successor as having left, giving a successor a last day, clearing the leaver's, unconfirming or withdrawing the leaver's claim, and withdrawing a successor's invitation, by itself or with its sender.
- Cancelling a warning changes nothing.
- With nothing to lose, there's no warning and no extra question. No step is refused for what it would take away.

### Services, time off and people

- Only a manager can add, change or remove a service, and no two services have the same name.
- Nobody can enter, change or remove someone else's time off.
- Time off never ends before it starts, and one person's entries never overlap.
- Nobody else can read the note on your time off, not even an admin.
- Only a manager can say that someone has left or is back.
- Nobody is given a name that someone else has, even someone who has left.

## Other rules that a user would notice

- Today is the date on the reader's device. Time off is in whole days, and includes its first and last.
- Time off is never refused for leaving a gap. The person is shown the gap, and decides. For days that are over, or too far off to be booked, the form says nothing either way.
- New time off is refused if it's over in every time zone, or reaches more than two years from today. An entry that keeps its first day can be changed however old that is, and its last day can be moved into the past.
- Colleagues stop seeing time off once it's over. Its owner still can, and can remove it.
- Colleagues' screens cut someone's time off at their last day. Its owner still sees all of it, and it counts again if the last day is moved or cleared.
- Saying that you'll learn a service is shown to the team, and counts for nothing in the grid.
- To reword a claim, withdraw it and make it again. It then needs a new confirmation.
- A last day is refused if it's over in every time zone, or more than two years ahead. As for time off, that's 731 days from the date in UTC.
- A last day is set under Team, "Invite and manage", beside "Mark as having left". Neither is offered for someone who hasn't accepted their invitation, though they can be a successor. The form says that everyone will see it. It shows on the Team screen and under the grid, even if it's after the weeks shown.
- Once a last day has passed, the Team screen reminds every manager to mark that person as having left. They then no longer count under "Who can repair it", or against a colleague's "Nobody else knows".
- Marking someone as having left isn't refused if their last day has just been changed. It clears the day, whatever was planned.
- Someone's own time-off warning stops at their last day.
- The ranking and the "Known by" totals count only experts who are still here on the last date shown. The ranking suggests a learner only if they are too.
- A service needs another expert if it has under two, or has a gap in the weeks that are shown. Those with the fewest experts rank first, then the most important, then those with the most uncovered days.
- The totals and the gaps cover only the weeks that are shown, so a gap may go on past its listed end.
- In a preview, a ticked name with no date is gone throughout. With a date, that or their real last day applies, whichever is earlier.
- Whenever "Known by one person" falls in a preview, it says why: "Down from 1, as more are known by nobody".
- If a ticked person is still here on the last date shown, a preview names them beside the totals: "Bo is still here throughout these weeks." Someone who is only away on that date is still here.
- "Show the weeks after" then moves the grid on by whole weeks, until its first week has the day after the latest of those people's last days. It stops 104 weeks ahead, and isn't offered there. Ticks, dates and the number of weeks are kept.
- A preview's ticks and dates are forgotten at a reload, or on leaving that screen.
- A handover's rows go by how many experts stay, meaning that they have no last day, then by importance, then by name.
- "0 experts stay" has the red of the ranking's "No expert", and "1 expert stays" the amber of its "Only Bo".
- A row reads "No successor", or follows the successor's claim: "Not started", "Learning", "Waiting to be confirmed" or "Done". After the last day, a successor who isn't done is also "Overdue".
- Days together are the Mondays to Fridays, from today through the last day, on which neither person is away.
- Choices of successor with a waiting claim come first, then learners, then the rest. Ties go to the most days together, then by name.
- Moving a last day keeps its successors. Clearing it drops them.
- "Sign off" shows only when there's something to sign off, and still works after the last day. It first lists the successors' waiting claims in the handover's order, each with its service, successor and words. Accepting says how many were confirmed.
- If the reader's own claim is left off that list, it says so. If no other is waiting, they have no button.
- That list stays as it was when it opened, so a claim that's made meanwhile stays waiting. Moving the last day meanwhile doesn't stop the sign-off.
- Whoever signs off is each claim's confirmer, and can take each back singly.
- A successor who isn't done sees that at the top of their Claims screen, soonest first. The ranking names them too, unless they're ticked in a preview.
- Someone who is marked as back gets their claims and time off back too, but no last day or naming.
- Initials are the first letters of a name's first and last words, in the grid and in an avatar alike. One word gives one letter, and any kind of space separates words.
- The grid shows a lone expert's initials. Experts who share theirs, even in different services, get another letter, as in "AnL" and "AlL", or failing that a number, and a key under the grid says who is who.
- Service names that differ only in case or in spaces at their ends count as the same.
- People choose their own names, and their earlier confirmations then show the new one. A look-alike letter, such as a Cyrillic "А" in "Ann", makes a different name, and different initials.
- People's names count as the same if they differ only in case, spacing or characters that aren't drawn. One with a hidden character, such as a direction mark, is refused. Namesakes that are already saved stay until one changes their name.
- An admin that ADMIN_EMAIL adds is called "Admin", or "Admin 2" and so on if that's taken.
- A warning comes from the server, and not from the screen. If more is at stake by the time that it's accepted, the question is asked again with the longer list.
- A warning names the leaver too, as in "Di for Fax, from Ann", since someone may follow two. A last day's form has its warning in it, and clearing the day asks a question.
- No screen or dialog is wider than a phone. Long words wrap, and grids and tables scroll by themselves.
- A dialog that has a form is closed by Cancel or Escape, and not by a click beside it.
- A runbook link is refused unless it's an http or https address with a valid host, and no user name or backslash.
