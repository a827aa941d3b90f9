# Notes

## Open questions

The brief is silent on these. Each has the answer that the app gives today.

- **What stops a manager confirming their own claim from a second account?** Nothing. They can invite another address of theirs under a made-up name, confirm from it, and mark it as having left. Engineers then see only that name on the confirmation. The alternative is that nobody can be confirmed by someone whom they invited, directly or not, but then the first admin could never be confirmed. Please decide before a release.
- **Does whoever confirms a claim have to be an expert too?** No. Otherwise a service's first claim could never be confirmed. Everyone can see who confirmed it.
- **Do weekends count?** Yes, since services break on Saturdays too. Someone is away only on the days that they've entered, so two entries of Monday to Friday leave them counted for the weekend between.
- **Does a confirmation expire?** No, not even when the colleague who gave it leaves. Its date is shown, and it can be taken back.
- **May people choose their own names?** Yes, if nobody else has the name, and their earlier confirmations then show the new one. A look-alike letter, such as a Cyrillic "А" in "Ann", still counts as different. The alternative is that only managers set names.
- **Is there more than one team?** No. One server is one team.

## Rules that must always hold

### Who may see and do what

| Person | Sees | Does |
|-|-|-|
| A visitor, or someone who has left | Nothing | Nothing |
| An engineer | The services, all claims, the grid, and the dates of everyone's current and coming time off | Makes and withdraws their own claims, confirms colleagues' claims, and enters their own time off |
| A manager | That, email addresses, and the departure preview | That, and lists the services, sends claims back, invites engineers and marks them as having left |
| An admin | The same as a manager | That, and gives out roles |

### Coverage

- A service is covered on a day only if someone with a confirmed claim is not away that day.
- Someone who has left covers nothing.
- Previewing a departure never changes anything that other people see.

### Claims

- Nobody can confirm their own claim.
- Nobody can confirm in someone else's name, and a confirmation is for the words that were confirmed.
- Nobody can make, reword or withdraw someone else's claim. Claims do go when their service is removed.
- Only the colleague who gave a confirmation, or a manager, can take it back.
- Only a manager can send someone's claim back to learning.
- Every claim is for a service that's listed.

### Services, time off and people

- Only a manager can add, change or remove a service, and no two services have the same name.
- Nobody can enter, change or remove someone else's time off.
- Time off never ends before it starts, and one person's entries never overlap.
- Nobody else can read the note on your time off, not even an admin.
- Only a manager can say that someone has left or is back.
- Nobody is given a name that someone else has, even someone who has left.

## Other rules that a user would notice

- Today is the date on the reader's device. Time off is in whole days, and includes its first and last.
- Time off is never refused for leaving a gap. The person is shown the gap, and decides. For days that are over, or too far off to be booked, the form says nothing either way.
- New time off is refused if it's over in every time zone, or reaches more than two years from today. An entry that keeps its first day can be changed however old that is, and its last day can be moved into the past.
- Colleagues stop seeing time off once it's over. Its owner still can, and can remove it.
- Saying that you'll learn a service is shown to the team, and counts for nothing in the grid.
- To reword a claim, withdraw it and make it again. It then needs a new confirmation.
- A service needs another expert if it has under two, or has a gap in the weeks that are shown. Those with the fewest experts rank first, then the most important, then those with the most uncovered days.
- The totals and the gaps cover only the weeks that are shown, so a gap may go on past its listed end.
- A preview's ticks are forgotten at a reload, or on leaving that screen.
- Someone who is marked as back gets their claims and time off back too.
- Service names that differ only in case or in spaces at their ends count as the same.
- People's names count as the same if they differ only in case, spacing or characters that aren't drawn. One with a hidden character, such as a direction mark, is refused. Namesakes that are already saved stay until one changes their name.
- An admin that ADMIN_EMAIL adds is called "Admin", or "Admin 2" and so on if that's taken.
- A dialog that has a form is closed by Cancel or Escape, and not by a click beside it.
- A runbook link is refused unless it's an http or https address with a valid host, and no user name or backslash.
