# Reviews

## 2027-01-08, at a31ec7b

One cosmetic bug was found. Nothing that was tried gave a wrong count, lost data or let someone do what they may not. The examples start from `team_in_handover`, in src/leaving_team.tests.

### What was tried
- **Signing off:** lost replies, an outage, a double click, and Cancel, Escape or Back while it's being sent. Also a claim reworded, a service renamed and the leaver marked as having left while the list was open.
- **Other screens:** a last day changed under its open dialog, two tabs editing one time off, and a demotion or a departure with a screen open. Also a second person on the same browser, the days after a last day, and 600 random steps.
- **Odd input:** names in several scripts, runbook links, mistyped years, addresses out of range, and time zones from UTC−12 to UTC+14.
- **The built server:** a stranger, another site, and eight sign-offs of 288 claims at once, of which just one was saved. After a kill its data was the same, and a repeat changed nothing. It wouldn't start on a file cut short, or on a folder in use.
- **Size:** 60 people, 300 services, 1,100 entries of time off and a last day two years ahead. In Chromium the six-week grid took 3.4 s to open and 2.6 s to page, and the preview 2.3 s to open. The other screens took a second or less.

### Bugs
1. **A no-break space in a name spoils its initials in the grid (cosmetic).**
   - Input: under "Your account", Ann pastes "Ann" with a no-break space (U+00A0) before it, and saves. It's accepted.
   - Right answer: Fax's cells read "A" on the days when she alone can repair it, as they do after an ordinary space. NOTES.md says that the grid shows a lone expert's initials.
   - What it did: those 11 cells are blank, with no key under the grid. Their amber is right. Likewise, "Ann Lee" with a no-break space in the middle reads "A", and not "AL".

### For the owner to decide
Each of these was seen, and none breaks a rule in NOTES.md. The likeliest to hurt come first.
1. **Two weeks off, entered as two Mondays to Fridays, leave the weekend between covered.** Di is Fax's last expert, and enters March 15–19 and 22–26. March 20 and 21 aren't shown as a gap.
2. **A row with no successor is never "Overdue".** On March 15, with nobody named for Fax, it reads a grey "No successor". The two rows that are further along have the red "Overdue".
3. **Successors are dropped for good, with no word of it in the dialog.** Giving Cy a last day drops him as the successor for Payments, even if it's in 2029 and is then cleared. So does marking a successor as having left, and then as back. An engineer who takes back his confirmation of Ann's claim drops that row's successor too, and confirming again doesn't restore it.
4. **Someone whose last day has passed keeps all their powers** until they're marked as having left. Ten days after his, a manager signed in and removed Payments with its claims.
5. **A manager can confirm their own claim from a second account.** Max invited "Pat", confirmed his claim to Fax as Pat, and marked Pat as having left. It still reads "Confirmed by Pat".
6. **A look-alike letter lets someone pass for a colleague.** Cy renamed himself "Аnn", with a Cyrillic "А", and his confirmation reads "Confirmed by Аnn". Services can look alike too: "A B" and the same with two spaces are both accepted.
7. **A team's only admin can't be given a last day,** since nobody can set their own. They have to make another admin first, or the grid goes on counting them.
8. **A private note that's typed and not saved stays in the browser's storage, as plain text.** It came back for Ann after she closed the tab. Bo wasn't shown it when he signed in on her browser.
9. **Renaming a service doesn't stop a sign-off.** Ann's open list read "Di on Fax" after Fax had become Billing, and accepting it confirmed Di for Billing.
10. **A name that starts with a digit reads as a count.** A lone expert called "2pac" is shown as "2", and only the amber says that it's one person.

## 2027-01-08, at 69158cd

One more cosmetic bug was found. Nothing that was tried made this release give a wrong count, lose data or let someone do what they may not. This review looked where the one above didn't, and ran the built server and page in Chromium. In the examples today is January 8, Ann and Bo are confirmed for Payments, and Ann alone for Fax.

### What was tried
- **Mouse and keyboard:** double clicks, a row that moves under the pointer, dates typed and corrected a key at a time, and the grid's keys. Also forms that were canceled or reloaded, Back with a question open or after signing out, ten tabs, and a lost connection.
- **Counts:** 18 six-week previews with random ticks and dates, up to two years ahead and in three time zones, across clock changes and a leap day. Their marks, totals and rankings matched a separate model. So did the days together in a 14-month handover.
- **Accounts and mail:** odd addresses, old links, changed passwords, two admins demoting each other at once, and restarts with ADMIN_EMAIL set to an existing member. A local relay refused some mail and deferred some. A deferred invitation outlasted a kill, and came five minutes later.
- **Releases:** data from bcdd568, before last days, came through an upgrade. Going back worked until a last day was saved, and was then refused, as README.md says.
- **Text and display:** HTML in names and notes, long words, five browser languages, sorting the services, dark mode, high contrast and printing.
- **Size:** 120 services, 12 people away every weekend for two years, and 3 away throughout. Coverage, Services, Claims, Time off and Team each opened in about a second or less.
- **Not tried:** backups, as this copy of Stet can't make out/backup. Nor Docker, or a relay with TLS or a login.

### Bugs
1. **A link in a service's description makes its screen too wide for a phone (cosmetic).**
   - Input: set "What it does" to `See https://docs.google.com/document/d/1BxiMVs0XRA5nFMdKvBdBZjgmUUqptlbs74OgvE2upms/edit`, and open that service on a phone that's 390 pixels wide.
   - Right answer: the link wraps and the screen fits, as happens on the Services screen and in a claim's words.
   - What it did: the page is 631 pixels wide, and the Edit dialog opens partly off the screen. A person's name of 67 characters likewise widens Coverage, "What if" and their handover.

### For the owner to decide
Each of these was seen, and none breaks a rule in NOTES.md. The likeliest to hurt come first.
1. **Previewing a month's notice says "No change".** Tick Ann and Bo, each with a last day of February 8. The grid ends on February 4, so all four totals read "No change", and Payments isn't ranked, though it would lose both of its experts. Nothing points out that the dates are past the weeks shown.
2. **Marking a leaver as having left ends their unfinished handover, with no word of it in the dialog.** Di was to take over Fax, and hadn't started. Once Ann was marked, it went from Di's "Yours to take over", and the ranking named nobody for Fax, which now had no expert. The Team screen reminds managers to take this step.
3. **A tab that's left open through an upgrade goes on using the old rules.** Bo's grid was from bcdd568. After the upgrade, Ann was given a last day of January 13. Four minutes later his tab had picked up new time off, but still showed no gap, and no notice. A reload showed 22 uncovered days. Until that's changed, ask everyone to reload after a release that changes what counts.
4. **An admin's invitations outlast them.** Ada invited another address as an admin, and was then marked as having left. The link still worked, and gave an admin's account. The invitation is listed under Accounts, but not who sent it.
5. **An invitation that the relay refuses looks like any other.** After a 550, the invitation had succeeded and the person was listed as invited. Only the server's log says that no mail went.
6. **Inviting someone again replaces their name and role without asking.** There's no "Send again", so Maya retyped the address of Pat, an invited manager. The form's role starts as "engineer", and Pat became one.
7. **A printed grid loses its last week.** In portrait, on Letter paper, it's headed "Jan 8 – Feb 4" and stops at January 28, so Fax's red days in February are missing. The totals and the list of gaps are still printed.
8. **Someone with three names has two sets of initials.** Mary Ann Smith is "MA" in the grid, and "MS" in her avatar on the same screen. There, "MA" is also the avatar of Max Adler, who is no expert, and the grid has no key.
9. **In a high-contrast mode, the bars under "Who's away" vanish,** and so do the grid's colors. Its numbers and initials can still be read.
