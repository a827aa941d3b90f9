# Reviews

## 2027-01-08, at a31ec7b

One cosmetic bug was found. Nothing that was tried gave a wrong count, lost data or let someone do what they may not. The examples start from `team_in_handover`, in src/leaving_team.tests.

### What was tried
- **Signing off:** lost replies, an outage, a double click, and Cancel, Escape or Back while it's being sent. Also a claim reworded, a service renamed and the leaver marked as having left while the list was open.
- **Other screens:** a last day changed under its open dialog, two tabs editing one time off, and a demotion or a departure with a screen open. Also a second person on the same browser, the days after a last day, and 600 random steps.
- **Odd input:** names in several scripts, runbook links, mistyped years, addresses out of range, and time zones from UTC−12 to UTC+14.
- **The built server:** a stranger, another site, and eight sign-offs of 288 claims at once, of which just one was saved. After a kill its data was the same, and a repeat changed nothing. It wouldn't start on a file cut short, or on a folder in use.
- **Size:** 60 people, 300 services, 1,100 entries of time off and a last day two years ahead. In Chromium the six-week grid took 3.4 s to open and 2.6 s to page, and the preview 2.3 s to open. The other screens took a second or less.

### Bugs
1. **A no-break space in a name spoils its initials in the grid (cosmetic).**
   - Input: under "Your account", Ann pastes "Ann" with a no-break space (U+00A0) before it, and saves. It's accepted.
   - Right answer: Fax's cells read "A" on the days when she alone can repair it, as they do after an ordinary space. NOTES.md says that the grid shows a lone expert's initials.
   - What it did: those 11 cells are blank, with no key under the grid. Their amber is right. Likewise, "Ann Lee" with a no-break space in the middle reads "A", and not "AL".

### For the owner to decide
Each of these was seen, and none breaks a rule in NOTES.md. The likeliest to hurt come first.
1. **Two weeks off, entered as two Mondays to Fridays, leave the weekend between covered.** Di is Fax's last expert, and enters March 15–19 and 22–26. March 20 and 21 aren't shown as a gap.
2. **A row with no successor is never "Overdue".** On March 15, with nobody named for Fax, it reads a grey "No successor". The two rows that are further along have the red "Overdue".
3. **Successors are dropped for good, with no word of it in the dialog.** Giving Cy a last day drops him as the successor for Payments, even if it's in 2029 and is then cleared. So does marking a successor as having left, and then as back. An engineer who takes back his confirmation of Ann's claim drops that row's successor too, and confirming again doesn't restore it.
4. **Someone whose last day has passed keeps all their powers** until they're marked as having left. Ten days after his, a manager signed in and removed Payments with its claims.
5. **A manager can confirm their own claim from a second account.** Max invited "Pat", confirmed his claim to Fax as Pat, and marked Pat as having left. It still reads "Confirmed by Pat".
6. **A look-alike letter lets someone pass for a colleague.** Cy renamed himself "Аnn", with a Cyrillic "А", and his confirmation reads "Confirmed by Аnn". Services can look alike too: "A B" and the same with two spaces are both accepted.
7. **A team's only admin can't be given a last day,** since nobody can set their own. They have to make another admin first, or the grid goes on counting them.
8. **A private note that's typed and not saved stays in the browser's storage, as plain text.** It came back for Ann after she closed the tab. Bo wasn't shown it when he signed in on her browser.
9. **Renaming a service doesn't stop a sign-off.** Ann's open list read "Di on Fax" after Fax had become Billing, and accepting it confirmed Di for Billing.
10. **A name that starts with a digit reads as a count.** A lone expert called "2pac" is shown as "2", and only the amber says that it's one person.
