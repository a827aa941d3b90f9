# Who Else Knows This

An ownership directory that shows which services would have nobody able to fix them on the days when people are away.

A manager lists the services. Engineers say which they could repair alone, or would like to learn, and a colleague confirms each claim. Everyone enters their time off, and sees what it would leave uncovered before they save it. The app draws the coming weeks as a grid, and ranks the services that most need another expert. Under "What if", a manager ticks names to see all that without them, from today or after a chosen day.

When someone gives notice, a manager sets their last day under Team, "Invite and manage". They stop counting after it, and the Team screen links to their handover, where a manager names a successor for each of their services. There, a manager or the leaver presses "Sign off" to read the successors' waiting claims and confirm them in one go. Before a step drops an unfinished successor or withdraws a sender's invitations, the app lists them, and it can be cancelled. NOTES.md has the rules.

## Starting it

It's written in Stet. Its tests and `stet run --watch` need Node 22.15 or later.

    ADMIN_EMAIL=you@example.com ADMIN_PASSWORD=a-long-password stet run --watch

Sign in at http://127.0.0.1:8081, set your name by clicking your initials, and invite people under Team. Nobody can join uninvited. With no mail settings, `stet run` prints each invitation's link. Admins give out roles, and any admin can demote or lock out another.

    stet prove --thorough
    stet test --thorough --scripts

Start reading at share/coverage.stet, which has the rule for coverage, and share/handover.stet. src/state.stet has the saved data and src/rules.stet its rules, src/access.stet says who may do what, and the screens are in site/src/.

## What's proved and what's tested

The proofs are about calls that return, and take Stet's word for its store, its sign-in and how a page runs. They take each person's role as given: that only an admin gives out roles is only tested.

**Proved for every change that the server can make:**
- No account confirms its own claim, but a manager could have two (see NOTES.md). People confirm in their own name, and only the words that were claimed.
- Nobody makes, rewords or withdraws someone else's claim, unless its service is being removed.
- Only its confirmer or a manager sets someone else's claim back.
- Only a manager adds, changes or removes a service, and no claim is left without its service.
- Nobody enters, changes or removes someone else's time off, and one person's entries never overlap.
- Only a manager says that someone has left or is back.
- Only a manager sets, changes or clears a last day, and only someone on the team has one.
- Only a manager names, replaces or removes a successor, except that a naming goes when the leaver's claim stops being confirmed. No change both names someone and changes a claim.
- No naming is kept once its row has gone, or its successor has a last day or is off the team.
- An invitation's recorded sender is the manager who made that record, and is on the team. The record only goes by the invitee's own change, as when they accept, or when they're removed from the team.
- Nobody is given a name that someone else has. Which spellings count as the same name is only tested.

**Proved of coverage:**
- The screens draw from a directory that the server gathers. It has every service and its successors. It has just the people who haven't left, with their claims, their last days and all of their time off that isn't over. Each person, claim, confirmation and successor in it has the right name (src/team_spec.stet).
- The grid has a row for each service, and a column for each day of the chosen weeks. Each cell counts exactly those who, by the saved data, haven't left, have a confirmed claim, aren't away and aren't past their last day (src/end_to_end.stet). Its mark is nobody for 0, one person for 1, and several for more.
- Those counts are right for any day that wasn't over in every time zone when the directory was gathered. The grid never starts before that, even if the device's clock is behind.
- Giving a last day to someone who had none takes away their cover after it, and changes no other cover, so no count goes up.
- A service's gaps have exactly its uncovered days in the weeks shown. They're in order, and none is split.
- The warning about time off lists exactly the person's confirmed services that no colleague would cover, and on which days. It looks at each day of that time off from today, up to any last day of theirs. There's no warning for time off that's over, or that ends more than 732 days ahead.
- A preview counts exactly those who are still here on each day, by the earlier of a real and a typed last day, and never makes a day look safer. It keeps every claim but those of people who are ticked with no date, and every successor who isn't ticked. Every manager can open it, and no engineer.
- A preview's notice names just the ticked people who haven't gone by the last date shown. Its button leads to the week that has the day after a given last day, or to the furthest weeks. That it's given the latest of theirs is only tested.
- Whenever a preview has fewer services known by one person, it has more known by nobody.
- The ranking has exactly the services with under two experts or with a gap, in the order that NOTES.md gives. It counts only experts who are still here on the last date shown.
- No two people are given the same short name for the grid, even if case is ignored. Look-alike letters still count as different.

**Proved of handovers:**
- A handover has just the leaver's confirmed services, each with the number of its experts who have no last day. They go by that number and then by importance.
- A row reads "No successor" just when nobody is named. It reads "Learning", "Waiting to be confirmed" or "Done" just while the successor's saved claim is at that stage.
- A row is overdue just when the last day has passed, and it has a successor who isn't done. A row with no successor never is.
- The choices of successor are just those who have no last day and aren't confirmed for the service. They go by their claims and then by days together, which are counted as NOTES.md says.
- A sign-off lists just the rows that read "Waiting to be confirmed", in the handover's order, apart from the reader's own claims. Each has the saved service, name and words of the claim that it would confirm.

Those proofs stop at the functions that the screens call. Sending the directory to the page, passing those functions the right arguments and drawing their answers are only tested. For the grid and the preview, src/model.tests compares what's drawn with a plain model.

**Proved of single requests:**
- Any colleague can confirm the waiting claim of someone who hasn't left, unless their screen is out of date. After an unconfirm or a withdrawal, the claim isn't confirmed.
- Time off is saved with the days and the note that were entered, and changes no other entry's days. Its days are refused only if they overlap another of that person's entries, or end over two years ahead. If its first day is new, they're also refused if they're over, or began over two years ago.
- A last day is saved as it was entered. It's refused if it's over in every time zone, is more than 731 days ahead, or comes from a screen that's out of date. It changes no claim, no time off and nobody else's last day. Moving it keeps that person's successors.
- Any manager can name anyone who is eligible for a row, or remove its successor, unless their screen is out of date. That changes none of the app's other data, and so no claim and no day's cover.
- Only a manager or the leaver can sign off a handover. It succeeds just when the list isn't out of date, and each claim on it is a successor's waiting claim and isn't the signer's own.
- A sign-off confirms all of the listed claims, in the signer's name, or none. It changes no other claim, and none of the app's other data, such as a naming, a last day or who has left.
- Marking someone as having left, or lowering their role, leaves no invitation that's recorded as theirs. Just those invitees are removed, and any other change of role changes none of the app's data. That their links then stop working is only tested.
- Marking someone as having left, a demotion, withdrawing an invitation, setting or clearing a last day, and unconfirming or withdrawing a claim each drop just the namings that the step's warning is worked out from. The warning's rows are exactly those whose successor isn't confirmed. Putting names to them, and asking before the step, are only tested.
- Removing time off removes its days and its note, and no other entry's days.
- A note on someone else's time off makes no difference to the directory, the preview's data, a warning's list, or your own time off and name, even in a refusal (src/privacy.stet). A new query has to be added there.

"Out of date" is only partly proved. Each claim, last day and naming has a version. Confirming, signing off, setting a last day and naming a successor are proved to refuse any version but the saved one. That every change makes a new version is only tested.

**Checked by the compiler:**
- A preview can't save anything. Only the views that site/src/app.stet lists can send a change to the server, and the preview's screen isn't one. The page's code makes no requests but its calls to the server, and doesn't use the browser's storage. Stet itself does keep unsaved typing there, including a time-off note.
- Every screen draws its avatars by one view, which splits a name as the grid does.
- Only one function can look inside a time-off note. It's proved to read as the person who is asking.

**Checked on every change, at run time:** service names are unique, and time off runs forward.

**Only tested:**
- Ticking names and typing dates in a preview sends no request at all, and both are gone on leaving it.
- A manager can give a last day to just those whom they could mark as having left, and its passing locks nobody out.
- No screen calls someone away once they've gone, and managers are reminded to mark them.
- That the recorded sender is whoever sent an invitation last, and that "forgot password" gets a withdrawn invitee nothing.
- That cancelling a warning changes nothing, that there's none with nothing to lose, and that an out-of-date screen still gets one. The page asks the server just before it sends the step, so something that's added in that instant can go unmentioned.
- People's initials, and that every screen and dialog fits a phone however long its words are.
- Whom the ranking suggests or names as taking over, what a successor's Claims screen lists, and that a handover's ties go by name.
- Who is offered "Sign off" and when, that its list stays as it opened, that cancelling changes nothing, and the count that it reports.
- The colors of a handover's counts, and the words under a preview's totals.
- Who can see what, apart from the above. That includes email addresses, who sent an invitation, and that no other route gives away a note or past time off.
- The furthest time off that the server accepts still gets its warning.
- How dates are put into words, and that a dialog keeps what's typed in it.
- The totals, the order of other lists, and that other valid requests are accepted and saved.
- What else happens with out-of-date screens, and with races, lost replies and crashes.

## Page parts

It uses the starter's look, data_table, dialog, menus, toasts, tooltips, avatar and icons. These parts that might have fitted were left:
- The coverage grid is a plain table, with the key rules from data_table/cells. It needs up to 42 columns of about 22 pixels with dates stacked in their headings, and a second group of rows for absences, and it has nothing to sort or page.
- A handover, its choices and its sign-off are plain lists, and not a data_table and a combobox, since their order is a rule that nobody should re-sort, and every choice's days together should be in view to compare.
- The preview has checkboxes and not combobox's MultiSelect, so that every name is in view and one click away.

## Putting it online
Stet's pages are experimental, and `stet doc KNOWN.pages` lists their known bugs.

For a hosting service, run `stet release --verify --target x86_64-linux-gnu` and then `stet deploy docker`, which adds a Dockerfile and out/backup. Ship everything in out/, and give it these settings. `stet doc DEPLOY BACKUPS` has the rest.
- HOST=0.0.0.0 serves other machines, and PORT is 8080 by default. HOSTS lists the names that people call it by, separated by commas, such as notes.example.com or a router's nas.lan or nas.fritz.box. The server refuses any other, apart from an address or a local name such as localhost.
- STET_BEHIND_PROXY=https says that a proxy in front of it handles TLS. With no proxy, as on a local network, set it to `none`. Passwords and cookies then travel unencrypted.
- DATA is the folder that it saves in, which has to be on a disk that lasts. After the first start, set DATA_THERE=1, so that it won't start empty if that disk is missing. Back it up with `out/backup --from FOLDER --to NEW_FOLDER`, and never with cp.
- ADMIN_EMAIL and ADMIN_PASSWORD add an admin. Use an address that's yours, since its mail can reset the password. If no admin can sign in, a new address adds another.
- SMTP is the mail relay's HOST:PORT, and SMTP_LOGIN is user:password@HOST if it needs a login. MAIL_FROM is the sender's address, and SITE_URL is where a mail's links lead.

Marking someone as having left, or lowering their role, withdraws the invitations that they sent and that nobody has accepted yet. **Invitations from before the app recorded senders aren't withdrawn,** since their sender is unknown. After upgrading, withdraw or resend any that Accounts still lists as "Invited".

Once a last day has been saved, a release from before last days refuses that data. Likewise, one from before senders were recorded refuses data that has a sender in it. `stet doc STORE-MIGRATIONS.back` says how to go back.
