# Who Else Knows This

This web app shows a team which of its services would have nobody able to fix them on the days when people are away.

A manager lists the services. Engineers say which they could repair alone, a colleague confirms each claim, and everyone enters their time off. The app draws the coming weeks as a grid, in which a day is red if nobody could repair a service and amber if just one person could. It also ranks the services that most need another expert.

## Finding a first gap

The app is written in Stet. Start it from this folder, and it saves its data in data/.

    ADMIN_EMAIL=you@example.com ADMIN_PASSWORD=a-long-password stet run

1. Open http://127.0.0.1:8080, and sign in with that address and password.
2. Press "Invite your team". Enter Ann and ann@example.com, and press "Invite". No mail is set up yet, so the server prints her link in the terminal.
3. Open that link in a private window, which will be Ann's. Choose a password, press "Sign in with it", and sign in as ann@example.com.
4. In your own window, go to Services, press "Add a service", and add Payments. Under Coverage, all 28 of its cells read "0", since nobody knows it yet.
5. As Ann, go to Claims, press "I can repair it", and then "Ask for confirmation". The grid doesn't change, because her word alone doesn't count.
6. In your own window, go to Claims and press "Confirm". Every cell now reads "A", for Ann.
7. As Ann, go to Time off, enter the three days that start tomorrow, and press "Add time off".

Under Coverage, those three cells are now red and read "0". The totals are 1 service with a gap, 3 uncovered days, 1 service known by one person and 0 known by nobody. The gap is listed below the grid as "Ann will be away".

From there, a manager can tick names under "What if" to see the grid without those people. When someone really gives notice, a manager sets their last day under Team, "Invite and manage". The Team screen then links to their handover, where a manager names a successor for each of their services, and a manager or the leaver signs off the successors' claims. NOTES.md has the rules.

## What's proved and what's tested

The brief has three rules.

1. **A service is covered on a day only if someone with a confirmed claim is not away that day.** This is proved from the saved data to each cell's count. A cell counts exactly those who have a confirmed claim, aren't away, haven't left and aren't past their last day. Sending the data to the page and drawing the cell are only tested, against a plain model.
2. **Nobody can confirm their own claim.** This is proved of each account, for every change that the server can make.
3. **Previewing a departure never changes anything that other people see.** The compiler checks that the preview's screen can't ask the server to save anything. That ticking a name sends no request at all, and leaves nothing on the device, is only tested.

These are proved too:
- Only a manager changes a service or a last day, names a successor, or says that someone has left or is back. Nobody changes someone else's time off, or makes, rewords or withdraws their claim, except by removing its service.
- A confirmation is in its giver's name and for the words that were claimed, and only they or a manager can unconfirm someone else's claim.
- A service's gaps are exactly its uncovered days in the weeks shown, and the gaps shown for planned time off are exactly those that it would leave in that person's services. The ranking has the right services, by fewest experts, then importance, then uncovered days.
- A preview counts exactly those who would stay. Neither a preview nor a first last day makes any day look safer.
- A handover has just the leaver's confirmed services, and each row follows its successor's saved claim. A successor is always on the team and has no last day. A sign-off confirms all of the claims that it listed or none, and changes no other.
- Time off and last days are saved as they were entered, and one person's time off never overlaps.
- When someone is marked as having left or demoted, no invitation stays recorded as theirs. That the links then stop working is only tested.
- A step that has a warning drops just the successors that the warning is worked out from. Putting names to them, and asking before the step, are only tested.
- Confirming, signing off, setting a last day and naming a successor refuse any version but the saved one. That every change makes a new version is only tested.
- Nobody is given a name that someone else has, and no two people read the same in the grid. Which spellings count as the same name is only tested.
- A note on someone's time off makes no difference to what the queries that are listed in src/privacy.stet tell anyone else.

The proofs are about calls that return, and they stop at the functions that the screens call. They take Stet's word for its store, its sign-in and how a page runs. That service names are unique, and that time off runs forward, is checked on every change instead.

The rest is only tested. That includes what the screens draw and say, the totals, initials, fitting a phone, that only an admin gives out roles, and who can see email addresses and past time off. So is what happens in a race, after a lost reply or after a crash.

## Limits

- One account counts as one person, and managers are trusted. A manager could invite a second address of their own, and confirm their claim from it. Any admin can demote or lock out another.
- A team's only admin can't be given a last day.
- Someone is away only on the days that they enter, so two entries of Monday to Friday leave them counted for the weekend between.
- Removing a service drops its successors without listing them. The other steps' warnings can miss something that's added in the instant before the save.
- Renaming a service doesn't stop a sign-off that's open, whose list still has the old name.
- An invitation that the mail relay refuses looks like any other, and only the server's log says so. Inviting someone again replaces their name and role.
- Initials take a word's first character, so "Ann Lee (Berlin)" reads "A(", and "2pac" reads like a count. A look-alike letter, such as a Cyrillic "А" in "Ann", makes a different name.
- A printed grid loses the days that don't fit, and a high-contrast mode loses its colors and bars.
- What's typed and not yet saved stays in the browser's storage, including a note on time off.
- A tab that's left open through an upgrade keeps the old rules until it's reloaded, so ask everyone to reload.
- Invitations from before the app recorded senders aren't withdrawn when their sender leaves or is demoted. After upgrading from such a release, withdraw or resend any that Accounts still lists as "Invited".
- A release from before last days or senders refuses data that has one in it. `stet doc STORE-MIGRATIONS.back` says how to go back.
- Stet's pages are experimental, and `stet doc KNOWN.pages` lists their known bugs.

## Putting it online

For a hosting service, run `stet release --verify --target x86_64-linux-gnu` and then `stet deploy docker`, which adds a Dockerfile and out/backup. Ship everything in out/, and give it these settings. `stet doc DEPLOY BACKUPS` has the rest.
- HOST=0.0.0.0 serves other machines, and PORT is 8080 by default. HOSTS lists the names that people call it by, separated by commas, such as team.example.com or a router's nas.lan or nas.fritz.box. The server refuses any other, apart from an address or a local name such as localhost.
- STET_BEHIND_PROXY=https says that a proxy in front of it handles TLS. With no proxy, as on a local network, set it to `none`. Passwords and cookies then travel unencrypted.
- DATA is the folder that it saves in, which has to be on a disk that lasts. After the first start, set DATA_THERE=1, so that it won't start empty if that disk is missing. Back it up with `out/backup --from FOLDER --to NEW_FOLDER`, and never with cp.
- ADMIN_EMAIL and ADMIN_PASSWORD add an admin. Use an address that's yours, since its mail can reset the password. If no admin can sign in, a new address adds another.
- SMTP is the mail relay's HOST:PORT, and SMTP_LOGIN is user:password@HOST if it needs a login. MAIL_FROM is the sender's address, and SITE_URL is where a mail's links lead.

## Changing it

Start reading at share/coverage.stet, which has the rule for coverage. src/state.stet has the saved data, src/rules.stet has what every change must pass, and src/access.stet says who may do what. The screens are in site/src, and the helpers that tests share are in src/helpers.

`stet run --watch` serves the app at http://127.0.0.1:8081 while you edit. That and the tests need Node 22.15 or later. A change has to pass both of these:

    stet prove --thorough
    stet test --thorough --scripts

The page uses Stet's look, data_table, dialog, menus, toasts, tooltips, avatar and icons. It leaves these parts that might have fitted:
- The grid is a plain table and not a data_table, since it needs up to 42 narrow columns and a second group of rows, and has nothing to sort or page.
- A handover, its choices and its sign-off are plain lists, and not a data_table and a combobox, since their order is a rule and every choice should be in view to compare.
- The preview has checkboxes and not a MultiSelect, so that every name is in view and one click away.
