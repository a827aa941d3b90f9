# Who Else Knows This

An ownership directory that shows which services would have nobody able to fix them on the days when people are away.

A manager lists the services. Engineers say which they could repair alone, or would like to learn, and a colleague confirms each claim. Everyone enters their time off, and sees what it would leave uncovered before they save it. The app draws the coming weeks as a grid, and ranks the services that most need another expert. Under "What if", a manager ticks names to see all that without them. NOTES.md has the rules.

## Starting it

It's written in Stet. Its tests and `stet run --watch` need Node 22.15 or later.

    ADMIN_EMAIL=you@example.com ADMIN_PASSWORD=a-long-password stet run --watch

Sign in at http://127.0.0.1:8081, set your name by clicking your initials, and invite people under Team. Nobody can join uninvited. With no mail settings, `stet run` prints each invitation's link. Admins give out roles, and any admin can demote or lock out another.

    stet prove --thorough
    stet test --thorough --scripts

Start reading at share/coverage.stet, which has the rule for coverage. src/state.stet has the saved data and its rules, src/access.stet says who may do what, and the screens are in site/src/.

## What's proved and what's tested

**Proved for every change that the server can make:**
- Nobody confirms their own claim. People confirm in their own name, and only the words that were claimed.
- Nobody makes, rewords or withdraws someone else's claim, unless its service is being removed.
- Only its confirmer or a manager sets someone else's claim back.
- Only a manager adds, changes or removes a service.
- Nobody enters, changes or removes someone else's time off.

**Proved of the functions that decide:**
- A day's count is exactly the people who have a confirmed claim and aren't away, and a day is never called covered without one.
- A preview counts exactly those who stay, and never makes a day look safer.
- The ranking has exactly the services with under two experts or with a gap, and those with the fewest experts come first.
- Any colleague is allowed to confirm a claim that's waiting.
- Only one function can look inside a time-off note, and it reads as the person who is asking.

The first three of those take the directory that the server sends as given. Gathering it from the saved rows, which leaves out people who have left, is only tested. So is drawing the answers.

**Checked on every change:** service names are unique, a claim's service exists, time off runs forward and doesn't overlap, and only a manager says who has left.

**Only tested:** that a preview changes nothing for anyone else, who can see what, the totals and lists on each screen, and what happens with stale screens, races, lost replies and crashes.

## Page parts

It uses the starter's look, data_table, dialog, menus, toasts, tooltips, avatar and icons. Two parts that might have fitted were left:
- The coverage grid is a plain table, with the key rules from data_table/cells. It needs up to 42 columns of about 22 pixels with dates stacked in their headings, and a second group of rows for absences, and it has nothing to sort or page.
- The preview has checkboxes and not combobox's MultiSelect, so that every name is in view and one click away.

## Putting it online
Stet's pages are experimental, and `stet doc KNOWN.pages` lists their known bugs.

For a hosting service, run `stet release --verify --target x86_64-linux-gnu` and then `stet deploy docker`, which adds a Dockerfile and out/backup. Ship everything in out/, and give it these settings. `stet doc DEPLOY BACKUPS` has the rest.
- HOST=0.0.0.0 serves other machines, and PORT is 8080 by default. HOSTS lists the names that people call it by, separated by commas, such as notes.example.com or a router's nas.lan or nas.fritz.box. The server refuses any other, apart from an address or a local name such as localhost.
- STET_BEHIND_PROXY=https says that a proxy in front of it handles TLS. With no proxy, as on a local network, set it to `none`. Passwords and cookies then travel unencrypted.
- DATA is the folder that it saves in, which has to be on a disk that lasts. After the first start, set DATA_THERE=1, so that it won't start empty if that disk is missing. Back it up with `out/backup --from FOLDER --to NEW_FOLDER`, and never with cp.
- ADMIN_EMAIL and ADMIN_PASSWORD add an admin. Use an address that's yours, since its mail can reset the password. If no admin can sign in, a new address adds another.
- SMTP is the mail relay's HOST:PORT, and SMTP_LOGIN is user:password@HOST if it needs a login. MAIL_FROM is the sender's address, and SITE_URL is where a mail's links lead.
