# Idle on Paper

A mine inspectorate's weekly check-in. Operators say which days each mine was working, under
maintenance only or idle, and contractors separately say where they worked. Inspectors see the two
side by side, review the days that disagree, and keep a list of the mines to visit.

    ADMIN_EMAIL=you@example.com ADMIN_PASSWORD=… stet run --watch

Open http://127.0.0.1:8081 and sign in as that admin. Register a few companies and mines, and invite
someone from each company. `stet run` prints the mail that it would send, which has their links.
People can also create an account, and wait for an inspector to link it to their company.

NOTES.md has the rules. In the code, start with src/state.stet, which has the data and its rules,
src/comparison.stet, which judges a day, and src/access.stet, which says who may see what. The
screens are in site/src/. `stet prove` and `stet test --scripts` check it all, and need Node 22.15
or later.

## What's proved
For every call that the server takes, including any that's added later:
- A saved finding is what comparing that mine's reports for that day gives. A mine is only
  contradicted on a day that it declared idle or under maintenance, and a contractor reported work.
  Work on a day that it left blank makes it silent, and never idle. Reported work goes without a
  finding only if the mine said that it was working, or the work is upkeep during maintenance.
- A report only ever gains versions, so the original is kept.
- Changing a reviewed day reopens it. A day's outcome only changes, and a reopened day only closes,
  when a review of that mine's week is added.
- Reviews are only added by inspectors, in their own names, and are never changed.
- A report is only filed by someone who is linked to its company and isn't an inspector, and an
  operator's is on a mine of its own.
- Only inspectors change the register, or link people to companies.

The compiler also checks that only the five functions listed in src/main.stet can look inside a
report, a case or a review. The one that serves reporters is proved to open only their company's.

These proofs take Stet's store and its sign-in on trust, and don't say that any call succeeds.

## What's only tested
- That no company can tell what another has reported, or that a day was reviewed. The tests play a
  scene with the secret and without it, and compare every reply, but not how long each takes.
- That the lists, totals, boards and download show what's saved, and that a review is applied to the
  days that were ticked. Which kinds of work count as production is tested too.
- That a review or an amendment from a screen that's out of date is refused.
- That nobody reports on a day that hasn't begun. This is also checked on every save.
- Lost replies, people acting at once, crashes and restarts, and everything about the page.

## Whom it trusts
Inspectors decide who reports for each company, so one could link a second account of their own and
file in a company's name. Each version records the account that filed it. Any admin can demote or
disable another.

## Stet's parts
The lists are extra/data_table's. Three things that look like tables aren't: the grid for filling in
a week and the side-by-side view are forms with fixed rows, and a reporter's weeks are cards. The
links between lists aren't widgets/tabs, since each has an address. A version's changes aren't
extra/diff_view's, which compares text.

## Putting it online
Stet's pages are experimental.

For a hosting service, run `stet release --verify --target x86_64-linux-gnu` and then `stet deploy docker`, which adds a Dockerfile and out/backup. Ship everything in out/, and give it these settings. `stet doc DEPLOY BACKUPS` has the rest.
- HOST=0.0.0.0 serves other machines, and PORT is 8080 by default. HOSTS lists the names that people call it by, separated by commas, such as notes.example.com or a router's nas.lan or nas.fritz.box. The server refuses any other, apart from an address or a local name such as localhost.
- STET_BEHIND_PROXY=https says that a proxy in front of it handles TLS. With no proxy, as on a local network, set it to `none`. Passwords and cookies then travel unencrypted.
- DATA is the folder that it saves in, which has to be on a disk that lasts. After the first start, set DATA_THERE=1, so that it won't start empty if that disk is missing. Back it up with `out/backup --from FOLDER --to NEW_FOLDER`, and never with cp.
- ADMIN_EMAIL and ADMIN_PASSWORD add an admin. Use an address that's yours, since its mail can reset the password. If no admin can sign in, a new address adds another.
- SMTP is the mail relay's HOST:PORT, and SMTP_LOGIN is user:password@HOST if it needs a login. MAIL_FROM is the sender's address, and SITE_URL is where a mail's links lead. Without mail, nobody can join or be invited. To try the built server on your own machine, SMTP=log prints it instead.
- TZ is the inspectorate's time zone, such as Australia/Perth. It decides when a day begins and when a week's reports are due.
