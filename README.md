# Idle on Paper

A mine inspectorate's weekly check-in. Operators say which days each mine was working, under
maintenance only or idle, and contractors separately say where they worked, and sign off each week as
complete. Inspectors see the two side by side, review the days that disagree, remind mines of the days
that they haven't reported, and keep a list of the mines to visit.

    ADMIN_EMAIL=you@example.com ADMIN_PASSWORD=… stet run --watch

Open http://127.0.0.1:8081 and sign in as that admin. Register a few companies and mines, and invite
someone from each company. `stet run` prints the mail that it would send, which has their links.
People can also create an account, and wait for an inspector to link it to their company. Nothing is
due from a contractor until it's given dates, under Register and then Companies.

NOTES.md has the rules. In the code, start with src/state.stet, which has the data and its rules,
src/comparison.stet, which judges a day, and src/access.stet, which says who may see what. The
screens are in site/src/. `stet prove` and `stet test --scripts` check it all, and need Node 22.15
or later, and curl.

## What's proved
The numbers are those of the rules in NOTES.md, and "inspector" includes admins. The proofs are about
what the server saves and answers. That the page shows those answers, and sends back what the person
saw and chose, is only tested.

**For every change that the server saves,** including by a call that's added later (src/state.stet):
- Each saved finding is what that mine's reports for that day show. A mine is only contradicted on a
  day that it declared idle or under maintenance, and on which a contractor reported work. Work on a
  day that it left blank makes it silent, and never idle. Work goes without a finding only if the mine
  said that it was working, or if it's upkeep during maintenance (1–4).
- Only a company's own people file its reports, and never an inspector. An operator files only on its
  own mines, and changes no day outside the dates that the mine has then (7, 8).
- An amendment keeps the original, and every version since (9).
- Changing a reviewed day reopens it, and nothing else does (10).
- A review closes the days that it names, and gives them its outcome. Nothing else closes a reopened
  day or calls off its visit, not even a review of another day in that week (10, 13).
- A finding that's amended away leaves a mark on its day, for good. A day that was ever contradicted
  keeps its worst contradiction, as its finding or as its earlier finding (14).
- Only inspectors review and remind, in their own names. Only a contractor's own people sign off its
  weeks, in their own names too. No review, reminder or sign-off is ever changed or removed (11, 16,
  18, 20).
- No account reviews a mine's week for which it has filed, or which it has signed off for a
  contractor that has a report on that mine (15).
- A week only becomes signed off by a new sign-off, and can't get another while that stands. Any later
  filing by that contractor for the week needs a reason, and ends the sign-off (17).
- A mine's week has at most one reminder under each date. It records just the days within the mine's
  dates that the operator had left blank, whatever contractors reported (20, 21).
- Only inspectors change the register and contractors' dates, or link people to companies.
- No mine is added or renamed with a name that looks like another mine's, nor a company with one like
  another company's. Which names count as looking alike is only tested, and so is that the others are
  accepted.

**For today's calls.** A new one needs claims of its own.
- **Lists** (3, 4; src/docket_proof.stet, src/docket.stet). Work at an idle or silent mine, or production
  during maintenance, puts that week on the list to review until the day is reviewed. So does a
  reopened day. Only a search leaves a week out. A finding that's amended away before its review is on
  its own list, unless another has taken its place. A mine that needs a visit is on the list of visits.
  This covers which weeks and mines are listed, and not their order or the rest of their rows.
- **Privacy** (5, 6; src/privacy.stet). What a reporter is sent doesn't depend on another company's
  reports, sign-offs or dates as a contractor, or on any finding, review or reminder. That covers their
  profile, first screen, own report and week to sign off, and the answer to a filing or a sign-off,
  even a refusal. It doesn't cover how long a reply takes, or what the server's library adds, such as
  headers and live updates.
- **Filing** (7, 8; src/reports.stet). A report that keeps to the rules and the limits is accepted,
  unless a colleague's version has come in first. Its days are saved as they were sent, and only for
  the company that it was sent for. One that fills in a day which hasn't begun is refused. A mine's
  dates never stop a contractor's filing. Bringing a colleague's days into the form, so that a filing
  changes only its filer's days (9), is the page's job, and is only tested.
- **Reviewing** (12, 15; src/reviews.stet). An inspector is sent every company's entries for the mine's
  week. Their review is accepted just when nothing has been filed or reviewed there since, rule 15
  doesn't bar them, and they've ticked one or more days, each with something to review. Those days get
  the chosen outcome, and the others stay as they were.
- **Signing off** (16–18; src/sign_offs.stet). A signer is sent their company's work at every mine.
  Their sign-off is accepted just when the company has filed nothing for that week since, the week has
  ended, no sign-off stands, and they're within the daily limit. It changes no report, finding or
  review.
- **Due weeks** (src/standings.stet). A week is due from a contractor just when it has a day between
  the contractor's dates, has ended, and has no sign-off standing. That the first screen, the lists,
  the count and "Waiting on" pick the right weeks and contractors is only tested.
- **Reminding** (20–22; src/reminders.stet). On a site that can send mail, a reminder is accepted just
  when there's a day to ask for, the week has ended, it has had no reminder today, and there's someone
  to mail. It's saved under today's date, and changes no report, finding or review. A refusal queues no
  mail, and any mail that's queued has all the unreported days. That each reporter gets one, its words
  and link, and the count that the inspector is told are only tested. So is that the lists, totals and
  download ignore reminders.
- **Who is mailed** (19; src/reminder_mail.stet). A reminder's mail goes to one address. Each time that
  sending begins, its owner reports for the mine's operator, isn't disabled and has accepted any
  invitation. The second check, just before the relay has the whole mail, is only tested.

"Today", "begun" and "ended" go by the server's time zone.

The compiler also checks that only the six functions listed in src/main.stet can open a saved report,
sign-off, finding, review or reminder. The one that gives reporters access is proved to open only
their company's. That wouldn't stop a new call from leaking: any code can use what those functions
return, and can tell which rows exist, which lists a week is on, and whether it's signed off.

The proofs take Stet's store, sign-in and time zones on trust, and say nothing of a call that panics.
A full disk can still refuse a valid call. Those about today's calls assume that the saved data
follows the rules above, and that each report's mine is in the register. Data from an earlier release
is checked when a new one starts, but only for its findings.

## What's checked on every save
- Only an inspector sets someone else's name.
- No report, by any call, fills in a day that hasn't yet begun anywhere in the world.
- No sign-off, by any call, is of a week that hasn't yet ended anywhere in the world.
- No reminder, by any call, is for a week that hasn't yet ended anywhere in the world.
- Nobody files more than 2,000 versions and sign-offs in a day, by any call.

## What's only tested
- That whole replies, from every route, keep a first report, an amendment, a review, a sign-off, a
  reminder or a contractor's dates secret from other companies. The tests play a scene with the secret
  and without it, and compare. Nor is an open screen sent anything when others file, sign off or review.
- That a review or sign-off which was prepared before a change is stopped once (12), that unfiled days
  come back, that a filing changes only its filer's days (9), and that unfiled days don't follow
  someone to another company (7). Each is tried with the eleven interruptions in
  src/scenes/interruptions.tests. Also that nothing comes back after a filing or a Cancel, apart from a note
  in another tab.
- That names which already clash stay, and can be edited. test/clashing_names.sh starts the server on
  such data.
- That repairs, pumping and surveying don't count as production.
- That only an admin can make someone an inspector. The proofs take each account's role as given.
- That reporters can't use an inspector's calls, that someone who is disabled or demoted can't file,
  review or link, and that someone who has left a company can't get its report by repeating a call.
- That an earlier finding is one that the day really had, and that a contractor which took back its
  work is named. The tests compare both with a plain model.
- That weeks which an earlier release saved get their earlier findings (src/backfill.stet).
  test/old_store.sh starts the server on such data.
- That data from before sign-offs keeps its findings, and has nothing due. test/before_sign_offs.sh
  starts the server on such data.
- Which work a sign-off is shown to have covered, and which is marked "added after sign-off". Both
  are worked out from the versions, and src/report.tests compares them with a plain model.
- Which label a contractor's week has, beyond whether a sign-off stands.
- That inspectors see the email address on each version and sign-off, and reporters don't.
- That a reminder is refused without mail settings (test/no_mail.sh), and that its mail outlasts a
  restart and five days with no relay. Which rows have the button, their dates and the history.
- That the Weeks screen's Report column is in view on a phone. That test needs Chromium, so it only
  runs with `stet test --browser src/remind_button.tests`.
- How lists are sorted, searched and split into pages, the rest of what's in their rows, and the
  totals, boards and download. So is the saving of a report's or a review's note.
- People acting at once. src/races.tests overlaps up to four calls in every order of arrival. Two
  more tests vary the order of the server's own tasks, but only have time for about eight each.
- Lost replies, crashes and restarts, and everything about the page.

## Whom it trusts
Inspectors decide who reports for each company, so one could link a second account of their own and
file in a company's name. Inspectors see the address of the account that filed each version, but the
bar on reviewing one's own filing or sign-off only knows accounts, and not who is behind them. Any
wider conflict of interest is for admins to judge. Any admin can demote or disable another. A
sign-off is only the contractor's word.

## Limits
- A person can file or sign off 2,000 times a day, counted in UTC and apart from their colleagues.
  That's under 20 MB. A hostile account can add that much each day until it's disabled, and nothing
  removes it.
- Names are compared without their capitals, invisible characters and extra spaces. Letters of other
  alphabets that only look alike aren't covered, so "Ore" with a Cyrillic O is another name.
- A report can have 100 versions. After that, nobody can correct it.
- A reminder's mail can arrive twice, if the server stops just as the relay takes it. Both copies have
  the same id, so many mailboxes show one. A mail that the relay refuses is tried every few minutes,
  and no screen says so. To stop that for a dead address, disable its account.
- The download is known to work with 10,000 listed weeks, each with all seven days listed. That's
  70,000 lines and 8 MB. It has failed with 280,000 weeks.

## Stet's parts
The lists are extra/data_table's. Three things that look like tables aren't: the grid for filling in
a week and the side-by-side view are forms with fixed rows, and a reporter's weeks are cards. So are
those on a contractor's page, since each has a list of sign-offs. The links between lists aren't
widgets/tabs, since each has an address. A version's changes aren't extra/diff_view's, which
compares text. The layout has no `drafts.UnsavedDrafts`, which would show someone a draft for a
company that they've left. Reviews and sign-offs don't use `calls.deciding_on`, which misses a change
that arrives as someone signs in again.

## Putting it online
Stet's pages are experimental.

For a hosting service, run `stet release --verify --target x86_64-linux-gnu` and then `stet deploy docker`, which adds a Dockerfile and out/backup. Ship everything in out/, and give it these settings. `stet doc DEPLOY BACKUPS` has the rest.
- HOST=0.0.0.0 serves other machines, and PORT is 8080 by default. HOSTS lists the names that people call it by, separated by commas, such as notes.example.com or a router's nas.lan or nas.fritz.box. The server refuses any other, apart from an address or a local name such as localhost.
- STET_BEHIND_PROXY=https says that a proxy in front of it handles TLS. With no proxy, as on a local network, set it to `none`. Passwords and cookies then travel unencrypted.
- DATA is the folder that it saves in, which has to be on a disk that lasts. After the first start, set DATA_THERE=1, so that it won't start empty if that disk is missing. Back it up with `out/backup --from FOLDER --to NEW_FOLDER`, and never with cp.
- ADMIN_EMAIL and ADMIN_PASSWORD add an admin. Use an address that's yours, since its mail can reset the password. If no admin can sign in, a new address adds another.
- SMTP is the mail relay's HOST:PORT, and SMTP_LOGIN is user:password@HOST if it needs a login. MAIL_FROM is the sender's address, and SITE_URL is where a mail's links lead. Without mail, nobody can join, be invited or be reminded. To try the built server on your own machine, SMTP=log prints it instead.
- TZ is the inspectorate's time zone, such as Australia/Perth. It decides when a day begins and when a week's reports are due.

On data from a release that kept no earlier findings, the first start works them out, which took a
second for 10,000 weeks. It goes by the times of the versions, so it can be wrong about a week during
whose filings the clock was set back. Take a backup first, since such a release won't start on the
data afterward.

Take one before the first release that has sign-offs too, and the first that has reminders. Once
either has been used, the release before it won't start on the data.

After the first release that merges a report's days one by one, a report's form that was open needs a
reload. Days that were left unfiled before it are only quoted, and have to be entered again.
