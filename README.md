# Idle on Paper

A mine inspectorate's weekly check-in. Operators say which days each mine was working, under
maintenance only or idle, and contractors separately say where they worked, and sign off each week as
complete. Inspectors see the two side by side, review the days that disagree, remind mines of the days
that they haven't reported, and keep a list of the mines to visit.

    ADMIN_EMAIL=you@example.com ADMIN_PASSWORD=… stet run --watch

Open http://127.0.0.1:8081 and sign in as that admin. Register a few companies and mines, and invite
someone from each company. `stet run` prints the mail that it would send, which has their links.
People can also create an account, and wait for an inspector to link it to their company. Nothing is
due from a contractor until it's given dates, under Register and then Companies.

NOTES.md has the rules. In the code, start with src/state.stet, which has the data and its rules,
src/comparison.stet, which judges a day, and src/access.stet, which says who may see what. The
screens are in site/src/. `stet prove` and `stet test --scripts` check it all, and need Node 22.15
or later, and curl.

## What's proved
The numbers are those of the rules in NOTES.md.

**For every change that the server saves,** including by a call that's added later (src/state.stet):
- A saved finding is what comparing that mine's reports for that day gives. A mine is only
  contradicted on a day that it declared idle or under maintenance, and a contractor reported work.
  Work on a day that it left blank makes it silent, and never idle. Reported work goes without a
  finding only if the mine said that it was working, or the work is upkeep during maintenance (1–4).
- A report is only filed by someone who is linked to its company and isn't an inspector, and an
  operator's is on a mine of its own (7). It only ever gains versions, so the original is kept (9).
- No operator's filing changes a day outside the first and last days that the mine has then (8).
- Changing a reviewed day reopens it, and a day is only reopened by a report that changes it (10).
- A review closes the days that it names, and gives them its outcome. Nothing else changes a day's
  outcome or closes a reopened one, not even a review of another day in that week (10, 13).
- A finding that's amended away leaves a mark on its day, and that mark is never removed. No
  contradiction goes without one.
- A day that has a contradiction keeps that one or a worse one, as its finding or as its earlier
  finding (14). That the screens and the download show it is only tested.
- Reviews are only added by inspectors, in their own names, and are never changed (11). None is added
  by an account that has filed a version for that mine's week, or has signed off that week for a
  contractor with a report on it (15).
- A sign-off is only added by someone who is linked to that contractor and isn't an inspector, in
  their own name, and where none stands. It's never changed or removed (16, 18).
- A week only becomes signed off by a new sign-off, and any new version of that contractor's for it
  ends that (17). Once it has ever been signed off, each new version has a reason, and is saved as
  coming after those sign-offs.
- A reminder is only added by an inspector, in their own name, and is never changed or removed. A
  mine's week has at most one under each date (21). The days saved with it are just those within the
  mine's dates that its operator had left blank, so they don't depend on any contractor (22).
- Only inspectors change the register and contractors' dates, or link people to companies.

**For today's calls.** A new one needs claims of its own.
- Work at a mine that said it was idle or said nothing, and production during maintenance, puts that
  week on the list to review, unless the day has been reviewed and not reopened. So does any reopened
  day. Only a search leaves a week out (3, 4; src/listing.stet and src/docket.stet). A finding that's
  amended away before its review is on its own list, unless another has taken its place, and a mine
  that needs a visit is on the list of visits. The proofs stop at which weeks and mines the server
  lists, and say nothing of their order.
- A reporter's profile, first screen, own report and week to sign off, and the answer to a filing or
  a sign-off, are the same whatever other companies have reported or signed off, whatever their dates
  as contractors are, whatever was found, whatever inspectors wrote and whoever was reminded. That
  includes refusals (5, 6, 19; src/privacy.stet). It says nothing of how long a reply takes, of a
  panic, or of what the server's library adds, such as headers and live updates.
- The reply that a signer is sent has their company's work at every mine, and the counts of versions
  that go with it. A contractor's sign-off is accepted just when it comes with that company's current
  counts, the week has ended in the server's time zone, none stands, and the signer is within the
  limit on filings. If the counts are still the same, the company has filed nothing for that week
  since. A sign-off changes no report, finding or review (16–18; src/sign_offs.stet). That the page
  shows that work, and sends back the counts that came with it, is only tested.
- A week is worked out as due from a contractor just when it has a day between its dates, has ended,
  and has no sign-off standing (src/standings.stet). That the first screen, the lists, the count and
  "Waiting on" have the right weeks and contractors is only tested.
- A review is accepted just when its inspector isn't barred by rule 15, it comes with the week's
  current counts of versions and reviews, and it ticks only days that have something to review, and
  at least one. The reply that an inspector is sent has every company's entries, and the counts that
  go with them. If those counts are still the same, then no report has changed and no review was
  added. The ticked days get the chosen outcome, and the week's other days stay as they were (12;
  src/reviews.stet). That the page sends back the counts that it showed, and the days that the
  inspector ticked, is only tested.
- A valid report from someone who may file it is accepted, within the limits on versions and on
  filings in a day, and its days are saved as they were sent. One that fills in a day which hasn't
  begun in the server's time zone is refused (8). A mine's dates only stop a filing that's its
  operator's, and that changes a day outside them.
- A report is only saved for the company that the call names (7). That the page names the one whose
  report was being filled in is only tested.
- Once the mail settings have been checked, a reminder is accepted just when there's a day to ask
  for, the week has ended, it has had no reminder today, and there's someone to mail. It's saved under
  today's date in the server's time zone, and changes no other table, so no report, finding or review.
  Each mail is queued with all the unreported days, and a refusal queues none (21–23;
  src/reminders.stet). That the lists, totals and download take no account of reminders is only tested.
- Each try at a reminder's mail is to one address. As the try begins, that's the address of someone
  who is linked to the mine's operator, isn't disabled and has accepted any invitation (20;
  src/reminder_mail.stet). That this is checked again just before the relay has the whole mail is only
  tested. So are the mail's words and link, that each of those people gets one, and the count that the
  inspector is told.

The compiler also checks that only the six functions listed in src/main.stet can look inside a
report, a sign-off, a case, a review or a saved reminder. The one that serves reporters is proved to
open only their company's.

These proofs take Stet's store, its sign-in and its time zones on trust, and are about calls that
don't panic. A full disk can still refuse a valid call. The proofs about listed work and unchanged
counts assume the rules above on findings and on versions, and those about a signer's counts and work
assume that each report's mine is in the register. Rows that an earlier release saved are checked when
a new one starts, but only for their findings.

## What's checked on every save
- Only an inspector sets someone else's name.
- No report, by any call, fills in a day that hasn't yet begun anywhere in the world.
- No sign-off, by any call, is of a week that hasn't yet ended anywhere in the world.
- No reminder, by any call, is for a week that hasn't yet ended anywhere in the world.
- Nobody files more than 2,000 versions and sign-offs in a day, by any call.

## What's only tested
- That whole replies, from every route, keep a first report, an amendment, a review, a sign-off, a
  reminder or a contractor's dates secret from other companies. The tests play a scene with the secret
  and without it, and compare. Nor is an open screen sent anything when others file, sign off or review.
- That repairs, pumping and surveying don't count as production.
- That reporters can't use an inspector's calls, that someone who is disabled or demoted can't file,
  review or link, and that someone who has left a company can't get its report by repeating a call.
- That an earlier finding is one that the day really had, and that a contractor which took back its
  work is named. The tests compare both with a plain model.
- That weeks which an earlier release saved get their earlier findings (src/backfill.stet).
  test/old_store.sh starts the server on such data.
- That data from before sign-offs keeps its findings, and has nothing due. test/before_sign_offs.sh
  starts the server on such data.
- Which work a sign-off is shown to have covered, and which is marked "added after sign-off". Both
  are worked out from the versions, and src/report.tests compares them with a plain model.
- Which label a contractor's week has, beyond whether a sign-off stands.
- That inspectors see the email address on each version and sign-off, and reporters don't.
- That a reminder is refused without mail settings (test/no_mail.sh), and that its mail outlasts a
  restart and five days with no relay. Which rows have the button, their dates and the history.
- That the Weeks screen's Report column is in view on a phone. That test needs Chromium, so it only
  runs with `stet test --browser src/remind_button.tests`.
- How lists are sorted, searched and split into pages, the rest of what's in their rows, and the
  totals, boards and download. So is the saving of a report's or a review's note.
- People acting at once. src/races.tests overlaps up to four calls in every order of arrival. Two
  more tests vary the order of the server's own tasks, but only have time for about eight each.
- Lost replies, crashes and restarts, and everything about the page.

## Whom it trusts
Inspectors decide who reports for each company, so one could link a second account of their own and
file in a company's name. Inspectors see the address of the account that filed each version, but the
bar on reviewing one's own filing or sign-off only knows accounts, and not who is behind them. Any
wider conflict of interest is for admins to judge. Any admin can demote or disable another. A
sign-off is only the contractor's word.

## Limits
- A person can file or sign off 2,000 times a day, counted in UTC and apart from their colleagues.
  That's under 20 MB. A hostile account can add that much each day until it's disabled, and nothing
  removes it.
- A report can have 100 versions. After that, nobody can correct it.
- A reminder's mail can arrive twice, if the server stops just as the relay takes it. Both copies have
  the same id, so many mailboxes show one. A mail that the relay refuses is tried every few minutes,
  and no screen says so. To stop that for a dead address, disable its account.
- The download is known to work with 10,000 listed weeks, each with all seven days listed. That's
  70,000 lines and 8 MB. It has failed with 280,000 weeks.

## Stet's parts
The lists are extra/data_table's. Three things that look like tables aren't: the grid for filling in
a week and the side-by-side view are forms with fixed rows, and a reporter's weeks are cards. So are
those on a contractor's page, since each has a list of sign-offs. The links between lists aren't
widgets/tabs, since each has an address. A version's changes aren't extra/diff_view's, which
compares text. The layout has no `drafts.UnsavedDrafts`, which would show someone a draft for a
company that they've left.

## Putting it online
Stet's pages are experimental.

For a hosting service, run `stet release --verify --target x86_64-linux-gnu` and then `stet deploy docker`, which adds a Dockerfile and out/backup. Ship everything in out/, and give it these settings. `stet doc DEPLOY BACKUPS` has the rest.
- HOST=0.0.0.0 serves other machines, and PORT is 8080 by default. HOSTS lists the names that people call it by, separated by commas, such as notes.example.com or a router's nas.lan or nas.fritz.box. The server refuses any other, apart from an address or a local name such as localhost.
- STET_BEHIND_PROXY=https says that a proxy in front of it handles TLS. With no proxy, as on a local network, set it to `none`. Passwords and cookies then travel unencrypted.
- DATA is the folder that it saves in, which has to be on a disk that lasts. After the first start, set DATA_THERE=1, so that it won't start empty if that disk is missing. Back it up with `out/backup --from FOLDER --to NEW_FOLDER`, and never with cp.
- ADMIN_EMAIL and ADMIN_PASSWORD add an admin. Use an address that's yours, since its mail can reset the password. If no admin can sign in, a new address adds another.
- SMTP is the mail relay's HOST:PORT, and SMTP_LOGIN is user:password@HOST if it needs a login. MAIL_FROM is the sender's address, and SITE_URL is where a mail's links lead. Without mail, nobody can join, be invited or be reminded. To try the built server on your own machine, SMTP=log prints it instead.
- TZ is the inspectorate's time zone, such as Australia/Perth. It decides when a day begins and when a week's reports are due.

On data from a release that kept no earlier findings, the first start works them out, which took a
second for 10,000 weeks. It goes by the times of the versions, so it can be wrong about a week during
whose filings the clock was set back. Take a backup first, since such a release won't start on the
data afterward.

Take one before the first release that has sign-offs too, and the first that has reminders. Once
either has been used, the release before it won't start on the data.
