# Idle on Paper

Idle on Paper helps a mine inspectorate find work at mines that were declared idle. Each week,
operators report which days their mines were working, under maintenance only or idle. Contractors
separately report where they worked, and sign off each week as complete. Inspectors see the two side
by side, review the days that disagree, remind mines that haven't reported, and keep a list of the
mines to visit. No company can read another's reports.

## Trying it
This starts the app with an admin and an empty store, which it keeps in the folder data/.

    ADMIN_EMAIL=admin@example.com ADMIN_PASSWORD=idle-on-paper stet run

1. Open http://127.0.0.1:8080, and sign in with that address and password.
2. Under Register and then Companies, add Orecorp as a mine operator and Haulco as a contractor.
3. Under Mines, add Kestrel in the district North. Orecorp runs it, and its first day is 1 January 2026.
4. Under People, invite Olga at olga@example.com to report for Orecorp, and Hal at hal@example.com to
   report for Haulco. The terminal prints each invitation's link, in place of mailing it. Sign out.
5. Open Olga's link, set her password to `idle-on-paper`, and sign in as her. Under "Last week", open
   Kestrel's report, fill the blanks as Idle, and file it. Sign out.
6. Sign in as Hal in the same way. Under "Last week", add the mine Kestrel, tick Hauling on Monday, and
   file the report. Sign out.
7. Sign in as the admin. The Review screen lists Kestrel for "Work at an idle mine". Open it, choose
   "Visit needed", write a note, and record the review. Kestrel is now under Visits.

Nothing is due from a contractor until you give it dates, under Register and then Companies.

## Finding your way
NOTES.md has the app's rules, and AGENTS.md says how to change it. In the code, start with
src/state.stet, which has the data and leads to each rule's check. src/comparison.stet judges a day,
src/access.stet says who may see what, and the screens are in site/src/.

These two commands check everything, in about five minutes. They need Node 22.15 or later, and curl.
Keep `--thorough`, since test/no_mail.sh needs the release's build, which only that makes.

    stet prove --thorough
    stet test --thorough --scripts

## What's proved
The proofs are about what the server saves and answers. "Inspector" includes admins.

**These hold for every change that's saved,** even by a call that's added later.
- Each saved finding is what that mine's reports for that day show. A day that the mine left blank
  never counts as idle. Work goes without a finding only if the mine said that it was working, or if
  it's upkeep during maintenance.
- Only a company's own people file its reports and sign off its weeks. An operator reports only on its
  own mines, and changes no day outside their dates.
- Only inspectors review, remind, change the register or link people to companies. No account reviews
  a mine's week for which it filed, or signed off for a contractor that reported there.
- No version of a report, and no review, sign-off or reminder, is ever changed or removed.
- Changing a reviewed day reopens it, and nothing else does. Only a review of a day closes it or calls
  off its visit. A day that was ever contradicted keeps its worst contradiction.
- Any filing for a week that was signed off needs a reason, and ends the sign-off.
- A mine's week has at most one reminder under each date. That records just the days which the operator
  had left blank within the mine's dates, whatever contractors reported.
- No mine is given a name that looks like another mine's, nor a company one like another company's.
  Which names look alike is only tested.

**These hold for today's calls,** so a new call needs claims of its own.
- Nothing that a reporter is sent, even a refusal, depends on another company's reports, sign-offs or
  dates as a contractor, or on any finding, review or reminder. That doesn't cover how long a reply
  takes, or what the server's library adds, such as headers and live updates.
- Work that a mine's report doesn't allow for puts its week on the list to review, until that day is
  reviewed. Only a search leaves it out. A mine that needs a visit is on the list of visits.
- A valid report is accepted, unless a colleague's came in first, and its days are saved as they were
  sent. A review or a sign-off is accepted just when it keeps to the rules, and never from a screen that
  has missed a filing for that week. A reminder is accepted just when it keeps to them too, on a site
  that can send mail.
- A week is due from a contractor just when it has a day between the contractor's dates, has ended, and
  has no sign-off standing.
- Each try at sending a reminder's mail is to one person, who reports for the mine's operator as it
  begins.

The proofs take Stet's store, sign-in and time zones on trust, and each account's role as given. They
say nothing of a call that panics or a disk that's full. They assume that the saved data already follows
the rules, but when a release starts on older data, it checks only the findings.

**These aren't proved, but are checked on every save.** Only an inspector sets someone else's name, and
nobody goes over the daily limit. No call saves a report on a day that hasn't begun anywhere in the
world, or a sign-off or a reminder for a week that hasn't ended anywhere.

## What's only tested
- Everything about the page is only tested. That includes sending what the person saw and chose, keeping
  unfiled days, merging them with a colleague's, and warning of a change before a review or a sign-off.
- So is how lists are sorted, searched and split into pages, and what their rows say. That includes the
  totals, the boards, the download, "Waiting on", "added after sign-off" and "taken back".
- The tests check which kinds of work count as upkeep, that notes are saved, and that an earlier finding
  is one that the day really had.
- They check who can give out roles, that reporters can't use an inspector's calls, and that someone who
  is disabled or has left a company loses their access.
- They check that each reporter gets a reminder, what it says, and that it outlasts an outage.
- They check people acting at once, lost replies, crashes, and data from earlier releases.

One test, of the Weeks screen on a phone, only runs with `stet test --browser src/remind_button.tests`.

## Limits
- Inspectors are trusted. One could link a second account of their own, file in a company's name, and
  review that filing. Any admin can demote or disable another. A sign-off is only the contractor's word.
- A person can file or sign off 2,000 times a day, counted in UTC. A hostile account can add nearly
  20 MB a day until it's disabled, and nothing removes that.
- A report can have 100 versions. After that, nobody can correct it.
- Letters of other alphabets aren't taken for look-alikes, so "Ore" with a Cyrillic O is another name.
- "Record the visit" ticks all of that week's requests, so untick any that the visit didn't cover.
  Visits doesn't name a contractor that took its work back.
- "Reminded" doesn't mean that the mail was delivered. One that the relay refuses is tried every few
  minutes, and no screen says so. To stop that for a dead address, disable its account.
- A reminder can ask for days that have since been reported, or for days on a report that has 100
  versions. It can arrive twice, if the server stops just as the relay takes it.
- The Weeks screen, when it's opened from the menu, follows the latest week that has a report. So it can
  move while you read it, but a week's own address stays put.
- The download has worked with 187,000 listed weeks, which made 116 MB, and has failed with 280,000.

## Stet's parts
The lists are extra/data_table's. The grid for filling in a week and the side-by-side view aren't, since
they're forms with fixed rows, and nor are the cards for a reporter's or a contractor's weeks. The links
between lists aren't widgets/tabs, since each has an address. A version's changes aren't
extra/diff_view's, which compares text. The layout has no `drafts.UnsavedDrafts`, which would show
someone a draft for a company that they've left. Reviews and sign-offs don't use `calls.deciding_on`,
which misses a change that arrives as someone signs in again.

## Putting it online
Stet's pages are experimental.

For a hosting service, run `stet release --verify --target x86_64-linux-gnu` and then `stet deploy docker`, which adds a Dockerfile and out/backup. Ship everything in out/, and give it these settings. `stet doc DEPLOY BACKUPS` has the rest.
- HOST=0.0.0.0 serves other machines, and PORT is 8080 by default. HOSTS lists the names that people call it by, separated by commas, such as notes.example.com or a router's nas.lan or nas.fritz.box. The server refuses any other, apart from an address or a local name such as localhost.
- STET_BEHIND_PROXY=https says that a proxy in front of it handles TLS. With no proxy, as on a local network, set it to `none`. Passwords and cookies then travel unencrypted.
- DATA is the folder that it saves in, which has to be on a disk that lasts. After the first start, set DATA_THERE=1, so that it won't start empty if that disk is missing. Back it up with `out/backup --from FOLDER --to NEW_FOLDER`, and never with cp.
- ADMIN_EMAIL and ADMIN_PASSWORD add an admin. Use an address that's yours, since its mail can reset the password. If no admin can sign in, a new address adds another.
- SMTP is the mail relay's HOST:PORT, and SMTP_LOGIN is user:password@HOST if it needs a login. MAIL_FROM is the sender's address, and SITE_URL is where a mail's links lead. Without mail, nobody can join, be invited or be reminded. To try the built server on your own machine, SMTP=log prints it instead.
- TZ is the inspectorate's time zone, such as Australia/Perth. It decides when a day begins and when a week's reports are due.

## Upgrading
Take a backup before each upgrade. A release that has no earlier findings won't start on data that a
later one has opened. Nor will one that has no sign-offs or no reminders, once those have been used.

On data from before earlier findings were kept, the first start works them out, which took a second for
10,000 weeks. It goes by the times of the versions, so it can be wrong about a week during whose filings
the clock was set back. If two versions have the same millisecond, a contradiction counts if either
order would give it, but only on a day whose finding was amended.

After an upgrade from a release that didn't merge a report's days one by one, a report's form that was
open needs a reload. Days that were left unfiled are then only quoted, and have to be entered again.
