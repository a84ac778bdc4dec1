# Notes

## Rules that must always hold
src/state.stet cites these by number, and says where each is checked.

### Who may see and do what
| Who | Sees | Does |
|-|-|-|
| A visitor | Nothing | Signs in, or creates an account |
| Someone who isn't linked to a company | Their own name | Waits for an inspector to link them |
| An operator's reporter | Their company's mines, and its reports | Reports each day at those mines as working, maintenance only or idle |
| A contractor's reporter | Every mine's name, district and dates, and their company's reports, sign-offs and due weeks | Reports the kinds of work that it did at any mine, on each day, and signs off its weeks |
| An inspector | Everything | Reviews days, reminds mines, keeps the register of companies and mines and their dates, and invites, links and disables reporters |
| An admin | Everything | All that an inspector does, and gives out roles |

### Comparing
1. A contradiction needs both reports to cover the same mine and the same day.
2. A missing report never counts as idle. Nor does a day that a report leaves blank.
3. Work at a mine that was declared idle is always listed, even upkeep (repairs, pumping or
   surveying). So is production at one that was declared under maintenance only.
4. Work at a mine that said nothing about that day is always listed, as a silent mine. That doesn't
   wait for the week to end, but until then it's marked as not due.

### Reporting
5. No company can read another's entries or sign-offs, or tell whether there are any, or what's due
   from it. That goes for two contractors too.
6. No company can tell what was found about it, now or earlier, or what an inspector wrote.
7. Only a company's own people file its reports, and an operator reports only on its own mines.
   Inspectors can't file or change a report. What was written for one company is never filed for
   another, and unfiled days never reach another company's form.
8. Nobody reports on a day that hasn't begun. No operator's filing fills in, changes or takes back a
   day before the mine's first day or after its last.
9. An amendment keeps the original. No version of a report is ever changed or removed. No filing
   from the form changes or takes back a day that its filer didn't change.

### Reviewing
10. Amending a day after its review reopens that day, and no other. So does a report on it that's
    filed late, or by a second contractor. Changing it back doesn't close it again.
11. Only an inspector reviews a day, in their own name. No review is ever changed or removed.
12. Nobody reviews reports that they haven't seen. If something was filed or reviewed meanwhile,
    they're shown that first. No review or sign-off that was prepared before a change is saved
    without a warning, whatever interrupted it.
13. No amendment calls off a visit. Only an inspector does, by reviewing that day.
14. Whatever is filed or reviewed later, inspectors can see that a day was once contradicted.
15. Nobody, not even an admin, reviews any day of a mine's week for which they filed a version, for
    any company. Nor does anyone who has signed off that week for a contractor that has a report on
    that mine for it, whichever came first. They can still read it, and its screen says that another
    inspector has to review it.

### Signing off
16. Only a contractor's own people sign off its weeks, and only those that have ended. A sign-off
    that was meant for one company is never saved for another.
17. A week stands as signed off only if the signer was shown all their company's work in it. Any new
    version that the company files for that week, at any mine, needs a reason and ends the sign-off,
    even if it's changed back. The week can then be signed off again, but not while a sign-off stands.
18. No sign-off is ever changed or removed, and none alters a finding or reopens a day.

### Reminding
19. A reminder goes only to people who report for that mine's operator, and aren't disabled or only
    invited. That has to hold both when it's sent and when their mail leaves.
20. No mine's week gets two reminders in one day. Only an inspector sends one, in their own name, and
    none is ever changed or removed.
21. A reminder gives nothing away. It's only for a week that has ended, and asks for every day within
    the mine's dates that the operator has left blank, whatever contractors have reported.
22. A reminder changes no report, finding, review, list or total, and reopens no day.

## Other rules that a user would notice

### The register and accounts
- A company is either an operator or a contractor, for good.
- A mine's operator can't be changed once it has reported. A mine that's sold gets a last day, and
  is registered again for its new operator, under a name that tells the two apart.
- A company can't be added or renamed with a name that looks like another company's, nor a mine with
  one like another mine's. That ignores capitals and invisible characters, and takes any run of spaces
  or line breaks for one space. A name is saved as it was typed. Names that already clash stay, and
  those entries can be edited, or renamed to anything that doesn't clash.
- A reporter belongs to one company at a time, and sees its earlier reports too. Making them an
  inspector ends that link. However a link ends, they lose that company's reports at once.
- Someone who is disabled is signed out and can do nothing. Once enabled, they have to sign in again.
- Inspectors see the account's email address beside the name on each version and sign-off. Reporters
  see only names.

### Reports
- A week runs from Monday to Sunday, and its report is due once it has ended. Any week from 2000 on
  can be reported or amended, however late.
- A new version has to change at least one day. Changing or taking back a day that was reported needs
  a reason. Filling in a blank day doesn't, unless the contractor has ever signed off that week.
- An operator's reports are asked for from the mine's first day to its last. Its form offers no other
  day, and a filing that changes one is refused whole, with those dates. A contractor may report on
  any day. If a week runs past either date, that date shows on its form, where a contractor chooses
  the mine, and on the inspectors' screen for the week. Whatever is reported is compared, even days
  that an inspector has since moved the dates past, and those don't stop the others being amended.
- A form shows the days that are filed while it's being filled in, by a colleague or from another
  device, beside the person's own. Their next press may be stopped once, to name those days. If both
  changed a day differently, they're told what it now has, and can't file until they've chosen "Keep
  mine" or "Use theirs" for it. That goes by whole days, so two lists of work aren't combined.
- Unfiled days stay in that browser until the person files or cancels that report, in any of its tabs,
  or signs out. An unfiled note may lapse sooner, and both may go if the session expires with the tab
  closed. A note that was typed in another tab may still be quoted later. If the mine's dates move past
  an unfiled day, an open form puts back what's saved for it, and one that's opened later only quotes
  what was entered.

### Findings and reviews
- A finding that's amended away before its review leaves the list to review, and is kept under
  "Amended away". If another finding takes its place, the day stays on the list as that one. A
  silent day that the mine then fills in, with a status that allows for the work, just leaves it.
- From worst to least, a day has work at an idle mine, production during maintenance, work at a
  silent mine, or no finding. If it has had a contradiction that's worse than what it has now, the
  worst is its earlier finding. That shows in the Review screen's rows, on the mine's week and in the
  download's last column.
- A contractor that took back all its work on a listed day is still named in the row and the
  download, marked "taken back". If it stands by its work on another of the row's days, the row says
  which it took back.
- The Review screen's search matches a row's mine, district and operator, and the contractors that
  it names.
- An inspector records one of three things, always with a note: an explanation, the need for a
  visit, or what a visit found. The latest one stands. A review's days are ticked when its screen
  opens, and then only the inspector changes them.
- After a change to the week, a review's or a sign-off's next press is stopped, and what was entered
  stays, even through signing in again. If they come back to a changed week by a reload or a link,
  the form starts afresh instead, and only quotes the note.
- Visits are listed by how long each mine has needed one. Asking again doesn't start that over.

### Contractors' weeks
- Inspectors can give a contractor a first day and an optional last day, change them, or clear both.
  A last day needs a first, and can't come before it. Each week that has a day between them,
  inclusive, is asked for, and is due once it has ended, unless a sign-off stands. Without dates
  nothing is, and the register says so. A week that isn't asked for can still be reported and signed off.
- A contractor's first screen counts its due weeks and lists them, newest first. All but the newest
  six are folded away. Each week there that has ended leads to its sign-offs.
- The signer is shown the company's work at every mine, and confirms that there was no other. If
  there's none, or it was all taken back, they confirm "No work at any mine". A link leads to that
  week's reports, for anything that's missing.
- A week is "Signed off", "No work" or "Changed since sign-off", whatever the dates. If it was never
  signed off, it's "Not asked for", or else "Not due yet" or "Overdue".
- Each kind of work that a contractor now reports, and that any of its sign-offs left out for that
  mine and day, is marked "added after sign-off" for inspectors. The mark shows on the mine's week,
  and in the download and the Review screen's row if they list that day. If it's on only some of a
  row's days, the row says which.
- A week's list of contractors has all of them: those that are due first, and then by name. The Weeks
  screen counts only those that are asked for, and how many of them have a sign-off standing.
- A contractor's page has each week, up to this one, that was asked for, reported on or signed off,
  with each sign-off's signer, time and work. Its own reporters see those on the screen where that
  week is signed off. A week's sign-offs come five at a time, newest first.
- A mine's week is "Waiting on" each contractor from which that week is due, and which has filed on
  that mine for it or for any of the four before, even if it took the work back. That gives the week
  a row on the Weeks screen and the mine's page, even outside the mine's dates, but isn't a finding.

### Reminders
- "Remind" is on each "Overdue" row of the Weeks screen, and on each "To review" row that lists a day
  of work at a silent mine, once its week has ended. Both rows then say "Reminded", with the latest
  date, even once the days are reported. The mine's week has each reminder's sender, time and days.
- Each of the operator's reporters gets a mail of their own, and the inspector is told how many do.
  Its subject names the mine and the week. Its text has each day's weekday and date, earliest first,
  and a link to that week's form.
- A reminder is refused, with the reason, if it would break a rule above, the site can't send mail,
  there's no day to ask for, or there's nobody to mail. Nothing is then sent or recorded.
- A reminder counts for the day on which the button was pressed. Its mail is tried until it goes, so
  after an outage two days' reminders can arrive together.
