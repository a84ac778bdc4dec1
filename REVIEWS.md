# Reviews

## 9 January 2027, of eecc601
**Tried on the built server,** with a relay of my own: odd mine names in mail and in the download,
visitors and reporters on inspectors' calls, the first and last weeks, odd pages and searches, eight
reminders at once, a relay that's down or refuses one address, a kill with mail waiting, partial mail
settings, the 100-version limit, and 300 mines with 43,200 listed weeks (no screen's call took over
0.3 s). **Through the page:** interrupted forms, colleagues on one report, a move between companies
with a form open, and phone widths. I found no wrong finding, no leak between companies, and no
reminder that went to the wrong person or was accepted twice in a day.

### Bugs
Both were seen in scenes, and their wrong grids in Chromium too. Today is Thursday 4 March 2027, and
the form is Kestrel's for this week, that of 1 March.

1. **An old unfiled entry comes back, and hides days that were filed since.**
   - Input: Olga has reported Monday to Thursday as idle. Hal ticks hauling on Monday and reloads,
     which clears the grid (bug 2). He ticks Monday, Tuesday and Wednesday, and files. On Monday 8
     March he opens that form in the same browser, to add Friday.
   - Right: the grid has the three days that he filed. NOTES.md keeps only days that are "filled in
     but not filed", and he has none.
   - Did: the grid has Monday alone, and says "You typed this earlier, and it hasn't been saved."
     He ticks Friday, gives a reason and files, and is told "This changed while you were editing",
     though nobody else has filed. "Keep mine" and filing again takes back Tuesday and Wednesday,
     which he never unticked. The inspectors' contradicted days drop from 3 to 1.
2. **Unfiled days aren't put back in the current week, or in a mine's first or last.**
   - Input: Olga chooses Working for Monday and Idle for Tuesday, and reloads. Or Hal ticks two days,
     follows "All your reports" and goes back. Or, on last week's form, Olga fills the blanks at a
     mine whose first or last day was that Wednesday, and reloads.
   - Right: the grid is as they left it, as it is for any other past week. NOTES.md says that such
     days stay until the person cancels or signs out. Its one exception is for a mine's dates moving
     past an entered day, and none moved.
   - Did: the grid is blank, with "These couldn't be put back: Monday: Working, Tuesday: Idle…"
     below it. Each day has to be entered again. That notice is still there after "Cancel", and
     after the week is filed.

### For the owner to decide
I saw each of these. All but the first are named in README.md or NOTES.md.
- **Colleagues who fill in different days can't both keep theirs.** Hal ticks Friday while Hana files
  Monday and Tuesday. His grid never shows her days, and "Keep mine" takes them back. He's stopped
  once and asked for a reason, but isn't told which days he's removing.
- **Reminders differ from the ticket in two ways** (NOTES.md's open questions). "Remind" on this
  week's Review row is always refused, for a reason that the ticket doesn't list. And a row with one
  silent day asks for all seven, if the mine has filed nothing.
- **"Reminded" doesn't mean that anyone got it.** If the relay refuses an address, or the only reader
  is disabled while the mail waits, nothing reaches them and the row still says "Reminded". An
  inspector could take the mine to be ignoring it.
- **Late mail asks for days that are already reported.** After an outage over two days' reminders,
  Olga got both, each asking for a week that she had meanwhile filed in full.
- **An inspector can review their own filing through a second account.** Ines invited another address
  for a contractor, filed and took back work with it, and recorded "Explained" herself.
- **A report's 100th version is final, but its blank days can still be reminded.** The mail then asks
  for days that the operator is refused when it files them.
- **The download stops working at some size, and no filing is ever removed.** It worked with 187,200
  listed weeks (116 MB), and got 507 with 288,000. One hostile account could get there in about five
  months, unless it's disabled.

## 9 January 2027, second review, of 4baaf07
The code is the same as above, and I didn't try that review's findings again. **Through the page:**
the review and sign-off forms across Back, reloads, closed tabs, lost replies and ended sessions, two
people sharing a browser, the register's and People's dialogs, searches, visits, and invitations that
are repeated or bypassed. **On the built server:** 3,000 random steps of filing, reviewing and signing
off, with three restarts, whose download, totals, visits and standing sign-offs matched a model of my
own. Also time zones, a store that's cut short, missing or in use, two admins disabling each other, 40
refused mails ahead of a good one, and 200 mines with a first day in 2000 (0.2 s for their operator's
first screen). I found no wrong finding or total, and no leak between companies.

### Bug
Seen in scenes, where the session ended after its 30 days or by a change of password on another
device, and in Chromium by a change of password. The week is that of 22 February 2027.

1. **After signing in again, a review or sign-off that was prepared before a change is saved with no
   warning, and can call off a visit.**
   - Input: Kestrel was idle on Monday, and Hal has reported repairs. Ines opens that week, chooses
     "Explained" and types "A fence was mended". Her session ends. Hal amends Monday to blasting, and
     Ivan records "Visit needed". Ines signs in at the dialog, and presses "Record review" once.
   - Right: that press is stopped, and she's told that the week has changed. That's what happens with
     the same steps if her session lasts, and it's how the page keeps rule 12.
   - Did: her tick, outcome and note are kept, and the first press saves them. The blasting is
     "Explained" as a mended fence, and Kestrel leaves both "To review" and Visits. The screen did have
     the new entries once she'd signed in, but nothing told her that they had changed.
   - Sign-offs do the same. Hal ticks "No work at any mine", his session ends, and Hana files blasting
     at Kestrel. He signs in, and his tick is now beside "No other work at any mine". One press signs
     for her blasting in his name. NOTES.md has that refused "if the company has filed for that week
     since they looked", as it is if his session lasts.

### For the owner to decide
I saw each of these.
- **"Record the visit" on one request also ticks that week's others.** Monday and Tuesday had separate
  requests, each with its own button. Pressing Monday's, and recording "Visited" with the ticks as they
  came, closed Tuesday's too.
- **The Visits sheet leaves out a contractor that took its work back.** Deep Drill's drilling was
  withdrawn after a visit was asked for. The sheet said "Amended since" and "On site: Haulco", and
  didn't name Deep Drill, as the Review row and the download would.
- **An unfiled report's note doesn't last as its days do.** Reloaded two days later, the form had the
  days and "You typed this earlier", but the note was gone, with no word of that. The days go too if
  the session expires while the tab is closed, though NOTES.md keeps them until a Cancel or a sign-out.
- **The Weeks screen changes week while it's being read.** Opened from the menu on last week, it moved
  to this week when a contractor made the first filing for it.
- **Two mines can have names that look the same.** "Red Hill" was accepted again with two spaces, and
  a contractor's list showed two identical choices. Work that's filed on the wrong one wouldn't be
  compared with the other's report, and neither can be removed.
