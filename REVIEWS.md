# Reviews

## 2027-01-08, at 7200081

I read all the code, and worked the page from tests that aren't committed, some of them in Chromium.
Apprentice A is the one in TICKET.md.

These held up: the suggestions on the sample; a double click on **Record them**; a grant or a removal in
another tab while the button asks; both records pasted twice over, for up to two years; all four raises
granted, reloaded and withdrawn; a failed save followed by work on another file; 150 random steps after
taking the suggestions; repeated headings, ditto marks and quoted notes; and the list on a phone.

### Bugs

**1. When her timesheets end on two days of the week, as after a change of employer, some are matched
with the wrong week, and hours can be credited twice with no warning.**

    Logbook                 Timesheets
    7/6/26, Conduit, 8      7/10/26, A, 8
    7/13/26, Conduit, 8     7/17/26, A, 8
    7/20/26, Wire, 8        7/24/26, A, 8
    7/27/26, Wire, 8        8/2/26, B, 8
    8/3/26, Wire, 8         8/9/26, B, 8

- Right: 40 hours confirmed and no dispute, since each day is paid on the timesheet that covers it.
  README.md says “Weeks end on whichever day the timesheets use”, and SPEC.md that no hour is credited twice.
- Seen: 32 confirmed. Aug 3 is paired with the timesheet that ended on Aug 2. There's a “Missing timesheet”
  for the week ending Jul 31, and “Hours not logged” for one ending Aug 14. Accepting each record there
  gets no warning, and credits **48 hours where each record has 40**.
- Closed lines do it too. Take Apprentice A to 6/12/26, with 23 timesheets dated on Fridays from 1/9/26,
  and grant Step 2. Add 8 hours every weekday from 6/15/26 to 7/10/26, paid at 40 on the Sundays from
  6/21/26. Pasting just the new part gives 180 hours toward Step 3, which is right. Pasting the records
  whole, which README.md offers as the same thing, gives 140 and those two false disputes. Accepting each
  gives **220**.
- It also drops decisions. Match `7/6/26, Conduit, 8.25` and `7/13/26, Conduit, 8.25` with `7/12/26, A, 8`
  and `7/19/26, A, 8`, and take both suggestions. Add 8 hours of Wire on 7/20, 7/27 and 8/3, paid by B on
  7/24, 7/31 and 8/7. Both decisions should stay, with 40 confirmed. The page says “This drops 2 decisions
  of yours, where the lines have changed”, though none has, and confirms 16.

**2. Correcting a mistyped year after a grant counts that day toward two raises, with no warning, though
her whole logbook is pasted.**

- Input: Apprentice A, with her day of `6/15/26` dated `6/15/25`. Accept the logbook for it, and grant
  Step 2, which credits 928 hours through June 14. Then paste her whole logbook with the year corrected,
  and match it.
- Right: the warning “This no longer has 8 hours dated Jun 15, 2025…”. README.md promises it for a day that
  was credited on her word and then moved past the closing date. Its one exception is a paste of only the
  new part.
- Seen: no warning, on Records or on Reconcile. The week is paired, and she has **68 hours toward Step 3**.
  With the 900 that Step 2 used, that's 968 for 960 worked. It's the same if the day was dated `1/3/26`.
  If it was dated `3/7/26`, the warning does appear.

**3. A small one: the Undo at the top stops after 100 changes.** On the sample, settle the rounding of
Oct 18 and undo that decision, 51 times over. README.md says that Undo goes back to when the file was
opened, which is 102 steps. It's disabled after 100.

### For the owner to decide

Each of these was seen, and could hurt someone, but may be what you want.

- **Should a moved day be warned of when the raise had paired it?** Grant Apprentice A's Step 2. Re-date
  `6/12/26` to `6/20/26`, and paste her records whole. Accepting the logbook for that Saturday gets no
  warning, and gives 68 hours toward Step 3, not 60. If payroll moves the 8 hours too, they're paired with
  no decision, and the page only points out the corrected timesheet as a line that no raise had.
- **Should the button take a slipped date while a call is open?** Give Apprentice A 4 days of Panels and 26
  of Other, date her `6/15/26` as `6/13/26`, and add `2/7/26, Panels, 8`, which is the one call. Take the
  suggestion and reject that Saturday, and Step 2 is “not earned”, with nothing to ask. Reject it first, and
  Step 2 is “not yet confirmed”, and the slip's week ending Jun 21 becomes a call.
- **Should the button's list show the lines that it rejects?** It says only “Credits no hours”, with neither
  the hours nor her note, and these two guesses go on the statement as facts:
  - An unpaid `7/11/26, Wire, 6, Mercy - exam room outlets` is rejected with “Class time is not work on the
    job.” So is one noted “pulled Class 2 cable” or “golf course clubhouse”.
  - With `7/6/26, Conduit, 4, Mercy morning`, `7/6/26, Conduit, 4, Lincoln afternoon` and
    `7/7/26, Wire, 7.75` against 16 paid, the afternoon is rejected as “Entered twice.”
- **Should timesheets dated on many days of the week be questioned?** Paste Apprentice A's logbook, which has
  no headings, into both boxes. All 960 hours are confirmed, and Step 2 can be granted on no employer's word.
- **Should a payroll report for several people be refused?** An Employee column is passed over, so Ann's 40
  and Bob's 36 are both read as hers.
- **Are the limits that README.md names still acceptable?** None of these gets a warning:
  - With Apprentice A's `6/15/26` dated `3/7/26`, taking each record's word credits 968 hours of 960.
  - Overtime under a heading Extra is left out, and `7,5` before Notes is 7 hours.
  - `Holiday - not worked`, `FMLA`, a job named Labor Day and a subtotal that says Total only under Notes are
    all read as work. “Traffic control” is read as Motors and controls.

## 2027-01-08, second review, at cb80f7e

I read the code again, apart from the proofs, and looked where the first review hadn't. I worked the page
from tests that aren't committed, and the built site in Chromium. The code hasn't changed, so the three
bugs above are still open.

These held up: a tab that was frozen, or left and returned to, while another worked; storage that's
blocked, or cleared while the page is open; markup, a NUL and half an emoji through a grant and a reload;
a PDF from dark mode, with a long note; double clicks on Undo and Grant; negative hours; and five years at
three lines a day, where no step took more than 4 seconds.

### Bugs

**4. Pasting the same lines in another order drops decisions and their notes, and can credit hours that he
rejected.**

- Input: take the sample's 8 suggestions. Paste both records again with their rows reversed, so that the
  newest comes first, and the headings still on top. Match them.
- Right: 907 hours and all eight decisions. README.md says “A new paste keeps your work in every week whose
  lines haven't changed”, and a spreadsheet is often sorted afresh.
- Seen: “This drops 5 decisions of yours, where the lines have changed”, though none has, and **803 hours**.
  It doesn't say which five.
- Two jobs changing places is enough. Match `7/6/26, Conduit, 8` and `7/7/26, Wire, 6` with
  `7/12/26, Mercy, 8` and `7/12/26, Alder, 6`. Undo the pairing, and reject the week with a note. Swap the
  two timesheet lines, and match again. After the same sentence, the **14 rejected hours are confirmed**,
  there's no dispute, and the note is gone from the statement.

**5. A timesheet with two date columns can be put in the wrong week, though one of them plainly gives the
week's end.** No line is refused or pointed out.

    Pay period ending, Week ending, Job, Hours        Start date, End date, Job, Hours
    7/19/26, 7/12/26, Mercy, 40                       7/6/26, 7/7/26, Mercy, 16
    7/19/26, 7/19/26, Mercy, 40                       7/8/26, 7/10/26, Lincoln, 24
                                                      7/13/26, 7/17/26, Lincoln, 40

- Input: either of these, against 8 hours of Conduit every weekday from 7/6/26 to 7/17/26.
- Right: 80 hours confirmed and no dispute, or else a refusal. README.md says that a heading that's
  probably about something else gives the date only if no other does.
- Seen, on the left: 40 confirmed, a “Missing timesheet” and an “Entered twice”. **Take 1 suggestion** then
  rejects a real week's pay. Apprentice A, paid every two weeks like this, has **480 hours of 960, and 24
  calls**. With the two columns the other way around, she has 960 and none.
- Seen, on the right: **nothing confirmed**. The hours of July 8 to 10 are in the week ending Jul 19, so the
  weeks read 40 ≠ 16 and 40 ≠ 64.

**6. Once he has rejected the first copy of a doubled line, the button rejects the other copy too.**

- Input: `7/6/26, Conduit, 8, wrong job`, `7/6/26, Conduit, 8, Mercy` and `7/7/26, Wire, 7.75`, against
  `7/12/26, Mercy, 16`. Tick the line noted “wrong job”, and reject it with a note.
- Right: what's left is 15.75 against 16, which is rounding, and leads to 16 hours. That's what he gets if
  it's the second copy that's rejected. She worked that Monday once, and was paid for it.
- Seen: the copy that he kept is still “Entered twice”, and the rest is “No clear reason”. **Take 1
  suggestion** rejects it with no warning, so **both copies are rejected**, and none of her hours is confirmed.

**7. A small one: a good paste is refused on every line if its text has enough of another separator.**

- Input: copy two spreadsheet rows without their headings, so with tabs between the cells: `7/12/26`,
  `Mercy Clinic, 12 Main St, Peoria, IL` and `40`, and the same for `7/19/26`.
- Right: two entries, as there are when the headings are copied too. README.md says that headings aren't
  needed.
- Seen: each line is refused, as in “‘7/12/26 Mercy Clinic’ isn't a date”, which doesn't say what to correct.
  So are `7/6/26, Conduit, 8, Mercy; second floor` and `7/7/26, Conduit, 8, Mercy; rooms 1, 2` together. All
  of Apprentice A's lines are refused in each way.

### For the owner to decide

Each of these was seen, and could hurt someone, but may be what you want.

- **Should a dispute that decides her back pay be a call?** Give Apprentice A 80 days of Other in place of
  20, and then 5 more of Wire, and pay the week ending 3/8/26 at 39.5. The raise is earned either way, so the
  statement says that the unresolved hours “are not needed”, and the button takes the rounding. That dates
  her back pay **September 20**. Accepting the logbook's half hour makes it **June 14**, and nothing says so.
- **Should a dispute that can't change the outcome be a call?** Take out Apprentice A's timesheet for 3/8/26,
  and pay the other 23 weeks at 40.25. The page says “24 disputes could decide it”, and the statement says so
  of each. Only the missing timesheet can: whichever way it's answered, no call is left. That follows
  README.md's definition of a call, but README.md also says it's tested “that every call matters”.
- **Should a raise close a week that isn't over?** Shift Apprentice A to start on 8/3/26, and stop her
  logbook on Wednesday 1/6/27, with no timesheet yet for that week. Accept the logbook, and grant Step 2 on
  January 8. It's “earned” and closed on January 10. The 16 hours that she works that Thursday and Friday
  can then be credited only by withdrawing the raise.
- **Should a paste that loses confirmed weeks say so?** Only decisions made by hand are counted in the
  warning. Both of these are matched without a word:
  - Grant Apprentice A's Step 2, and paste just the week of June 22. Her 40 hours from June 15 to 19 are gone.
  - After that grant, put only her records from June 15 in the boxes. Withdraw the raise, and then match
    them. Her first 23 weeks are gone, and Step 2 is “not earned”.
- **Should a line that's noted as a class be joined as a slipped date?** The logbook is `7/6/26, Conduit, 8`,
  `7/11/26, Controls, 8, PLC class at the hall` and `7/13/26, Wire, 8`, with 8 and 16 paid on 7/12 and 7/19.
  The button credits the class as 8 hours of motors and controls, and its list doesn't show her note.
- **Are these limits on reading acceptable?** None gets a warning or a refusal:
  - A row that's pasted onto the end of the last, with no line break, becomes part of its note or pay code.
    `6/14/26, Mercy, 40, REG6/21/26, Mercy, 40, REG` is 40 hours pasted, and not 80.
  - The wrong column can be taken for the hours. Under `Date, Kind, OJT, Class hours`, only the class hours
    are read. Under `Week ending, Job, Worked, PTO hours`, only the leave is. A line with 0 there is skipped,
    whatever she worked.
  - `Week off, no job, no hours` among the timesheets is taken for headings, and every timesheet below it is
    dated six days late.
