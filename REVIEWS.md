# Reviews

## 2027-01-08, at 7200081

I read all the code, and worked the page from tests that aren't committed, some of them in Chromium.
Apprentice A is the one in TICKET.md.

These held up: the suggestions on the sample; a double click on **Record them**; a grant or a removal in
another tab while the button asks; both records pasted twice over, for up to two years; all four raises
granted, reloaded and withdrawn; a failed save followed by work on another file; 150 random steps after
taking the suggestions; repeated headings, ditto marks and quoted notes; and the list on a phone.

### Bugs

**1. When her timesheets end on two days of the week, as after a change of employer, some are matched
with the wrong week, and hours can be credited twice with no warning.**

    Logbook                 Timesheets
    7/6/26, Conduit, 8      7/10/26, A, 8
    7/13/26, Conduit, 8     7/17/26, A, 8
    7/20/26, Wire, 8        7/24/26, A, 8
    7/27/26, Wire, 8        8/2/26, B, 8
    8/3/26, Wire, 8         8/9/26, B, 8

- Right: 40 hours confirmed and no dispute, since each day is paid on the timesheet that covers it.
  README.md says “Weeks end on whichever day the timesheets use”, and SPEC.md that no hour is credited twice.
- Seen: 32 confirmed. Aug 3 is paired with the timesheet that ended on Aug 2. There's a “Missing timesheet”
  for the week ending Jul 31, and “Hours not logged” for one ending Aug 14. Accepting each record there
  gets no warning, and credits **48 hours where each record has 40**.
- Closed lines do it too. Take Apprentice A to 6/12/26, with 23 timesheets dated on Fridays from 1/9/26,
  and grant Step 2. Add 8 hours every weekday from 6/15/26 to 7/10/26, paid at 40 on the Sundays from
  6/21/26. Pasting just the new part gives 180 hours toward Step 3, which is right. Pasting the records
  whole, which README.md offers as the same thing, gives 140 and those two false disputes. Accepting each
  gives **220**.
- It also drops decisions. Match `7/6/26, Conduit, 8.25` and `7/13/26, Conduit, 8.25` with `7/12/26, A, 8`
  and `7/19/26, A, 8`, and take both suggestions. Add 8 hours of Wire on 7/20, 7/27 and 8/3, paid by B on
  7/24, 7/31 and 8/7. Both decisions should stay, with 40 confirmed. The page says “This drops 2 decisions
  of yours, where the lines have changed”, though none has, and confirms 16.

**2. Correcting a mistyped year after a grant counts that day toward two raises, with no warning, though
her whole logbook is pasted.**

- Input: Apprentice A, with her day of `6/15/26` dated `6/15/25`. Accept the logbook for it, and grant
  Step 2, which credits 928 hours through June 14. Then paste her whole logbook with the year corrected,
  and match it.
- Right: the warning “This no longer has 8 hours dated Jun 15, 2025…”. README.md promises it for a day that
  was credited on her word and then moved past the closing date. Its one exception is a paste of only the
  new part.
- Seen: no warning, on Records or on Reconcile. The week is paired, and she has **68 hours toward Step 3**.
  With the 900 that Step 2 used, that's 968 for 960 worked. It's the same if the day was dated `1/3/26`.
  If it was dated `3/7/26`, the warning does appear.

**3. A small one: the Undo at the top stops after 100 changes.** On the sample, settle the rounding of
Oct 18 and undo that decision, 51 times over. README.md says that Undo goes back to when the file was
opened, which is 102 steps. It's disabled after 100.

### For the owner to decide

Each of these was seen, and could hurt someone, but may be what you want.

- **Should a moved day be warned of when the raise had paired it?** Grant Apprentice A's Step 2. Re-date
  `6/12/26` to `6/20/26`, and paste her records whole. Accepting the logbook for that Saturday gets no
  warning, and gives 68 hours toward Step 3, not 60. If payroll moves the 8 hours too, they're paired with
  no decision, and the page only points out the corrected timesheet as a line that no raise had.
- **Should the button take a slipped date while a call is open?** Give Apprentice A 4 days of Panels and 26
  of Other, date her `6/15/26` as `6/13/26`, and add `2/7/26, Panels, 8`, which is the one call. Take the
  suggestion and reject that Saturday, and Step 2 is “not earned”, with nothing to ask. Reject it first, and
  Step 2 is “not yet confirmed”, and the slip's week ending Jun 21 becomes a call.
- **Should the button's list show the lines that it rejects?** It says only “Credits no hours”, with neither
  the hours nor her note, and these two guesses go on the statement as facts:
  - An unpaid `7/11/26, Wire, 6, Mercy - exam room outlets` is rejected with “Class time is not work on the
    job.” So is one noted “pulled Class 2 cable” or “golf course clubhouse”.
  - With `7/6/26, Conduit, 4, Mercy morning`, `7/6/26, Conduit, 4, Lincoln afternoon` and
    `7/7/26, Wire, 7.75` against 16 paid, the afternoon is rejected as “Entered twice.”
- **Should timesheets dated on many days of the week be questioned?** Paste Apprentice A's logbook, which has
  no headings, into both boxes. All 960 hours are confirmed, and Step 2 can be granted on no employer's word.
- **Should a payroll report for several people be refused?** An Employee column is passed over, so Ann's 40
  and Bob's 36 are both read as hers.
- **Are the limits that README.md names still acceptable?** None of these gets a warning:
  - With Apprentice A's `6/15/26` dated `3/7/26`, taking each record's word credits 968 hours of 960.
  - Overtime under a heading Extra is left out, and `7,5` before Notes is 7 hours.
  - `Holiday - not worked`, `FMLA`, a job named Labor Day and a subtotal that says Total only under Notes are
    all read as work. “Traffic control” is read as Motors and controls.
