# Apprentice Hours Reconciliation

This page is for the training coordinator of an electrical apprenticeship. An apprentice says that
she has earned her next raise, and you have to check. She keeps a logbook by day and kind of work,
and her employer keeps timesheets by week and job. You paste in both records. The page pairs what
agrees, shows which few disagreements could decide the raise, and prints a statement for you both to
sign.

It has no server, and keeps each apprentice's file in your browser. It's written in Stet, whose
pages are experimental. Run this, with Node 22.15 or later, and open the address that it prints:

```
stet run --watch
```

Before you rely on it, read [What the page doesn't catch](#what-the-page-doesnt-catch).

## Words used here

- A **review** is her application for one raise: the two records, and your work on them.
- A **dispute** is some lines on which the two records disagree. Its hours are **unresolved** until
  you settle it with a **decision**, which confirms or rejects them. Confirmed hours are
  **credited** to her.
- A **call** is a dispute that could decide the raise, and so is worth phoning about. It bears on a
  requirement that she misses if the disputes go by their lower figures, and meets if they go by
  their higher ones. Rejecting both figures is left out of that reckoning.
- Hours are credited **on her word** when you accept them though only her logbook shows them. In the
  same way, hours that only the timesheets show can be credited on their word.
- Granting a raise **closes** her records through a date. Lines dated on or before it are
  **closed**, and nothing more can be credited for them.
- **The button** is the one that says something like “Take 8 suggestions…”. It settles many routine
  disputes at once, each in the way that the page suggests.

## From a paste to a statement

The page opens on an invented sample. To try an apprentice of your own:

1. Press **Paste your own**, and type her name and her employer's. Leave her applying for Step 2.
2. Paste this into **Logbook**. Each line has a date, a kind of work, the hours and any note.

   ```
   7/6/26, Conduit, 8, Mercy second floor
   7/7/26, Wire, 8
   7/13/26, Wire, 8.25
   7/20/26, Lighting, 8
   ```

3. Paste this into **Timesheets**. Each line has the week's last day, a job, the hours and any pay
   code.

   ```
   7/12/26, Mercy, 16, REG
   7/19/26, Mercy, 8, REG
   ```

4. Press **Match the records**. The first week agrees, so its 16 hours are paired and confirmed. The
   page says “Step 2 is not earned.” It lists two disputes, “Rounding” and “Missing timesheet”.
   Neither is a call, since she's too far short for them to matter.
5. Press **Take 1 suggestion…**, and then **Record it**. That credits the 8 hours that were paid in
   the second week, and rejects her extra quarter hour. She now has 24 hours.
6. Press **Settle…** beside the missing timesheet. Choose **Accept the logbook**, write a note that
   says why, and press **Record decision**. Those 8 hours are credited on her word.
7. Open **Statement**, which has the finding, her hours and each of your decisions, ready to print.
   It says “Of the 32 hours credited, both records show 24, the logbook alone 8, and the timesheets
   alone 0.”

A raise takes about half a year of records. The sample has that much, with twelve disputes, of which
three are calls. Once a raise is earned, press **Grant the raise**.

## What is proved, and what is only tested

A rule that's proved holds for every input, unless the page stops with an error. A rule that's only
tested has been tried on examples. **In this file, ✓ marks a proved rule. Anything without that mark
is only tested,** unless it says otherwise.

These are the brief's own rules, from SPEC.md:

- ✓ **No hour is credited twice.** Each hour of an entry is either unresolved or in just one
  decision. No week is credited with more than the higher record shows for it, leaving out paid
  leave. Weeks that one decision credits hours across count as one week here. A review that an
  earlier version saved is [checked for this](#saving) instead.
- ✓ **On each side, confirmed, rejected and unresolved hours add up to what was pasted,** and none
  of the three is negative. Closed hours count as pasted and as rejected. (That a grant adds the
  hours that it closes to those that were closed already is only tested.)
- ✓ **Unresolved hours never count toward the raise.** Only decisions give credit. The raise is
  found to be earned exactly when that credit, with any hours left from her last raise, meets every
  requirement.
- ✓ **Undoing a match returns both sides exactly as they were.** Undoing an older one reopens just
  its own entries, and leaves the other decisions alone.
- ✓ **The calls come first, and only they change the outcome.** The same answers to the calls give
  the same finding, however the other disputes go. If the page says that the raise will be earned,
  or can't be, that comes true. This holds if each dispute, as it's listed now, is settled whole at
  one of its two figures. One that can wait may also be rejected. (The order among the calls is only
  tested. So is that a raise that's out of reach can't be earned by settling each week by itself.)

No proof covers these three things, and many of the rules lean on them:

- The proofs go by each line's date and week, and can't tell that two lines are the same work. So
  work that's dated wrongly can still be credited twice, in one raise or in two.
- Reading a paste is mostly only tested. That's cutting it into rows, finding its columns, reading
  each date, figure, kind of work and pay code, and putting each line in its week.
- The page around the rules is only tested. That's saving, everything that's drawn, and that each
  control applies the rule that it names. So are the program's minimums, and the order of its steps.

## Pasting the records

Paste rows from a spreadsheet, or open a CSV file. Commas, tabs, semicolons or bars are guessed from
the text. Dates have the month first, and need a year. Hours are never rounded, so write 7:20 as
7.33. A line can have up to 168 hours. For a new apprentice, paste only the records since her last
raise, since the page knows only of the raises that it granted.

- ✓ No pasted row is lost. Each becomes one entry with the hours in its hours column, is refused by
  its line number, or is skipped. The only rows that are skipped are a blank one, a line of 0 hours,
  a total with no date, and a row with no digits, such as the headings.
- ✓ The records can be matched just when no row is refused. The review then has exactly those
  entries, except that closed ones are only added up.

### Headings

Headings are optional. Any row with no digits that names the date and the hours in different cells
is taken for them. A heading that's probably about something else, such as Pay date or a logbook's
Job type, gives the date or the kind of work only if no other does.

Of the timesheets' other date columns, one that names the week wins, and a pay period's comes last.
Between the rest, an end date wins over a start date. The date is taken for the week's last day.
It's taken for the week's first day if its heading has “week of”, “start”, “begin”, “commencing” or
“from”, and doesn't have “end” or “ending”.

### Kinds of work

A logbook names a kind by one of these whole words, in any capitals, in its column for the kind of
work. So “Fire” and “Wireway” name nothing, and “burglar alarm” is taken for Fire alarm. A line that
names no kind, or two, is refused.

| Kind | Words |
|-|-|
| Conduit and raceway | conduit, conduits, raceway, raceways, pipe, pipes, piped, piping, EMT, tray, trays |
| Wire and cable | wire, wires, wired, wiring, cable, cables, cabled, cabling |
| Lighting and devices | light, lights, lighting, device, devices, fixture, fixtures |
| Panels and gear | panel, panels, panelboard, panelboards, gear, switchgear, distribution |
| Motors and controls | motor, motors, control, controls, controller, controllers, ctrl |
| Fire alarm | alarm, alarms |
| Other site work | other, general, material, materials, cleanup |

### One figure to a line

A line is refused if it seems to have a second figure for its hours. That's a figure under a heading
such as Hrs., ST, O/T, Double time or PTO, or in the next filled cell if that has no heading. If the
hours are headed OT or Overtime, it's a figure under any heading but a rate's. A line is also
refused if commas in its note may have pushed its hours into a later cell.

### Totals

A row is a total if its first filled cell is Total, Totals, Subtotal or Grand total. If it also has
a date in the date's column, it's refused, since it could be an entry for a job of that name. A
dated line is refused too if it has something like “Weekly total” or “Total hours” as its job or
kind of work, under a pay code's heading, or in the fourth column of timesheets that have no
headings. Total Wine is a job, and a logbook's note is only a note.

### Quotation marks

A cell that's only a `"` is plain text, and doesn't repeat the line above. A quoted note may run
over several lines. If one of those has a date and hours of its own, the paste is refused at the
line where the quotation opens, even if it really is a note.

### Paid leave

- ✓ A line that's read as paid leave is never confirmed. Any decision on it rejects its hours.

The pay code is in the column headed Pay code, Pay type or Earning code, wherever that stands.
Failing that, it's under any other heading with “code”, “type” or “earning” that isn't about the job
or its cost. With no headings, it's the fourth column. In the last column of a line with commas, it
runs to the end of the line.

A pay code means leave if it has any of the whole words holiday, hol, vacation, vac, sick, PTO,
leave, bereavement, jury or personal, in any capitals. But it means work if it also has REG,
regular, OT, overtime or worked. If a line has several pay codes, one that means leave is enough.

A job's name means leave only if it has nothing but those words for leave, with or without paid,
pay, day, days, time, hours or hrs. Bereavement, jury and personal don't count here. So Sick day is
leave, and the Holiday Inn is a job. The heading over the hours is read in the same way. So is a
note or any other cell, unless a column is headed Pay code, Pay type or Earning code, or the line's
pay code means work.

### Weeks

A timesheet covers the seven days that end on its date, and a logged day goes with the timesheet
that covers it. Timesheets that are dated in the same Monday-to-Sunday week are added up, like two
jobs, and make one week that ends on the latest of their dates.

Otherwise, a day that two timesheets cover goes with the earlier, even if the later one paid it.
Both weeks are then in dispute, so tick their lines and settle them together. The same happens to a
weekend's work if timesheets are dated day by day.

A day that no timesheet covers gets a week that ends on the same weekday as the timesheet before it,
or as the first timesheet if there's none before. That week ends early if the next timesheet's days
begin. So after a change of employer, leaving the earlier timesheets out of a paste can move such a
week, and reopen it. With no timesheets at all, weeks end on Sunday.

### Pasting again

A paste replaces the last one. Before you match it, the page names each open week with confirmed
hours that it leaves out altogether, and totals those hours.

- ✓ A new paste keeps each decision whose weeks are unchanged, with its note and its credit. What
  was unresolved in those weeks stays so, split as it was. The only decisions that it adds are
  pairings in the weeks that changed.
- ✓ Pasting the same lines in another order changes no decision, and adds none. A week whose lines
  are only reordered is unchanged, and keeps the order that it had, whatever happens to the other
  weeks.

A week has changed if a logbook's note in it is reworded, or if a new timesheet makes it end on
another day. A new pay code changes it only if that turns work into leave, or back. Two lines that
differ only in their pay codes each keep their own decision.

## Settling disputes

**Reconcile** lists the calls, then the disputes that only need closing, and then those that can
wait. Each has a likely reason. Press **Settle…** to join a dispute's entries, accept one record's
figure or reject both. Or tick entries in the two lists, to join, split or settle them by hand.
Timesheets don't give the kind of work, so you choose which kind gains or loses any difference.
Escape discards a half-written note without asking, as Cancel does.

- ✓ Every unresolved hour is in exactly one dispute.
- ✓ A decision credits the figure that you chose, and its credits to the kinds of work add up to
  that.
- ✓ Hours that only one record shows are credited only with a note.
- ✓ A decision on unresolved entries is accepted if it has equal figures or a note, unless it might
  count the same hours from each record. Rejecting hours is never refused, and nor is crediting what
  both records show for one week. (That the check against closed weeks refuses no more than it
  should is only tested.)

The statement always names a week with its year. The disputes, the two lists and the dialogs do so
whenever the entries' dates aren't all in one calendar year. Notices are hidden while a dialog is
open, so that none covers its fields or buttons.

### Repeated lines

A repeat has the same date, job and hours as an earlier line, and the same kind of work or leave.
Two equal lines may both be real, so crediting one only gets a [warning](#warnings).

- ✓ A repeat is never paired for you.
- ✓ A line's last copy is never called “Entered twice”. A line that's called that has an earlier
  copy that's unresolved, or another copy in a decision that confirms hours of its record. (That
  this decision credits the line's own kind of work is only tested.)

The page calls a week's repeats “Entered twice” only if leaving them all out puts the week's
unresolved work no further from agreeing. Otherwise they stay in their week's dispute.

### Slipped dates

When one week is over by a day's hours and the week beside it is as far under, the page guesses that
a date has slipped, and makes one dispute of both. That counts for no more than she logged. If this
guess alone would put the raise out of reach, the two weeks become separate disputes, which you can
still tick and join.

### The button

The button covers the disputes that aren't calls and whose dialog opens with an answer chosen. If
there are none, there's no button. It asks once, and lists each one's weeks, its reason, the hours
that it would credit and any warning. On yes it records them with their notes, earliest week first,
and says how many were settled and how many remain. Each is then an ordinary decision.

- ✓ The button records just the suggestions on its list, keeps every earlier decision, and grants no
  raise. Each is the page's suggestion for the whole of one dispute that isn't a call, and the calls
  stay unresolved. (That it goes by the same calls as the page shows is only tested.)
- ✓ It does nothing if her file has changed since the list was made, as it may in another tab.
- ✓ The proved refusals and warnings below hold for each suggestion, counting those before it on the
  list.

A suggestion that its own dialog would refuse is left off the list, and its dispute stays open. So
is one that would reject a line as “Entered twice” after an earlier suggestion has rejected its
other copy. If settling them brings a new suggestion to light, such as a slipped date that a doubled
line hid, the button offers that next.

The button doesn't ask which kind of work gains or loses. For rounding and lunch breaks it picks the
one that she logged most in that dispute or, on a tie, the one that she logged first. So a week's
lunch breaks all come off one kind, and not off each day's own.

### Undo

Every match has an **Undo** of its own. The Undo and Redo at the top step through your changes to
the open file, and count one press of the button as one change. They go back at most 100 changes.
They stop where the file was opened, a raise was granted or withdrawn, or another tab changed it.
They never add or remove an apprentice, or grant or withdraw a raise.

## When hours might be credited twice

A day with the wrong date shows up twice: as hours that only her logbook has, and as hours that only
the timesheets have. Taking each record's word would credit it twice. So the page checks each new
decision against the earlier ones, closed weeks included, in whichever order you make them. It
doesn't flag decisions that are already on record.

Weeks are **settled together** when a decision credits hours across them, directly or through other
weeks. They count as one week in the first refusal and in the warning about a year, so a join can
get either.

### Refusals

If you're refused, settle the entries together, or have the missing line added to its record.

- ✓ Taking each record's word in one week is refused, for any hours.
- ✓ Taking each record's word for the same number of hours is refused in weeks that touch or
  overlap. It's also refused in weeks with a few days between them, if a raise has closed the first.
  (What's proved is that no decision gets past these checks. That they find every such pair, and are
  given all the decisions of her closed weeks, is only tested.)

### Warnings

A decision that has a warning can still be recorded. For the three that are marked, it's proved that
it can't be recorded until a warning is drawn. It's only tested that each says the right thing,
isn't given without cause, and stops counting when its dialog closes.

- ✓ **A repeated line.** A join needs this warning just when it has a repeated line of work. Any
  other decision needs it if it credits more, in all or for one kind of work, than its other lines
  show.
- ✓ **Days in another week.** When her weeks end on a new day, a timesheet may cover days of another
  week. Crediting that timesheet on its word, and also a day that she logged in the other week,
  needs a warning.
- ✓ **A mistyped year.** Taking each record's word in weeks that are 52 or 53 weeks apart needs a
  warning, for any hours. It names the other week. (That a date with the wrong year lands that far
  from its week is only tested. So is the warning where a third decision, such as a join, links the
  weeks.)
- **A neighboring week.** Taking each record's word in weeks that touch, or have a few days between
  them, gets a warning wherever it isn't refused. That covers 8.25 hours against 8, or two days of 8
  against 16.

For the warning about days in another week, each day that she logged in a decision that credits
hours counts as credited. So do all seven days of a timesheet that's taken at its word, and a later
paste won't pair such a day for you. If a raise credited the day, the warning names that raise. If
not, and the warning about a neighboring week applies too, only that one is shown.

## The finding

The program is invented. Steps 2 to 5 each need a total, and a minimum for each kind of work, since
her last raise. **Reconcile** shows her confirmed hours against them. Hours that her last raise
didn't use are **brought forward**. They have their own column, and count toward the finding and the
choice of calls.

An hour that was paid but not logged could be of any kind, but it can't fill two. Such hours are
what each dispute has paid over what's logged, leaving out paid leave.

- ✓ Every “not earned” follows from the statement's figures. A row is Short just when it misses its
  minimum even with its unresolved hours and all the disputed hours that were paid but not logged.
  If no row is Short, those unlogged hours are too few to fill all the kinds that need them.

In that last case, the finding names the kinds that her logged hours can't fill, what they'd still
lack between them, and how many unlogged hours are in dispute.

## Granting a raise

Her back pay runs from the **date earned**, which is the last day of a week. If the hours brought
forward are enough by themselves, it's her last closing date, and granting that raise closes no more
weeks.

- ✓ By the date earned, her credit and any hours brought forward meet every requirement. They don't
  by any earlier week that has a decision. A decision counts in its latest week.
- ✓ Her records close on that date, unless a decision has entries on both sides of it. They then
  close at the end of the first later week where none has.
- ✓ A raise credits just the decisions in the weeks that it closes, and is refused while anything
  there is unresolved.
- ✓ A raise uses exactly its step's total, and no more of a kind than she has. It takes each kind's
  minimum, then the rest from Other site work, and then from each kind in the order that the page
  lists them.
- ✓ No hour is lost between raises. For each kind, what's brought forward and credited equals what's
  used and carried forward, and each raise starts from just what the last one left. A grant lowers
  what she has toward her next raise by exactly what it uses.
- ✓ No date counts toward two raises. Once a raise has credited a line, no line with that date
  counts toward a later one.
- ✓ After a raise she applies for the next step, and no other. After Step 5 her file is complete,
  and her review can't be changed.
- ✓ Only granting and withdrawing change her list of raises. Withdrawing takes off the latest, and
  puts back exactly the review that it was granted on. Neither is done until you've answered yes to
  a question.

The page names any disputes that stand in a grant's way. It also refuses one while an
[older review](#saving) is misread, or has hours credited twice in the weeks that would close. After
a grant, later weeks keep their decisions, splits and disputes. Each grant keeps a statement of just
the weeks that it closed, and **Statement** lists these. You can withdraw the latest grant there,
after a question that says what later work will be lost. If another tab changes her file while
you're being asked to grant or withdraw, nothing is done.

### Closed lines

After a raise, paste either her whole records again or everything after the closing date. A
timesheet's line is closed or not by its week's last day. Closed lines are never paired, disputed or
settled, and each record's account says how many of its rejected hours are closed. Neither of the
next two warnings stops the matching.

**A late line** is a closed line that no grant had, and it's pointed out by its number. A grant had
a line if its weeks had one with the same date, job, hours and kind of work or leave. So a second
copy is pointed out, and a reworded note isn't.

**A missing line** is one that a raise credited on one record's word, and that the paste no longer
has. Say that a raise credited Saturday, June 13 on her word, and she then corrects it to Monday the
15th. The later week now agrees, so it's paired, and the hours count again. The page warns of a
missing line if the paste goes back to its date, or if the paste is whole.

To judge that, the page looks at the closed lines that a paste lacks before its first one. The paste
is whole if those are fewer than the closed lines that it has, and the other record didn't bear them
out. So correcting a day that had last year's date gets the warning, though that day came before all
the rest. So does a paste that starts just after first weeks that had no timesheet.

## Several apprentices

**Apprentices** lists each one's name, employer, step, finding and number of calls. Those with calls
come first, and each group goes by name. You can open or remove a file there, and work on one leaves
the others alone.

- ✓ No file is removed until you've answered yes to a question.

A new review adds an apprentice, and replaces nobody. That goes for **Load the sample** too. Two
can't share a name, ignoring capitals and outer spaces, so a match, an Undo or a withdrawal that
would give her another's name is refused.

A reload returns to the apprentice who was open in that tab, and keeps its choice of **Disputed
weeks** or **All weeks**. A new tab starts on the apprentice who was opened last.

## Saving

Records are saved when they're matched, and a note when its decision is recorded. While saving
fails, nothing counts as saved. The browser asks before you close or reload the page with anything
unsaved. The page also asks before:

- a new review, or opening another apprentice, discards edits that aren't matched;
- a match replaces records that were saved while you were editing;
- a file replaces a box's text, unless the box is empty or holds just what's saved.

Each apprentice's file is saved by itself, in the browser's IndexedDB. Sixty files, each with two
years of records and three raises, took about a second and a half to open in Chromium. If two tabs
save the same file at the same moment, the later save wins. If another tab removes her while you're
editing her records, matching them adds her afresh, without her raises.

A file that can't be read is left alone, and every screen says so. There's also a banner for a
browser that won't open its storage, and that one is neither proved nor tested.

A review that an earlier version saved opens with the figures and decisions that it had. If that
version kept just one review, it becomes the first file. Two things may be wrong with an older
review, and every screen says so:

- Today's rules may read its records differently. Match them again, which reopens only the weeks
  that differ.
- It may have weeks that are settled together and credited once from each record. The page names
  them until you undo one of their decisions. It's proved that if the page finds none, no week has
  more than the higher record shows.

These are checked each time, as the page runs:

- A saved review is loaded only if its hours are shared out exactly, its decisions are complete, and
  no two of them take each record's word in one week, or for equal hours a week apart. A saved file
  is loaded only if its raises follow on from each other, and their hours add up.
- No change, not even an Undo, is saved if it would bring back a closed line or put her on the wrong
  step.
- When a raise is granted, the lines dated by its closing date are just those whose weeks have
  ended.

## What the page doesn't catch

These could cost her hours or pay, or give her too many, so check them yourself.

### In a paste

- **Nothing checks that the records are believable.** 80 hours in a day pass unremarked. A date
  that's far from the rest is accepted, since layoffs are real. A payroll report for several people
  is all read as hers, and her logbook agrees with itself if it's pasted into both boxes.
- **Hours in another column can be missed.** Overtime under a heading such as Extra isn't read.
  Under `OJT, Class hours` or `Worked, PTO hours`, only the second column is. `7,5` just before a
  column headed Notes is 7 hours, with the note “5”.
- **A row can be mistaken.** One that's pasted onto the end of another is lost in that one's note or
  pay code. A line inside a quoted note is part of the note if its date or its hours can't be read.
  A subtotal that names its job, and says Total in some other cell, is taken for an entry. A row
  with no digits, such as `Week off, no job, no hours`, can pass for headings, and misdate the
  timesheets below it.
- **Leave can be taken for work,** since no list of words covers every payroll. That happens to
  FMLA, a job named Labor Day, “Holiday - not worked”, and `HOL, regular rate` at the end of a line
  with commas. It happens to a ditto mark under a holiday's pay code, and to a code such as 03 under
  Pay code, even if its description is Holiday.
- **A timesheet's date goes by its heading alone.** So Invoice date beats Period ending. The date is
  taken to start or end seven days, even if the job began midweek or the period was two weeks.
- **A good paste can have every line refused.** Week numbers under a plain Week heading do that. So
  can jobs or notes with many commas or other separators, if there are no headings. Pasting the
  headings too may mend that.
- **Leaving out part of a week reopens it unannounced,** unless you had decided it by hand. The page
  doesn't name a week that keeps any of its lines.

### In the suggestions

- **The button goes by guesses,** and its list doesn't show her notes. It rejects an unpaid day
  whose note has “class”, “course” or “exam”, even “Class 2 cable”. It may join a class as a slipped
  date.
- **“Entered twice” goes by the week's totals alone.** Two real, equal lines are called that if
  their week is underpaid or has no timesheet, and the button then rejects one. So are equal lines
  of regular and overtime pay, in a week that she didn't log in full.
- **A line that really was entered twice may not be called that.** If its record is missing other
  hours that week, the extra copy seems to make up for them. You then get only the warning about a
  repeated line.

### In the calls

- **A dispute that only moves her back pay isn't a call.** The statement says that its hours aren't
  needed, and the button may settle it, though half an hour can put off the date earned by months.
- **Not every call matters.** While a requirement is in doubt, each dispute that bears on it is a
  call, even one that's too small to decide it.
- **A slipped date can hide a call.** While its two weeks are one dispute, no call asks whether the
  hours that were paid and not logged were work of another kind. A later decision can part them and
  make one a call, but not once the slip is joined.
- **The calls don't allow for every way of settling.** They leave out a dispute that you settle in
  pieces or with another, and a higher figure that's refused because it might credit hours twice.

### In crediting hours twice

- **Most wrong dates aren't recognized,** such as a wrong month or a date that's two years out. Nor
  is a wrong year that another error cancels, so that one of its two weeks agrees.
- **Two timesheets in one Monday-to-Sunday week may both pay the same day.** All that shows it is
  that more was paid than logged.
- **A timesheet that you join by hand to days that it doesn't cover** isn't checked against the days
  that it does cover.
- **A day that's moved past the closing date can count toward two raises.** The warning about a
  missing line doesn't come if you paste only the new part, or if the raise had that day from both
  records.

### In granting

- **A raise can close a week that isn't over.** Her later days in that week count only if you
  withdraw the raise.

## For programmers

`stet test` runs the tests, and `stet prove` proves the claims. AGENTS.md says where things are.

Of Stet's own parts, the page uses the starter's look, data_table, dialog, tabs, toasts, tooltips,
uploads, icons and undo. The two lists aren't a data_table or panes, since several days have to stay
level with one timesheet line. They aren't a diff_view, since the records are compared by their sums
and not by their text. The disputes and the suggestions are plain lists, since they're sentences in
a fixed order. Her statements are chosen with plain buttons, since they're within a tab already, and
there are at most four. There are too few commands to need shortcuts.
