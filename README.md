# Apprentice Hours Reconciliation

An electrical apprentice says she has earned her next raise. This page lets her training coordinator
match her logbook against the employer's timesheets, see which few disagreements could decide it,
grant the raise and print a statement. It has no server, and keeps each apprentice's file in the
browser. It's written in Stet, whose pages are experimental.

    stet run --watch    # Serves the page. It needs Node 22.15 or later.
    stet test
    stet prove

## Using it

The page opens on an invented half year, with twelve disputes, of which three are worth a call.

1. **Records.** Paste the logbook (date, kind of work, hours, notes) and the timesheets (week
   ending, job, hours, pay code), from a spreadsheet or a CSV file. What agrees exactly is paired.
2. **Reconcile.** Confirmed hours stand against each requirement. Below them are the disputes to
   phone about, those that only need closing, and those that can wait, each with a likely reason.
   Press **Settle…** to join the entries or accept one figure with a note. Or tick entries in the
   two lists, to join, split or settle them by hand. Every match has an **Undo**. **Take 8
   suggestions…** settles the routine disputes that have a likely answer, all at once.
3. **Statement.** Print the finding, the hours and every decision, to be signed.
4. **Grant the raise,** under an earned finding, and go on to her next step.

Records are saved when they're matched, and a note when its decision is recorded. Until then, or if
saving fails, the browser asks before the page is closed or reloaded. The page asks before a new
review discards your edits, and before a match replaces records that were saved while you edited.
It also asks before a file replaces a box's text, unless the box is empty or holds just what's saved.
While saving fails, nothing counts as saved.

A paste replaces the last one. Before you match it, the page names each open week with confirmed hours
that it leaves out altogether, and totals those hours. It doesn't name a week that keeps any of its lines,
so leaving out just a day or a timesheet reopens that week unannounced, unless you had decided it by hand.

Escape discards a half-written note without asking, as Cancel does.

The statement always names a week with its year. So do the disputes, the two lists and the dialogs,
whenever the entries' dates aren't all in one calendar year.

A reload keeps that tab's choice between **Disputed weeks** and **All weeks**.

Notices are hidden while a dialog is open, so that none covers its fields or buttons.

## Limits that could cost her hours or pay

The page warns of none of these, so check them yourself. The sections below have a few more.

- **A dispute that only moves her back pay isn't a call.** The statement says that its hours aren't needed,
  and the button may settle it, though half an hour can put the date earned off by months.
- **The button goes by guesses,** and its list doesn't show her notes. It rejects an unpaid day whose note
  has “class”, “course” or “exam”, even “Class 2 cable”. It may join a class as a slipped date, and joining
  a slip can settle a week that would later have become a call.
- **Lunch breaks come off one kind,** the one that she logged most in that dispute, and not off each day's.
  Rounding goes to that kind too. The dialog for a single dispute lets you choose another.
- **A raise can close a week that isn't over.** Her later days in it count only if the raise is withdrawn.
- **Hours can be misread.** Under `OJT, Class hours` or `Worked, PTO hours`, only the second is read. A row
  that's pasted onto the end of another is lost in its note or pay code. A row with no digits, such as
  `Week off, no job, no hours`, can pass for headings, and misdate the timesheets below it.
- **A ditto mark for a pay code is work,** even under a holiday. So are FMLA and a job named Labor Day.
- **Nothing checks that the records are believable.** 80 hours in a day pass unremarked, since a line may
  have up to 168. A payroll report for several people is all read as hers, and her logbook agrees with
  itself if it's pasted into both boxes.

## Taking the suggestions all at once

A button above the routine disputes, such as **Take 8 suggestions…**, covers those that aren't calls and
whose dialog opens with an answer chosen. With none, there's no button. It asks once, and lists each
one's weeks, its reason and the hours that it would credit. One that needs a warning is covered too, with
the warning under it. If another tab changes her file while you're being asked, nothing is done.

On yes, it records just those, with their notes, earliest week first. Where rounding adds hours, they go
to the kind that she logged most in that dispute or, on a tie, the one that she logged first. The dialog
for a single dispute still asks for that kind. A notice says how many were settled and how many remain.

Each is then an ordinary decision, with its own Undo. The Undo at the top takes back the whole lot. The
button never settles a call, changes an earlier decision or grants a raise.

Each suggestion is checked against those before it, as well as the decisions on record. One that its own
dialog would then refuse isn't counted or listed, and its dispute stays open. Nor is one that would then
reject a line's last copy as “Entered twice”. If settling them brings a new suggestion to light, such as
a slipped date that a doubled line hid, the button offers that next.

## The caseload

**Apprentices** lists each one's name, employer, step, finding and number of calls. Those with calls
come first, and each group goes by name. You can open one, or remove one after being asked. Opening
another asks before it discards edits that aren't matched. A reload returns to the one that was open
in that tab, and a new tab starts on the one that was opened last.

A new review adds an apprentice, and replaces nobody. That goes for **Load the sample** too. Two can't
share a name, ignoring capitals and outer spaces, so a match, an Undo or a withdrawal that would give
her another's name is refused. The one review that an earlier version saved is the first file.

Undo and Redo cover only the open file, back to when it was opened, a raise was granted or withdrawn,
or another tab changed it, and at most 100 changes. They never add or remove an apprentice, or grant or
withdraw a raise.

If another tab changes her file while you're being asked to grant or withdraw, nothing is done. If it
removes her while you're editing her records, matching them adds her afresh, without her raises.

Each file is saved by itself, in IndexedDB. Sixty files, each with two years of records and three
raises, took about a second and a half to open in Chromium. If two tabs save the same file at the same
moment, the later save wins. A file that can't be read is left alone, and every screen says so.

## From one raise to the next

**The date earned** is the last day of the first week by which her credit, with any hours brought
forward, meets every requirement. A decision counts in its latest week. If the hours brought forward
are enough by themselves, it's the last closing date, and granting that raise closes no more weeks.

**Grant the raise** closes her records through that date, once you confirm it. If a decision has entries
on both sides of it, they close at the first later week's end where none has. Granting is refused while
anything in those weeks is unresolved, and the page names the disputes. It's also refused while a
review from an earlier version is misread, or has those weeks credited twice (see below).

The raise uses exactly the step's total: each kind's minimum, then the rest from Other site work, and
then from each kind in the table's order. What's left is carried forward, by kind. The grant keeps a
statement of just the weeks that it closed, and **Statement** lists these. The latest grant can be
withdrawn there, after a question that says what later work will be lost. Her file is then exactly as
it was before that grant.

**She then applies for the next step,** and no other. After Step 5 her file is complete, and can't be
edited. Later weeks keep their decisions, splits and disputes. Hours brought forward have their own
column, and count toward the finding and the choice of calls.

**Closed lines.** Paste her whole logbook again, or everything after the closing date. As ever, a paste
replaces the last one. A line is closed if it's dated on or before that date, taking a timesheet's line
by its week's last day. Closed lines are never paired, disputed, settled or credited. They count as
rejected, and each account says how many of its rejected hours are closed.

A closed line that no grant had is pointed out by its number, and doesn't stop the matching. A grant
had a line if the weeks that it closed had one with the same date, job, hours and kind of work or leave.
A second copy of such a line is pointed out, and a reworded note isn't. There's also a warning if a
line that a raise credited on one record's word is gone from a paste that's whole, or goes back that far.

A paste is whole if it has more of her closed lines than it lacks before them, and the other record didn't
bear out those that it lacks there. So a day with last year's date gets the warning, though it came before
all the rest. So do first weeks that had no timesheet, if the paste starts just after them. A paste that
starts any later says nothing of earlier lines.

**A day that's moved past the closing date can count twice.** Say a raise credited Saturday, June 13 on
her word, and she then corrects it to Monday the 15th. That week now agrees, so it's paired, and the
hours count again. The page gives that warning, and doesn't stop the matching. **There's no warning when
only the new part is pasted,** since the moved day then looks like a missing line that was added. Nor is
there one if the raise had that day from both records.

The refusal and the warnings about neighboring weeks and mistyped years also look at the decisions in
her closed weeks, even if her weeks now end on another day. Crediting hours on a timesheet's word gets a
warning that names the raise, if its seven days include one that the raise credited.

## How a paste is read

**Skipped lines.** Only these are skipped: a blank line, a line of 0 hours, headings and a total.
Any row with no digits that names the date and the hours in different cells is headings. A total's first
filled cell is Total, Totals, Subtotal or Grand total. If it also has a date in the date's column, it's
refused, since it could be an entry for a job of that name. So is a dated line that has something like
“Weekly total” or “Total hours” for its job or kind of work, under a pay code's heading, or in the
fourth column of a timesheet with no headings. Total Wine is a job, and a logbook's note is only a
note. A subtotal that names its job, and says Total in some other cell, is taken for an entry.

**Separators.** Commas, tabs, semicolons or bars are guessed from the text. With no headings, jobs or notes
that have enough of another can get every line refused. Pasting the headings too may mend that.

**Headings.** One that's probably about something else, such as Pay date or a logbook's Job type, gives
the date or the kind of work only if no other does. A timesheet's date is its week's last day, unless
its heading has “week of”, “start”, “begin”, “commencing” or “from”, and doesn't have “end” or “ending”.

Of a timesheet's other date columns, one that names the week wins, and a pay period's comes last. Between
the rest, an end date wins over a start date. This goes by the headings alone, so an Invoice date beats
Period ending, and week numbers under a plain Week get every line refused. A date that's used alone is
taken to start or end seven days, even if the job began midweek or the period was two weeks.

**Weeks.** A timesheet covers the seven days that end on its date, and a logged day goes with the one
that covers it. Timesheets that are dated in the same Monday-to-Sunday week make one week, which ends on
the latest date. Otherwise a day that two cover goes with the earlier, **even if the later one paid it.**
Both weeks are then in dispute, and have to be ticked and settled together. That also happens to a
weekend's work if timesheets are dated day by day.

A day that no timesheet covers is in a week that ends on the same weekday as the timesheet before it, or
else the first one. That week ends early if the next timesheet's days begin. With no timesheets, weeks
end on Sunday. So after a change of employer, leaving the earlier timesheets out of a paste can move such
a week, and reopen it.

**One figure to a line.** A line is refused if it also has a figure under a heading that suggests
hours, such as Hrs., ST, O/T, Double time or PTO, or in the next filled cell if that has no heading.
If the hours are headed OT or Overtime, a figure under any heading but a rate's is enough. A line is
also refused if commas in its note may have pushed its hours along. **Other columns aren't read for
hours,** and a figure in one isn't refused. So overtime under a heading such as Extra is missed, and
`7,5` just before a column headed Notes is 7 hours with the note “5”.

**Quotation marks.** In either record, a cell that's only a `"` is plain text. It doesn't repeat the
line above. A quoted note may run over several lines. But if one of them has a date and hours of its
own, as an entry does, the paste is refused, and the line where the quotation opens is named. That
holds even if it really is a note. A quoted line with no readable date, or no figure for its hours, is
part of the note.

**Paid leave.** The pay code is in the column headed Pay code, Pay type or Earning code, wherever it
stands. Failing that, it's under any other heading with “code”, “type” or “earning” that isn't about
the job or its cost, and with no headings it's the fourth column. If a line has several pay codes,
one that means leave is enough. In the last column of a line with commas, a pay code runs to the end.

A pay code means leave if it has any of the whole words holiday, hol, vacation, vac, sick, PTO, leave,
bereavement, jury or personal, unless it also has REG, regular, OT, overtime or worked. Capitals don't
matter. No list can cover every payroll, and **any other code is taken for work.** That includes
“Holiday - not worked”, `HOL, regular rate` at the end of a line with commas, and a code such as 03
under Pay code, even if its description is Holiday.

A job's name means leave only if it has nothing but holiday, hol, vacation, vac, sick, PTO or leave,
with or without paid, pay, day, days, time, hours or hrs. So the Holiday Inn is a job. The same goes
for the heading over the hours. It also goes for a note or any other cell, unless a column is headed
Pay code, Pay type or Earning code, or the line's pay code has one of the words for work.

**Kinds of work.** A kind is named only by one of these whole words, in the logbook's column for it.
Capitals don't matter. The page goes by these words alone: “Fire” and “Wireway” name nothing, and
“burglar alarm” is taken for Fire alarm. A line that names no kind, or two, is refused.

| Kind | Words |
|-|-|
| Conduit and raceway | conduit, conduits, raceway, raceways, pipe, pipes, piped, piping, EMT, tray, trays |
| Wire and cable | wire, wires, wired, wiring, cable, cables, cabled, cabling |
| Lighting and devices | light, lights, lighting, device, devices, fixture, fixtures |
| Panels and gear | panel, panels, panelboard, panelboards, gear, switchgear, distribution |
| Motors and controls | motor, motors, control, controls, controller, controllers, ctrl |
| Fire alarm | alarm, alarms |
| Other site work | other, general, material, materials, cleanup |

**A saved review** opens with the figures and decisions that it was saved with. If these rules would
read its records differently, every screen says so until they're matched again. That reopens only
the weeks that differ. A pay code makes a week differ only if it turns work into leave, or back.
An earlier version could credit weeks that are settled together once from each record. If a review
has such weeks, every screen names them until one of their decisions is undone.

## The rules that it keeps

The rules below are proved, in `site/src/rules/` and `desk.stet`, for every call that doesn't panic. Under
a rule is any part of it that's only tested. Three gaps are shared by many of them:

- **The proofs go by each line's date and week, and can't tell that two lines are the same work.** So
  work that's dated wrongly can still be credited twice, in one raise or in two.
- **Putting a line in its week is only tested.**
- **The page around the rules is only tested.** That's saving, everything that's drawn, and that a button
  applies the rule that it names. So are the program's minimums, and the order of its steps.

### Reading and crediting

- **No pasted row is lost.** Each becomes one entry with the hours in its hours column, is refused by
  its line number, or is skipped. A skipped row is blank, a total with no date, a line of 0 hours, or a
  row with no digits, such as the headings. The records can be matched just when no row is refused. The
  review then has exactly those entries, except that closed ones are only added up.
  - Only tested: cutting the text into rows, and finding the columns. Reading a date, a figure, a kind of
    work or a pay code. That a good row isn't refused.
- **No entry's hours are credited twice.** Each of its hours is either unresolved or in one decision. A
  decision credits the figure that you chose, and its credits to the kinds of work add up to that.
- **No week is credited with more than the higher record shows for it,** leaving out paid leave. Weeks
  that are settled together count as one. A review that was saved earlier is checked for this instead.
- **Taking each record's word for the same number of hours in neighboring weeks is refused,** even if a
  raise has closed one of them. It's proved that no decision gets past the check for this.
  - Only tested: that the check finds every such pair, and is given all the decisions of her closed weeks.
    The warning about any other number of hours.
- **A decision on unresolved entries is accepted if it has equal figures or a note,** unless it might
  count the same hours from each record. Rejecting hours, and crediting what both records show for one
  week, are never refused.
  - Only tested: that the check against closed weeks refuses no more than it should. That the dialog
    offers both figures, and that the page's suggestions are accepted.
- **Hours that only one record shows are credited only with a note.**
- **A line that was read as paid leave is never confirmed.** Any decision on it rejects its hours.
- **A repeated line is credited only with a warning.** A repeat has the same date, job and hours as an
  earlier line, and the same kind of work or leave. It's never paired for you. A join needs the warning
  just when it has a repeated line of work. So does any decision that credits more, in all or for one
  kind of work, than its other lines show. Such a decision can't be recorded until its warning is drawn.
  - Only tested: that the warning can be seen, and stops counting when its dialog closes. That what
    agrees is paired.
- **Taking each record's word in weeks that are 52 or 53 weeks apart needs a warning,** in either order
  and for any hours, even if a raise has closed one of them. The second decision can't be recorded until
  the warning is drawn. Decisions that were already saved aren't checked.
  - Only tested: that a date with the wrong year lands that far from its week. The warning where a third
    decision, such as a join, links the weeks. That it can be seen, and isn't given otherwise.
- **Crediting a timesheet on its word, and a logged day of another week that it covers, needs a warning,**
  in either order, and even if a raise has closed that day. The second decision can't be recorded until
  the warning is drawn.
  - Not covered: a timesheet that you join by hand to days that it doesn't cover.
  - Only tested: that a later paste doesn't pair such a day for you. Two timesheets that overlap and are
    each taken at their word. That the warning can be seen, names the raise, and isn't given otherwise.
- **On each side, confirmed, rejected and unresolved hours add up to what was pasted,** and none of
  the three is negative. Closed hours count as pasted and as rejected.
  - Only tested: that a grant adds the hours that it closes to those that were closed already.

### The finding

- **Unresolved hours never count.** Only decisions give credit. The raise is found to be earned exactly
  when that credit, with the hours brought forward, meets every requirement.
- **Every unresolved hour is in exactly one dispute.**
  - Only tested: guessing its reason.
- **A line's last copy is never called “Entered twice”.** A line that's called that has an earlier copy
  that's unresolved, or another copy in a decision that confirms hours of its record.
  - Only tested: that this decision credits its kind of work, and that the button doesn't reject the other
    copy first. That the week is no further from agreeing without its repeats.
- **Only the calls change the outcome, and they come first.** The same answers to the calls give the same
  finding, however the other disputes go. If the page says that the raise will be earned, or can't be,
  that comes true. This holds if each dispute, as it's listed now, is settled whole at one of its two
  figures. One that can wait may also be rejected.
  - Not covered: a dispute that's settled in pieces, or with another. The list can also change after a
    decision, so a slipped date that wasn't a call can become two disputes, and one of them a call. And a
    higher figure may be refused, if it might credit hours twice.
  - Not covered: that every call matters. While a requirement is in doubt, each dispute that bears on it
    is a call, even one that's too small to decide it.
  - Only tested: the order among the calls. That a raise which is called out of reach can't be earned by
    settling each week by itself.
- **Every “not earned” follows from the statement's figures.** A row is Short just when it misses its
  minimum even with its unresolved hours and all the disputed hours that were paid but not logged. If no
  row is Short, those unlogged hours are too few to fill all the kinds that need them.
  - Only tested: the sentence that says so, and that the listed disputes show the unlogged hours.

### Changing your work

- **Undoing a match returns both sides exactly as they were.** Undoing an older one reopens just
  its own entries, and leaves the other decisions alone.
  - Only tested: the Undo and Redo buttons at the top.
- **A new paste keeps each decision whose weeks are unchanged,** with its note and its credit. What
  was unresolved in those weeks stays so, split as it was. The only decisions that it adds are pairings
  in weeks that changed. A week has changed if a new timesheet makes it end on another day.
- **Pasting the same lines in another order changes no decision, and adds none.** Reordering a week's
  lines doesn't count as changing it, whatever happens to the other weeks.
  - Only tested: that reordered rows are read as the same lines, and that two which differ only in their
    pay codes each keep their own decision.
- **Taking the suggestions records just those on its list,** keeps every earlier decision, and grants
  no raise. Each is the page's suggestion for the whole of one dispute that isn't a call, and the calls
  stay unresolved. It's done only if her file is as it was when the list was made. The refusals and
  warnings above hold for each, counting those before it on the list.
  - Only tested: that you're asked, and that the list goes by the same calls as the page shows. That it
    has every suggestion that isn't refused, earliest week first. Which kind gains from rounding, and
    that one Undo takes back the lot.

### Raises

- **No date counts toward two of her raises.** Once a raise has credited a line, no line with that
  date counts toward a later one.
  - Not covered: the same work under a later date. That doesn't always get a warning (see above).
- **No hour is lost between raises.** For each kind, what's brought forward and credited equals what's
  used and carried forward, and each raise starts from just what the last one left. A grant lowers
  what she has toward her next raise by exactly what it uses.
  - Only tested: that later weeks keep their notes, splits and disputes.
- **A raise uses exactly its step's total,** with at least each kind's minimum, and no more of a kind
  than she has. A kind gives more than its minimum only once Other site work, and the kinds above it,
  are spent.
- **A raise is granted only on confirmed hours.** It credits just the decisions in the weeks that it
  closes. Nothing there is unresolved, and no decision has entries on both sides of the closing date.
  She meets every requirement by the date earned, and by no earlier week that has a decision. The
  records close after the date earned only to keep a decision's entries together.
  - Only tested: that an earned raise with nothing in its way can be granted, and that the disputes in
    its way are named.
- **Only granting and withdrawing change her list of raises.** Withdrawing takes off the latest, and
  puts back exactly the review that it was granted on. Neither is done, and no file is removed, until
  you've answered yes to a question. After a raise she's on the next step, and after Step 5 her review
  can't be changed.
  - Only tested: that a statement is drawn from its grant alone, and what the questions say.

### The rest

It's only tested that work on one apprentice leaves the others' files alone, and that no two share a
name. So are the list of apprentices, the closed lines that are pointed out, and the weeks that a paste is
said to leave out. The banner for a browser that won't open its storage is neither proved nor tested.

These are checked as the page runs.

- A saved review is loaded only if its hours are shared out exactly, and its decisions are complete
  and don't clash two at a time.
- A saved file is loaded only if its raises follow on from each other, and their hours add up. Each
  change, including an Undo, is checked for closed lines and for her step before it's saved.
- When a raise is granted, the lines dated by its closing date are just those whose weeks have ended.
- The review is searched for weeks that are settled together and credited from each record alone.
  It's proved that if none are found, no week is credited with more than the higher record shows.

## Where the brief was silent

- The program is invented. Steps 2 to 5 each need a total and a minimum for each kind of work,
  since the last raise. They're in `program.stet`. For a new apprentice, paste only the records since
  that raise, since the page knows only of those that it granted.
- If hours were accepted from one record alone, hours from the other record alone are refused in
  the same week, or in weeks that are settled together with it. Weeks are settled together when a
  decision credits hours across them, directly or through other weeks, so a join can be refused too.
  So is a decision for the same number of hours in a neighboring week. Settle the entries together,
  or add the missing line to its record. Any other number of hours in a neighboring week gets a
  warning and can be recorded, as 8.25 against 8 can, or two days of 8 against 16.
- Weeks that touch or overlap are neighbors. If a change of employer leaves a few days between two, they
  get the warning but not the refusal, unless a raise has closed the first.
- Two weeks that share days get the same warning before a raise as after it. Each day that she logged in a
  decision that credits hours counts as credited, and so do all seven of a timesheet that's taken at its
  word. Timesheets in one Monday-to-Sunday week are just added up, like two jobs. If both paid the same
  day, all that shows it is that more was paid than logged.
- A date that's far from the rest isn't refused, since layoffs are real. But taking each record's word
  in weeks that are 52 or 53 weeks apart gets a warning, in either order and for any number of hours.
  It names the other week, and says that a year may be mistyped. The decision can still be recorded.
  Weeks that are settled together count as one here too, so a join can get the warning.
  **Other slips aren't recognized,** such as a wrong month or a date that's two years out. Nor is a
  wrong year that another error cancels, so that one of the two weeks agrees. Decisions that are
  already on record aren't flagged.
- Paid leave is never credited. A repeated line is never paired for you, but you can credit it
  after a warning, since two equal lines may both be real. Repeats that were joined earlier aren't
  flagged.
- A week's repeats are called “Entered twice” only if its unresolved work is no further from agreeing
  without them, taken together, and never when a line's other copies are all rejected. Otherwise they stay
  in their week's dispute. This goes by the totals alone. **Two real, equal lines are still called that if
  their week is underpaid or has no timesheet,** and the button then rejects one. So are equal regular and
  overtime lines in a week that she didn't log in full. A true double in a week whose record is short of
  other hours isn't, and gets only the warning.
- Timesheets don't give the kind of work, so you choose which kind gains or loses a difference,
  unless you take the suggestions all at once.
- An hour that was paid but not logged could be of any kind, but can't fill two. So the raise may be
  not earned though no row is Short. The finding then names the kinds that her logged hours can't
  fill, what they'd still lack between them, and how many paid but unlogged hours are in dispute.
  Those are what each dispute has paid over what's logged, leaving out paid leave.
- A dispute “could decide the raise” if it bears on a requirement that's missed at the lower
  figures and met at the higher ones. Rejecting both figures is outside that reckoning.
- A slipped date counts for no more than she logged. Its two weeks become separate disputes only if
  that guess alone would put the raise out of reach, and they can still be ticked and joined. Until
  then, no call asks whether the week that was paid and not logged had work of another kind.
- One unreadable line stops the matching until it's corrected. Hours are never rounded, so 7:20 has
  to be written as 7.33. Headings, totals and lines of 0 hours are skipped. Dates have the month
  first, and need a year.
- A new paste keeps your work in every week whose lines haven't changed, in whatever order they come. Such
  a week keeps the order that it had. A reworded note in the logbook is a change.

## Stet's parts

It uses the starter's look, data_table, dialog, tabs, toasts, tooltips, uploads, icons and undo.
The two lists aren't a data_table or panes, since several days have to stay level with one timesheet
line, with their match between them. They aren't a diff_view, since the records are compared by
their sums and not by their text. The disputes are cards and sentences in a fixed order, so they're
plain lists. So are the suggestions that you're asked about, each with its warnings under it. Her
statements are chosen with plain buttons, since they're documents within the Statement tab, and there
are at most four. There are too few commands to need shortcuts.
