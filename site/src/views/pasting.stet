// The form in which the two records are pasted. What it edits is in pasting_draft.stet.
import router
import uploads
import widgets/dialog
import widgets/toasts
import ../cabinet
import ../desk
import ../rules/dates { long_date }
import ../rules/entries { Side }
import ../rules/hours { in_words, short_figure }
import ../rules/ledger { Ledger }
import ../rules/omissions { omitted_from }
import ../rules/paste/reading { read_records }
import ../rules/program { Kind, Step }
import ../rules/review { Records, Review }
import ../rules/wording { weeks_ending }
import ../sample/sample { sample_records }
import ./closed_lines { ClosedLineChanges }

part pasting_draft

const problems_shown = 6

pub view RecordsForm(on.done) {
  action send() {
    skip if running

    if not @adds_apprentice and desk.records != @replaces {
      question = "Replace the records that were saved while you were editing?"
      if not await dialog.confirm(question, accept: "Replace them", is_destructive: true) { return }
    }

    // Another tab may have taken her name meanwhile.
    if @obstacle is not none { return }

    review = @proposed else return
    if @adds_apprentice { desk.add_apprentice(review) } else { desk.replace_review(review) }
    discard_edits()
    on.done()
  }

  <form on.submit={send()}>
    <header>
      <h2>"Paste the two records"</h2>
      <button type="button" on.click={start_over(Records {})}>"Start a new review"</button>
      <button type="button" on.click={start_over(sample_records)}>"Load the sample"</button>
    </header>
    if not @is_complete { <Fields/> }
    if not @adds_apprentice and @obstacle is none { <LeftOut/> }
    <Footer/>
  </form>
}

view Fields() {
  <Particulars/>
  if @closed_through is some(date) {
    <p>
      "Her records are closed through {long_date(date)}. Paste them whole, or all that's dated after that."
    </p>
  }
  <div class="boxes">
    <PasteBox side={:logbook} text={edit @draft.logbook}/>
    <PasteBox side={:timesheets} text={edit @draft.timesheets}/>
  </div>
  <p class="muted">
    "Copy the rows from a spreadsheet, or separate them with commas. Nothing leaves this browser. "
    "The kinds of work are: {Kind.all.map(kind => kind.label).join(", ")}. "
    "One word will do, such as “conduit” or “motors”."
  </p>
}

view Particulars() {
  <div class="particulars">
    <label>"Apprentice"<input value={edit @draft.apprentice}/></label>
    <label>"Employer"<input value={edit @draft.employer}/></label>
    <label>"Training coordinator"<input value={edit @draft.coordinator}/></label>
    <label>
      "Applying for"
      <select value={edit @draft.step} disabled={@closed_through is not none}>
        for step in Step.all { <option value={step.name}>"Step {step.number}"</option> }
      </select>
    </label>
  </div>
}

table columns_of(side: Side) -> Str {
  :logbook    => "A line for each day and kind of work: date, kind, hours, notes."
  :timesheets => "A line for each week and job: week ending, job, hours, pay code."
}

table example_of(side: Side) -> Str {
  :logbook    => "7/6/2026, Conduit, 8, Mercy Clinic second floor"
  :timesheets => "7/12/2026, Mercy Clinic, 40, REG"
}

view PasteBox(side: Side, edit text: Text) {
  action open_file(file: File) {
    queue if running

    content = (await Files.read_text(file)) else {
      toasts.show("That file can't be read. Save it as CSV UTF-8, or paste its rows.", kind: :error)
      return
    }

    // This comes after the file is read, since he may have typed meanwhile.
    is_saved = @text == desk.records.text_of(side) and not cabinet.has_save_failed
    if not @text.is_blank() and not is_saved {
      question = "Replace the unsaved text in the {side.label} box with this file?"
      if not await dialog.confirm(question, accept: "Replace it", is_destructive: true) { return }
    }

    @text = content
  }

  <div class="box {side.name}">
    <header>
      <h3>{side.label}</h3>
      <uploads.FileButton
        class="small ghost"
        accept=".csv,.tsv,.txt"
        multiple={false}
        on.files={for file in value { open_file(file) }}
      >
        "Open a {side.name} file"
      </uploads.FileButton>
    </header>
    <p class="muted">{columns_of(side)}</p>
    <textarea
      id="pasted-{side.name}"
      aria-label={side.label}
      placeholder={example_of(side)}
      spellcheck="false"
      value={edit @text}
    ></textarea>
    <Tally side={side}/>
  </div>
}

view Tally(side: Side) {
  lines = @found.entries.filter(it => it.side() == side)
  problems = @found.problems.filter(it => it.side == side)

  <p class="tally">
    "{lines.size.with_noun("entry", "entries")}, {in_words(lines.sum(it => it.hours))}"
  </p>
  if not problems.is_empty() {
    <ul class="problems" role="alert">
      for problem in problems[..min(problems.size, problems_shown)] key problem.line {
        <li>
          <button type="button" class="link" on.click={go_to_line(side, problem.line)}>
            "Line {problem.line}"
          </button>
          ": {problem.message}"
        </li>
      }
      if problems.size > problems_shown { <li>"And {problems.size - problems_shown} more."</li> }
    </ul>
  }
  if not @adds_apprentice {
    <ClosedLineChanges side={side} text={@draft.text_of(side)}>
      view number(line) {
        <button type="button" class="link" on.click={go_to_line(side, line)}>"Line {line}"</button>
      }
    </ClosedLineChanges>
  }
}

fn go_to_line(side: Side, line: Int) {
  lines = @draft.text_of(side).lines()
  Window.focus("pasted-{side.name}")
  Window.place_caret("pasted-{side.name}", lines[..min(line, lines.size)].join("\n"))
}

view LeftOut() {
  omitted = omitted_from((@proposed else return).ledger.entries, desk.ledger)

  if omitted.weeks.is_empty() { return }

  <p class="alert warning left-out" role="alert">
    "This leaves out the {weeks_ending(omitted.weeks, desk.spans_years)}, with "
    "{short_figure(omitted.hours)} confirmed {if omitted.hours == 1_00 { "hour" } else { "hours" }}."
  </p>
}

view Footer() {
  <footer>
    <p role="status">{@obstacle else consequence()}</p>
    if @is_edited {
      <button type="button" on.click={discard_edits()}>"Discard changes"</button>
    }
    <button class="primary" disabled={@obstacle is not none}>"Match the records"</button>
  </footer>
}
