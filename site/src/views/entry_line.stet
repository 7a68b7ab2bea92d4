import ../desk
import ../rules/dates { short_date, week_name }
import ../rules/entries { Part }
import ../rules/hours { figure, in_words, short_figure }

// One entry, or a part of one, as it's shown in the two lists and in the dialogs.
pub view EntryLine(part: Part) {
  <span class="entry">
    <span class="when">{date_of(part)}</span>
    <span class="what">{subject_of(part)}" "<small>{part.entry.remark}</small></span>
    <span class="hours">
      {figure(part.hours)}
      if part.is_split() { <small>" of {short_figure(part.entry.hours)}"</small> }
    </span>
  </span>
}

pub fn name_of(part: Part) -> Text {
  "{date_of(part)}, {subject_of(part)}, {in_words(part.hours)}"
}

fn date_of(part: Part) -> Text {
  date = part.entry.date
  if part.side() == :logbook {
    short_date(date)
  } else {
    "Week to {week_name(date, desk.spans_years)}"
  }
}

fn subject_of(part: Part) -> Text { part.entry.kind()?.label else part.entry.job }
