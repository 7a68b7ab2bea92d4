// What's wrong with the saved files, which every screen says at its top.
import ../cabinet
import ../desk
import ../rules/wording { weeks_ending }

pub view Banners() {
  if cabinet.is_unavailable {
    <Banner>"This browser won't open the saved files, so some apprentices may be missing."</Banner>
  }
  if cabinet.unreadable_count > 0 {
    <Banner>
      "{cabinet.unreadable_count.with_noun("saved file", "saved files")} can't be read, and can't be listed."
    </Banner>
  }
  if desk.is_save_unreadable {
    <Banner>"The review that was saved here can't be read, so this is the sample."</Banner>
  }
  if desk.is_save_misread {
    <Banner>
      "Some lines are read differently since this review was saved, so its figures may be wrong. "
      "Go to Records, and match the records again."
    </Banner>
  }
  if desk.doubtful_weeks is some(weeks) {
    <Banner>
      "The {weeks_ending(weeks, desk.spans_years)} are settled together, and may have "
      "the same hours credited once from each record. Undo one of their decisions."
    </Banner>
  }
}

view Banner(children: view()) { <p class="alert warning" role="alert">children()</p> }
