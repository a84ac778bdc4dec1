// A report's form can have several drafts: one for each tab, and any that it couldn't put back.
// `form.reset()` only erases the one that it shows.
import drafts { Summary }

// Erases the drafts of the screen at `path`, apart from one that's being filled in on this page.
pub fn discard_others(path: Str) {
  for draft in drafts.all.filter(it => it.path == path and it.status is not :editing) {
    drafts.discard(draft)
  }
}

// Does that for a filing whose tab was closed before the answer came. The next page, whichever its
// screen, checks such a draft, and erases it if it was saved.
pub view FinishFilings() {
  var being_checked = List<Summary>()

  task discard_what_they_replace {
    restart on drafts.all

    for sent in copy @being_checked {
      if not drafts.all.any(it => it.id == sent.id) { discard_others(sent.path) }
    }

    @being_checked = drafts.all.filter(it => it.status is :checking)
  }
}
