const contradicted = DayCase { finding: :work_while_idle }
const silent = DayCase { finding: :silent_mine }

test "a day that's amended and then changed back stays reopened" {
  reviewed = contradicted.after_review(each(:explained, :needs_visit, :visited))
  restored = reviewed.after_filing(:amended, none).after_filing(:amended, :work_while_idle)
  expect restored.stage() is :reopened
  expect restored.after_review(:explained).stage() is :reviewed
}

test "a silent day that the mine accounts for leaves the list" {
  expect silent.after_filing(:filled_in, none).stage() is :quiet
}

test "a finding that's amended away is kept, even if that takes two steps" {
  expect each(contradicted, silent).after_filing(:amended, none).stage() is :amended_away
  blanked = contradicted.after_filing(:amended, :silent_mine)
  expect blanked.after_filing(:filled_in, none).stage() is :amended_away
}

test "amending a day that had no finding leaves no case" {
  expect DayCase {}.after_filing(:amended, none).stage() is :quiet
}
