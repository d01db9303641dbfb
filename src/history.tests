import ./samples { history_at, sample_steps }

test "any number of the first steps agrees" {
  expect find_disagreement(history_at(each(0..=3)), sample_steps(3)) is none
}

test "a skipped or swapped step disagrees" {
  [first, second, third] = history_at(3) else panic("there are three entries")
  expect find_disagreement([first, third], sample_steps(3))
    == Disagreement { number: 2, recorded: "s3", difference: :other_step("s2") }
  expect find_disagreement([second, first], sample_steps(3))
    == Disagreement { number: 1, recorded: "s2", difference: :other_step("s1") }
}

test "a step that was edited after it ran disagrees" {
  var history = history_at(3)
  history[1].sql = "up 2, with a patch"
  expect find_disagreement(history, sample_steps(3))
    == Disagreement { number: 2, recorded: "s2", difference: :other_sql }
}

test "a step after the last official one disagrees" {
  expect find_disagreement(history_at(4), sample_steps(3))
    == Disagreement { number: 4, recorded: "s4", difference: :past_last_step }
}
