test "a sweep takes all the rows of one session, a batch at a time, and no others" {
  var saved = State {}
  (gone, kept) = (key_for("gone"), key_for("kept"))
  saved.add_row(kept, 0, 0, Row([none], 1))
  for i in 0..=rows_per_sweep { saved.add_row(gone, i / 4_000, i % 4_000, Row([none], 1)) }
  saved.discarded.insert(gone, true)

  expect saved.sweep_some(gone) and saved.discarded.has(gone)
  expect not saved.sweep_some(gone) and not saved.discarded.has(gone)
  expect saved.rows.all().keys() == [(kept, 0, 0)]
}
