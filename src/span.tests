import ./samples { years }

test "spans may meet on the day of a handover" {
  expect not years(1950, 1960).overlaps(years(1960, none))
  expect years(1950, 1961).overlaps(years(1960, none))
  expect years(1950, none).overlaps(years(9999, none))
}

test "a span with no days overlaps only a span that it interrupts" {
  expect years(1960, 1960).overlaps(years(1950, 1970))
  expect not years(1960, 1960).overlaps(years(1950, 1960))
  expect not years(1960, 1960).overlaps(years(1960, 1970))
  expect not years(1960, 1960).overlaps(years(1960, 1960))
}
