import ./samples { period }

fn awarding(periods: [Period]) -> Timeline {
  var timeline = Timeline { periods: [] }
  for each_period in periods { timeline.award(each_period) }
  timeline
}

test "periods are kept in order of date" {
  (ann, bo, cy) = (period("ann", 1990, none), period("bo", 1950, 1960), period("cy", 1960, 1970))
  timeline = awarding([ann, bo, cy])
  expect timeline.periods == [bo, cy, ann]
  expect timeline.holder_id() == "ann"
  expect awarding([bo, cy]).holder_id() is none
}

test "an award takes only its own days from other periods" {
  timeline = awarding([period("ann", 1950, none), period("bo", 1960, 1970)])
  expect timeline.periods
    == [period("ann", 1950, 1960), period("bo", 1960, 1970), period("ann", 1970, none)]
}

test "an award removes the periods that it covers" {
  cy = period("cy", 1950, none)
  expect awarding([period("ann", 1970, none), period("bo", 1950, 1960), cy]).periods == [cy]
}

test "a handover can be on the day that the coin was acquired, but no earlier" {
  var timeline = awarding([period("ann", 1990, none)])
  expect not timeline.hand_over(period("bo", 1989, none))
  expect timeline.hand_over(period("bo", 1990, none))
  expect timeline.periods == [period("ann", 1990, 1990), period("bo", 1990, none)]
}

test "a period of less than a day survives an award that only meets it" {
  (ann, before, after) =
    (period("ann", 1960, 1960), period("bo", 1950, 1960), period("bo", 1960, 1970))
  (awarded, expected): (Period, List<Period>) = each(
    (before, [before, ann]),
    (after, [ann, after]),
    (period("bo", 1950, 1970), [period("bo", 1950, 1970)]),
  )
  var timeline = Timeline.of(ann)
  timeline.award(awarded)
  expect timeline.periods == expected
}
