import ./samples { period }
import ./state { Claim }

fn history_of(periods: [Period]) -> Text {
  var timeline = Timeline.of(periods[0])
  for later in periods[1..] { timeline.award(later) }
  describe(timeline)
}

// Describes a history by its years, where Ann and Bo are public.
fn describe(timeline: Timeline) -> Text {
  var state = State {}
  for name in ["ann", "bo"] { state.public_names.put(name, name) }
  for Period { claim_id, holder_id, span } in timeline.periods {
    claimant_id = holder_id else panic("nobody is cited here")
    state.claims.put(claim_id, Claim { coin_id: "coin", claimant_id, span, kind: :purchase(none) })
  }

  public_history(timeline, state)
    .map(entry => match entry {
      :held(held) => "{held.holder} {year_of(held.from)}-{year_of(held.to)}"
      :cited(_) => panic("nobody is cited here")
      :gap(gap) => "gap {year_of(gap.from)}-{year_of(gap.to)}"
    })
    .join(", ")
}

fn year_of(date: Date?) -> Text {
  if date is some(known) { "{known.year}" } else { "" }
}

test "unknown stretches are gaps" {
  expect history_of([period("ann", 1950, 1960), period("bo", 1970, 1980)])
    == "gap -1950, ann 1950-1960, gap 1960-1970, bo 1970-1980, gap 1980-"
}

test "a direct handover leaves no gap" {
  expect history_of([period("ann", 1950, 1960), period("bo", 1960, none)])
    == "gap -1950, ann 1950-1960, bo 1960-"
}

test "private and unknown stretches merge into one gap" {
  (ann, bo) = (period("ann", 1950, 1960), period("bo", 1990, none))
  expect history_of([ann, period("cy", 1960, 1970), period("di", 1975, 1980), bo])
    == history_of([ann, bo])
  expect history_of([period("cy", 1960, none)]) == "gap -"
}

test "a private holder of less than a day leaves a gap" {
  expect history_of([period("cy", 1960, 1960), period("ann", 1950, 1960), period("bo", 1960, none)])
    == "gap -1950, ann 1950-1960, gap 1960-1960, bo 1960-"
}

test "each private holder of one busy day leaves a gap of their own, unless they're consecutive" {
  same_day = ["cy", "bo", "cy", "di"].map(holder => period(holder, 1960, none))
  var timeline = Timeline.of(period("ann", 1950, none))
  for next in same_day { expect timeline.hand_over(next) }
  expect timeline.hand_over(period("ann", 1960, none))
  expect describe(timeline)
    == "gap -1950, ann 1950-1960, gap 1960-1960, bo 1960-1960, gap 1960-1960, ann 1960-"
}
