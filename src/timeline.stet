// The accepted periods of one coin's ownership.
import time { Date }
import server/store
import ./span { Span }

// A span for which a claim stands. A ruling may leave one claim with several periods, or none. A
// cited period has no holder, since its owner has no account and its sender never held the coin.
pub data Period { claim_id: Text, holder_id: Text?, span: Span }

// The same claim, for some or all of its time. What was approximate never becomes exact.
pub spec fn Period.is_part_of(self, whole: Period) -> Bool {
  @claim_id == whole.claim_id
    and @holder_id == whole.holder_id
    and (@span.is_approximate or not whole.span.is_approximate)
    and whole.span.from <= @span.from
    and (if whole.span.to is some(end) { @span.ends_by(end) } else { true })
}

pub type Timeline { pub readonly periods: List<Period> }
  // Each period is over before any later one begins.
  claim in_order(@periods)

pub Timeline is store.Row
pub Timeline is Equal

fn in_order(periods: [Period]) -> Bool {
  every later in 0..periods.size {
    every earlier in 0..later { periods[earlier].span.is_before(periods[later].span) }
  }
}

pub proof fn no_day_has_two_periods(timeline: Timeline, a: Size, b: Size, day: Date) {
  require a < timeline.periods.size, b < timeline.periods.size, a != b
  claim not timeline.periods[a].span.overlaps(timeline.periods[b].span)
  claim not (timeline.periods[a].span.covers(day) and timeline.periods[b].span.covers(day))
}

pub fn Timeline.of(first: Period) -> Timeline { Timeline { periods: [first] } }

// Returns who has the coin now, or none if nobody's claim to it stands.
pub fn Timeline.holder_id(self) -> Text? {
  claim every period in @periods { period.span.to is not none or result == period.holder_id }
  claim result is none or any period in @periods { period.span.to is none }

  last_holder(@periods)
}

fn last_holder(periods: [Period]) -> Text? {
  last = try periods.last()
  if last.span.to is none { last.holder_id } else { none }
}

pub fn Timeline.spans_of(self, claim_id: Str) -> List<Span> {
  claim every span: Span {
    result.has(span)
      == any period in @periods { period.claim_id == claim_id and period.span == span }
  }

  @periods.filter_map(period => if period.claim_id == claim_id { period.span } else { none })
}

// Whether this is `earlier`, with the awarded period's days given to it and no others changed.
pub spec fn Timeline.is_after_award(self, earlier: Timeline, awarded: Period) -> Bool {
  spares_the_rest = every period in earlier.periods {
    period.span.overlaps(awarded.span) or @periods.has(period)
  }

  takes_no_other_day = every period in earlier.periods {
    every day: Date {
      if period.span.covers(day) and not awarded.span.covers(day) {
        keeps_day(@periods, period, day)
      }
    }
  }

  adds_nothing_else = every part in @periods {
    part == awarded or comes_from(part, earlier.periods, awarded.span)
  }

  @periods.has(awarded) and spares_the_rest and takes_no_other_day and adds_nothing_else
}

spec fn keeps_day(parts: [Period], whole: Period, day: Date) -> Bool {
  any part in parts { part.is_part_of(whole) and part.span.covers(day) }
}

// Cutting a period never leaves a part with no days, which would look like a sale. A part is
// approximate if its period was, or if the span that cut it is.
spec fn comes_from(part: Period, periods: [Period], cut: Span) -> Bool {
  any whole in periods {
    if whole.span.overlaps(cut) {
      part.is_part_of(whole)
        and part.span.has_days()
        and part.span.is_approximate == (whole.span.is_approximate or cut.is_approximate)
    } else {
      part == whole
    }
  }
}

spec fn Period.vouches_for(self, day: Date) -> Bool {
  not @span.is_approximate and (@span.from == day or @span.to == day)
}

// Adds a period, and takes its days from the periods that had them. Those keep their other days.
pub fn Timeline.award(edit self, awarded: Period) {
  require awarded.span.has_days()
  claim @is_after_award(old self, awarded)
  claim if awarded.span.to is none { @holder_id() == awarded.holder_id }
  claim if awarded.span.to is not none { @holder_id() == (old self).holder_id() }

  // A buyer may rely on an exact period's dates, so none of them is somebody's guess.
  claim every part in @periods {
    every day: Date {
      if part.vouches_for(day) {
        awarded.vouches_for(day) or any was in old @periods { was.vouches_for(day) }
      }
    }
  }

  @periods = parts_before(@periods, awarded.span) + [awarded] + parts_after(@periods, awarded.span)
}

// Whether this is `earlier`, with its last period ended on the day that `next` begins.
pub spec fn Timeline.is_after_handover(self, earlier: Timeline, next: Period) -> Bool {
  last = earlier.periods.size - 1
  last >= 0
    and @periods.size == last + 2
    and @periods[..last] == earlier.periods[..last]
    and @periods[last].is_part_of(earlier.periods[last])
    and @periods[last].span.is_approximate == earlier.periods[last].span.is_approximate
    and @periods[last].span.from == earlier.periods[last].span.from
    and @periods[last].span.to == next.span.from
    and @periods[last + 1] == next
}

// Ends the holder's period on the day that the next one begins. Returns false, and changes nothing,
// if that day comes before theirs began.
pub fn Timeline.hand_over(edit self, next: Period) -> Bool {
  require @holder_id() is not none, next.span.to is none
  spec last = (old @periods).size - 1
  claim result == ((old @periods)[last].span.from <= next.span.from)
  claim if not result { self == old self }
  claim if result { @is_after_handover(old self, next) }

  edit current = @periods[@periods.size - 1]
  if next.span.from < current.span.from { return false }
  current.span.to = next.span.from
  @periods.push(next)
  true
}

// Removes a claim's periods, and no others.
pub fn Timeline.strike(edit self, claim_id: Str) {
  claim every period in @periods { period.claim_id != claim_id and (old @periods).has(period) }
  claim every period in old @periods { period.claim_id == claim_id or @periods.has(period) }

  @periods.retain(period => period.claim_id != claim_id)
}

fn parts_before(periods: [Period], span: Span) -> List<Period> {
  proved require in_order(periods)
  claim in_order(result)
  claim every part in result { part.span.is_before(span) }
  claim every part in result { comes_from(part, periods, span) }
  claim every period in periods {
    every day: Date {
      if period.span.covers(day) and day < span.from { keeps_day(result, period, day) }
    }
  }

  claim every period in periods {
    if period.span.is_before(span) { result.has(period) }
  }

  var parts = List<Period>()
  for at, period in periods {
    invariant every part in parts {
      every later in at..periods.size { part.span.is_before(periods[later].span) }
    }

    if period.span.part_before(span) is some(part) { parts.push(Period { ..period, span: part }) }
  }

  parts
}

fn parts_after(periods: [Period], span: Span) -> List<Period> {
  proved require in_order(periods)
  claim in_order(result)
  claim every part in result { span.is_before(part.span) }
  claim every part in result { comes_from(part, periods, span) }
  claim every period in periods {
    every day: Date {
      if period.span.covers(day) and span.ends_by(day) { keeps_day(result, period, day) }
    }
  }

  claim if span.to is not none { last_holder(result) == last_holder(periods) }
  claim every period in periods {
    if span.is_before(period.span) { result.has(period) }
  }

  var parts = List<Period>()
  for at, period in periods {
    invariant every part in parts {
      every later in at..periods.size { part.span.is_before(periods[later].span) }
    }

    invariant every done in periods[..at] {
      if span.is_before(done.span) { parts.has(done) }
    }

    if period.span.part_after(span) is some(part) { parts.push(Period { ..period, span: part }) }
  }

  parts
}
