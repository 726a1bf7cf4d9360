// A coin's public history: the periods that are cited or whose holders are public, and gaps for the
// rest of time.
import json { Json }
import time { Date }
import ./access
import ./span { Span }
import ./state { State }
import ./timeline { Period, Timeline }

pub data Held {
  from: Date,
  to: Date?,
  approximate: Bool,
  holder: Text,
  claim_id: Text,
  bought_here: Bool,
  bought_from: Text?,
}

pub Held is Json {
  claim_id as "claim"
  writes_null = true
}

// It doesn't say who sent the citation.
pub data Cited {
  from: Date,
  to: Date?,
  approximate: Bool,
  owner: Text,
  source: Text,
  claim_id: Text,
}

pub Cited is Json { claim_id as "claim" }

// A gap doesn't say whether it's unknown or private, or how many holders it hides. The first one
// has no `from`, and one that reaches the present has no `to`.
pub data Gap { from: Date?, to: Date? }
pub Gap is Json { writes_null = true }

pub type Entry = held(Held) | cited(Cited) | gap(Gap)
pub Entry is Json { tag = :member("kind") }

fn Entry.dates(self) -> (Date?, Date?) {
  match self {
    :held(held) => (held.from, held.to)
    :cited(cited) => (cited.from, cited.to)
    :gap(gap) => (gap.from, gap.to)
  }
}

pub fn public_history(timeline: Timeline, state: State) -> List<Entry> {
  // It leaves no time out.
  claim is_unbroken(result) and result[result.size - 1].to() is none

  // It shows the periods of public holders and approved citations as they are, and no others.
  claim every period in timeline.periods {
    if is_public(period, state) {
      any entry in result { describes(entry, period, state) }
    }
  }

  claim every entry in result {
    entry is :gap(_) or any period in timeline.periods { describes(entry, period, state) }
  }

  // Each comes once, and in order.
  claim shown_in(result)
    == timeline.periods.map(period => if_public(period, state)).filter_map(entry => entry)

  // Two owners stand side by side only if nobody had the coin in between, even for part of a day.
  claim every i in 1..result.size {
    if result[i - 1] is not :gap(_) and result[i] is not :gap(_) {
      any at in 1..timeline.periods.size {
        describes(result[i - 1], timeline.periods[at - 1], state)
          and describes(result[i], timeline.periods[at], state)
      }
    }
  }

  // Each private period is inside a gap, and gaps never touch, so they can't be counted.
  claim every period in timeline.periods {
    is_public(period, state) or is_in_a_gap(result, period.span)
  }

  claim no_gaps_touch(result)

  periods = timeline.periods.map(period => if_public(period, state))
  entries = with_gaps(periods)
  prove every at in 0..periods.size {
    if has_gap_for(entries, periods, at) { is_in_a_gap(entries, timeline.periods[at].span) }
  } by {
    gap_covers_period(timeline, periods, entries, at)
  }

  entries
}

// Changing who the private holders and sellers are, or their dates, makes no difference to the
// history.
pub proof fn private_periods_make_no_difference(
  a: Timeline,
  b: Timeline,
  in_a: State,
  in_b: State,
) {
  require identical(in_a.public_names, in_b.public_names) and identical(in_a.reviews, in_b.reviews)
  require a.periods.size == b.periods.size
  require every i in 0..a.periods.size {
    (a.periods[i] == b.periods[i]
        and purchase_of(a.periods[i], in_a) == purchase_of(b.periods[i], in_b))
      or (not is_public(a.periods[i], in_a) and not is_public(b.periods[i], in_b))
  }

  claim if public_history(a, in_a) returns x and public_history(b, in_b) returns y { x == y }

  prove identical(
    a.periods.map(period => if_public(period, in_a)),
    b.periods.map(period => if_public(period, in_b)),
  )
}

fn if_public(period: Period, state: State) -> Entry? {
  claim (result is not none) == is_public(period, state)
  claim if result is some(entry) { describes(entry, period, state) }

  Period { claim_id, holder_id, span: Span { from, to, is_approximate: approximate } } = period
  if holder_id is some(id) {
    holder = try state.public_names.get(id)
    (bought_here, bought_from) = state.claims.read(
      claim_id,
      row => (row.is_purchase(), access.public_seller(state, row)),
    ) else panic("a claim is never removed")
    return :held(Held { from, to, approximate, holder, claim_id, bought_here, bought_from })
  }

  some(:approved(_, citation)) = state.reviews.get(claim_id) else return none
  :cited(Cited { from, to, approximate, owner: citation.owner, source: citation.source, claim_id })
}

// A private period is a none here. It leaves a gap even if it lasted less than a day, so that a
// history never suggests a direct sale where there wasn't one.
fn with_gaps(periods: [Entry?]) -> List<Entry> {
  proved require every period in periods { period is not some(:gap(_)) }
  proved require every at in 1..periods.size {
    if periods[at - 1] is some(entry) { entry.to() is not none }
  }

  claim is_unbroken(result) and result[result.size - 1].to() is none
  claim every period in periods {
    if period is some(entry) { result.has(entry) }
  }

  claim every entry in result { entry is :gap(_) or periods.has(entry) }

  claim shown_in(result) == periods.filter_map(period => period)
  claim skips_nobody(result, periods) and no_gaps_touch(result)
  claim every at in 0..periods.size { periods[at] is not none or has_gap_for(result, periods, at) }

  var entries = List<Entry>(), reached: Date? = none, is_after_private = false
  spec var shown = 0  // how many periods there are, up to the last public one so far
  for at, period in periods {
    invariant 0 <= shown <= at and is_after_private == (shown < at)
    invariant every i in shown..at { periods[i] is none }
    invariant if shown == 0 {
      entries.is_empty()
    } else {
      entries.last() is some(last) and periods[shown - 1] == last
    }

    invariant shown_in(entries) == periods[..at].filter_map(done => done)
    invariant skips_nobody(entries, periods) and no_gaps_touch(entries)
    invariant every i in 0..shown { periods[i] is not none or has_gap_for(entries, periods, i) }
    invariant if entries.is_empty() {
      reached is none
    } else {
      is_unbroken(entries) and entries[entries.size - 1].to() == reached
    }

    if period is some(entry) {
      (from, to) = entry.dates()
      if is_after_private or reached != from { entries.push(:gap(Gap { from: reached, to: from })) }

      entries.push(entry)
      reached = to
      spec shown = at + 1
    }

    is_after_private = period is none
  }

  if entries.is_empty() or reached is not none {
    entries.push(:gap(Gap { from: reached, to: none }))
  }

  entries
}

// ## The terms of the claims

spec fn Entry.from(self) -> Date? {
  match self {
    :held(held) => held.from
    :cited(cited) => cited.from
    :gap(gap) => gap.from
  }
}

spec fn Entry.to(self) -> Date? {
  match self {
    :held(held) => held.to
    :cited(cited) => cited.to
    :gap(gap) => gap.to
  }
}

// The entries start at the beginning of time, and each begins where the one before it ended.
spec fn is_unbroken(entries: [Entry]) -> Bool {
  entries.size > 0 and entries[0].from() is none and every i in 1..entries.size {
    entries[i - 1].to() is some(day) and entries[i].from() == day
  }
}

spec fn shown_in(entries: [Entry]) -> [Entry] {
  entries.filter_map(entry => if entry is :gap(_) { none } else { entry })
}

spec fn no_gaps_touch(entries: [Entry]) -> Bool {
  every i in 1..entries.size { entries[i - 1] is not :gap(_) or entries[i] is not :gap(_) }
}

spec fn is_in_a_gap(entries: [Entry], span: Span) -> Bool {
  any entry in entries {
    entry is :gap(gap)
      and (gap.from else span.from) <= span.from
      and (if gap.to is some(end) { span.ends_by(end) } else { true })
  }
}

spec fn is_public(period: Period, state: State) -> Bool {
  match period.holder_id {
    some(id) => state.public_names.has(id)
    none => state.reviews.row(period.claim_id) is some(:approved(_, _))
  }
}

spec fn purchase_of(period: Period, state: State) -> (Bool, Text?)? {
  state.claims.row(period.claim_id)?.shown_purchase(state)
}

spec fn describes(entry: Entry, period: Period, state: State) -> Bool {
  entry.from() == period.span.from and entry.to() == period.span.to and match entry {
    :held(held) => held.approximate == period.span.is_approximate
      and held.claim_id == period.claim_id
      and period.holder_id is some(id)
      and state.public_names.get(id) == held.holder
      and purchase_of(period, state) == (held.bought_here, held.bought_from)
    :cited(cited) => cited.approximate == period.span.is_approximate
      and cited.claim_id == period.claim_id
      and period.holder_id is none
      and state.reviews.row(period.claim_id) is some(:approved(_, citation))
      and cited.owner == citation.owner
      and cited.source == citation.source
    :gap(_) => false
  }
}

// ## What the proof needs to know of `with_gaps`

spec fn skips_nobody(entries: [Entry], periods: [Entry?]) -> Bool {
  every i in 1..entries.size {
    if entries[i - 1] is not :gap(_) and entries[i] is not :gap(_) {
      any at in 1..periods.size {
        periods[at - 1] == entries[i - 1] and periods[at] == entries[i]
      }
    }
  }
}

spec fn has_gap_for(entries: [Entry], periods: [Entry?], at: Int) -> Bool {
  any entry in entries { entry is :gap(gap) and is_around(gap, periods, at) }
}

// Whether the gap begins before the period at this position, and ends after it.
spec fn is_around(gap: Gap, periods: [Entry?], at: Int) -> Bool {
  (gap.from is none or any i in 0..periods.size { i < at and periods[i]?.to() == gap.from })
    and (gap.to is none or any i in 0..periods.size { i > at and periods[i]?.from() == gap.to })
}

proof fn gap_covers_period(timeline: Timeline, periods: [Entry?], entries: [Entry], at: Int) {
  require 0 <= at < periods.size and periods.size == timeline.periods.size
  require every i in 0..periods.size {
    if periods[i] is some(entry) {
      entry.from() == timeline.periods[i].span.from and entry.to() == timeline.periods[i].span.to
    }
  }

  require has_gap_for(entries, periods, at)
  claim is_in_a_gap(entries, timeline.periods[at].span)
}
