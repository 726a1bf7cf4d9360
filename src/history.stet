// A coin's public history: the periods whose holders are public, and gaps for the rest of time.
import json { Json }
import time { Date }
import ./state { PublicNames }
import ./timeline { Period, Timeline }

pub data Held { from: Date, to: Date?, approximate: Bool, holder: Text, claim_id: Text }

pub Held is Json {
  claim_id as "claim"
  writes_null = true
}

// A gap doesn't say whether it's unknown or private, or how many holders it hides. The first one
// has no `from`, and one that reaches the present has no `to`.
pub data Gap { from: Date?, to: Date? }
pub Gap is Json { writes_null = true }

pub type Entry = held(Held) | gap(Gap)
pub Entry is Json { tag = :member("kind") }

pub fn public_history(timeline: Timeline, names: PublicNames) -> List<Entry> {
  // It leaves no time out.
  claim is_unbroken(result) and result[result.size - 1].to() is none

  // It shows each public holder's periods as they are, and no others.
  claim every period in timeline.periods {
    if names.get(period.holder_id) is some(name) {
      any entry in result { entry is :held(held) and describes(held, period, name) }
    }
  }

  claim every entry in result {
    if entry is :held(held) {
      any period in timeline.periods {
        names.get(period.holder_id) is some(name) and describes(held, period, name)
      }
    }
  }

  with_gaps(timeline.periods.map(period => if_public(period, names)))
}

// Changing who the private holders are, or their dates, makes no difference to the history.
pub proof fn private_periods_make_no_difference(a: Timeline, b: Timeline, names: PublicNames) {
  require a.periods.size == b.periods.size
  require every i in 0..a.periods.size {
    a.periods[i] == b.periods[i]
      or (not names.has(a.periods[i].holder_id) and not names.has(b.periods[i].holder_id))
  }

  claim public_history(a, names) == public_history(b, names)
}

fn if_public(period: Period, names: PublicNames) -> Held? {
  Held {
    from: period.span.from,
    to: period.span.to,
    approximate: period.span.is_approximate,
    holder: try names.get(period.holder_id),
    claim_id: period.claim_id,
  }
}

// A private period is a none here. It leaves a gap even if it lasted less than a day, so that a
// history never suggests a direct sale where there wasn't one.
fn with_gaps(periods: [Held?]) -> List<Entry> {
  claim is_unbroken(result) and result[result.size - 1].to() is none
  claim every period in periods {
    if period is some(held) { result.has(:held(held)) }
  }

  claim every entry in result {
    if entry is :held(held) { periods.has(held) }
  }

  var entries = List<Entry>(), reached: Date? = none, is_after_private = false
  for period in periods {
    invariant if entries.is_empty() {
      reached is none
    } else {
      is_unbroken(entries) and entries[entries.size - 1].to() == reached
    }

    if period is some(held) {
      if is_after_private or reached != held.from {
        entries.push(:gap(Gap { from: reached, to: held.from }))
      }

      entries.push(:held(held))
      reached = held.to
    }

    is_after_private = period is none
  }

  if entries.is_empty() or reached is not none {
    entries.push(:gap(Gap { from: reached, to: none }))
  }

  entries
}

spec fn Entry.from(self) -> Date? {
  match self {
    :held(held) => held.from
    :gap(gap) => gap.from
  }
}

spec fn Entry.to(self) -> Date? {
  match self {
    :held(held) => held.to
    :gap(gap) => gap.to
  }
}

// The entries start at the beginning of time, and each begins where the one before it ended.
spec fn is_unbroken(entries: [Entry]) -> Bool {
  entries.size > 0
    and entries[0].from() is none
    and every i in 1..entries.size { entries[i - 1].to() == entries[i].from() }
}

spec fn describes(held: Held, period: Period, name: Text) -> Bool {
  held.from == period.span.from
    and held.to == period.span.to
    and held.holder == name
    and held.claim_id == period.claim_id
}
