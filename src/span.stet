// Stretches of time, measured in whole days.
import json { Json }
import time { Date }

// `from` is the day that a coin was acquired, and `to` is the day that it was given up, or none if
// it's still held. So one span may begin on the day that another ends, and a coin that's bought and
// sold on one day leaves a span with no days in it.
//
// `is_approximate` is only a warning to readers. The dates are compared as they are.
pub data Span { from: Date, to: Date?, is_approximate: Bool = false }
  where if to is some(end) { from <= end } else { true }

pub Span is Json {
  is_approximate as "approximate"
  writes_null = true
}

pub fn Span.ends_by(self, day: Date) -> Bool { @to is some(end) and end <= day }

pub fn Span.is_before(self, other: Span) -> Bool { @ends_by(other.from) }

pub fn Span.has_days(self) -> Bool { not @ends_by(@from) }

// The day of a handover counts as the new holder's.
pub fn Span.covers(self, day: Date) -> Bool { @from <= day and not @ends_by(day) }

pub fn Span.overlaps(self, other: Span) -> Bool {
  // Spans that have days overlap exactly when they share one.
  claim every day: Date {
    if @covers(day) and other.covers(day) { result }
  }

  claim if result and @has_days() and other.has_days() {
    @covers(other.from) or other.covers(@from)
  }

  not @is_before(other) and not other.is_before(self)
}

// A part that's cut at an approximate span's date is approximate too.
pub fn Span.part_before(self, other: Span) -> Span? {
  if @is_before(other) { return self }
  is_approximate = @is_approximate or other.is_approximate
  if @from < other.from { Span { from: @from, to: other.from, is_approximate } } else { none }
}

pub fn Span.part_after(self, other: Span) -> Span? {
  if other.is_before(self) { return self }
  end = try other.to
  is_approximate = @is_approximate or other.is_approximate
  if @ends_by(end) { none } else { Span { from: end, to: @to, is_approximate } }
}
