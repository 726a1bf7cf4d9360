// The dates that a collector may give: how they're read, and which are refused.
import error
import time { Date }
import ./span { Span }

// A year or a month stands for its first day, and is approximate.
pub type GivenDate { pub readonly day: Date, precision: Precision }

table Precision | text_size: Int | rest_of_first_day: Str {
  year          | 4              | "-01-01"
  month         | 7              | "-01"
  day           | 10             | ""
}

pub fn GivenDate.is_approximate(self) -> Bool { @precision is not :day }

pub GivenDate is Shown {
  fn text(self) -> Text { "{@day}".first_bytes(@precision.text_size) }
}

pub GivenDate is FromText {
  misfit = "must be a year, a month or a date, as in 1954, 1954-02 or 1954-02-24"
  fn read(text: Str) -> GivenDate? {
    precision = try Precision.all.first_where(it => it.text_size == text.size)
    GivenDate { day: try Date.parse("{text}{precision.rest_of_first_day}"), precision }
  }
}

pub fn refuse_future(day: Date, today: Date) {
  error.check(day <= today, "A date can't be in the future.", code: "bad_dates")
}

// Checks the dates that a collector sent. A span that ended has to have a day in it, or anyone
// could slip in between a seller and a buyer without a conflict.
pub fn claimed_span(from: GivenDate, to: GivenDate?, is_approximate: Bool, today: Date) -> Span {
  claim succeeds == has_past_days(from, to, today)
  claim if succeeds {
    is_as_given(result, from, to, is_approximate) and result.has_days()
  }

  refuse_future(to?.day else from.day, today)
  if to is some(end) {
    error.check(from.day < end.day, "`to` has to be after `from`.", code: "bad_dates")
  }

  Span {
    from: from.day,
    to: to?.day,
    is_approximate: is_approximate or from.is_approximate() or to?.is_approximate() == true,
  }
}

pub spec fn has_past_days(from: GivenDate, to: GivenDate?, today: Date) -> Bool {
  if to is some(end) { from.day < end.day <= today } else { from.day <= today }
}

pub spec fn is_as_given(span: Span, from: GivenDate, to: GivenDate?, is_approximate: Bool) -> Bool {
  span.from == from.day
    and span.to == to?.day
    and span.is_approximate
      == (is_approximate or from.is_approximate() or (to is some(end) and end.is_approximate()))
}
