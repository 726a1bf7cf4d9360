// The dates that a collector may give.
import error
import time { Date }

pub fn refuse_future(day: Date, today: Date) {
  error.check(day <= today, "A date can't be in the future.", code: "bad_dates")
}

// A year or a month stands for its first day, and is approximate.
pub type GivenDate { pub readonly day: Date, precision: Precision }

table Precision | text_size: Int | rest_of_first_day: Str {
  year          | 4              | "-01-01"
  month         | 7              | "-01"
  day           | 10             | ""
}

pub fn GivenDate.is_approximate(self) -> Bool { @precision is not :day }

pub GivenDate is Shown {
  fn text(self) -> Text { "{@day}".first_bytes(@precision.text_size) }
}

pub GivenDate is FromText {
  misfit = "must be a year, a month or a date, as in 1954, 1954-02 or 1954-02-24"
  fn read(text: Str) -> GivenDate? {
    precision = try Precision.all.first_where(it => it.text_size == text.size)
    GivenDate { day: try Date.parse("{text}{precision.rest_of_first_day}"), precision }
  }
}
