test "a year or a month stands for its first day, and only a whole date is exact" (day: Date) {
  (year, month) = (Int(day.year).zero_pad(4), Int(day.month).zero_pad(2))
  forms: List<(Text, Date?, Bool)> = [
    (year, Date.of(day.year, 1, 1), true),
    ("{year}-{month}", Date.of(day.year, day.month, 1), true),
    ("{day}", day, false),
  ]
  for (text, first_day, is_approximate) in forms {
    given = GivenDate.read(text) else panic("that's a date")
    expect given.day == first_day and given.is_approximate() == is_approximate
    expect "{given}" == text
  }
}

test "nothing else is a date" {
  text = each(
    "",
    "954",
    "19540",
    "-954",
    " 954",
    "1954-",
    "1954-2",
    "1954-00",
    "1954-13",
    "1954/02",
    "1954-02-30",
  )
  expect GivenDate.read(text) is none
}
