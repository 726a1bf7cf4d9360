import server/scenarios { Reply, TestClient }
import ./scene {
  Cast, cite, claim_dates, contest_day, new_coin, refusal, register, set_up, sign_up, with_server,
}

test "a year or a month stands for its first day, and only a whole date is exact" (day: Date) {
  (year, month) = (Int(day.year).zero_pad(4), Int(day.month).zero_pad(2))
  forms: List<(Text, Date?, Bool)> = [
    (year, Date.of(day.year, 1, 1), true),
    ("{year}-{month}", Date.of(day.year, day.month, 1), true),
    ("{day}", day, false),
  ]
  for (text, first_day, is_approximate) in forms {
    given = GivenDate.read(text) else panic("that's a date")
    expect given.day == first_day and given.is_approximate() == is_approximate
    expect "{given}" == text
  }
}

test "nothing else is a date" {
  text = each(
    "",
    "954",
    "19540",
    "-954",
    " 954",
    "1954-",
    "1954-2",
    "1954-00",
    "1954-13",
    "1954/02",
    "1954-02-30",
  )
  expect GivenDate.read(text) is none
}

// Each place in a request that takes a date.
type Field = held_since | open_claim_from | claim_from | claim_to | cited_from | cited_to | day

fn Field.send(self, client: TestClient, coin: Str, date: Str) -> Reply {
  match self {
    :held_since => client.post("/coins", new_coin("penny", date))
    :open_claim_from => claim_dates(client, coin, date, none)
    :claim_from => claim_dates(client, coin, date, "2000")
    :claim_to => claim_dates(client, coin, "2000", date)
    :cited_from => cite(client, coin, "Mehl", date, "2000")
    :cited_to => cite(client, coin, "Mehl", "2000", date)
    :day => contest_day(client, coin, date)
  }
}

fn saved_rows() -> List<scenarios.StoredRow> {
  ["coins", "provenances", "claims", "disputes", "reviews"].flat_map(
    name => scenarios.stored_rows(name)
  )
}

type DaysAhead = Int where 1 <= it <= 2_900_000  // up to the 9960s
type Hour = Int where 0 <= it <= 23

test "no request with a date in the future changes anything" (ahead: DaysAhead, hours: Hour)
    with scenarios {
  with_server(() => {
    (coin, bo) = (register(sign_up("ann")), sign_up("bo"))
    scenarios.move_clock(1h * hours)
    today = time.date(Moment.from_ms(scenarios.checkpoint().at))
    before = saved_rows()
    for field in Field.all {
      for days in [1, ahead] {
        date = today.plus_days(days) else panic("that's before the year 10000")
        expect refusal(field.send(bo, coin, "{date}")) == "400 bad_dates"
      }
    }

    expect saved_rows() == before
    for field in [Field.held_since, :open_claim_from, :claim_to, :cited_to, :day] {
      expect field.send(bo, coin, "{today}").status() == 201
    }
  })
}

test "bad dates are the first thing wrong with a claim or a citation, but not with a contest"
    with scenarios {
  with_server(() => {
    Cast { bo, rita, coin, .. } = set_up()
    unknown = "/coins/unknown"
    for (sender, path) in [(bo, coin), (rita, coin), (bo, unknown)] {
      expect refusal(claim_dates(sender, path, "1950", "2995")) == "400 bad_dates"
      expect refusal(cite(sender, path, "Mehl", "1950", "2995")) == "400 bad_dates"
    }

    expect refusal(contest_day(rita, coin, "2995-01-01")) == "403 collectors_only"
    expect refusal(contest_day(bo, unknown, "2995-01-01")) == "404 not_found"

    // That the owner has an account comes last.
    expect refusal(cite(bo, unknown, "ann", "1950", "1960")) == "404 not_found"
    expect refusal(cite(bo, coin, "ann", "1950", "2995")) == "400 bad_dates"
  })
}
