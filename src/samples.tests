// Short ways to write dates and periods in tests.
import time { Date }
import ./dates { GivenDate }
import ./span { Span }
import ./state { Citation }
import ./timeline { Period }

pub fn year(number: Int) -> Date { Date.of(number, 1, 1) else panic("that's a year") }

pub fn given(day: Date) -> GivenDate { GivenDate.read("{day}") else panic("that's a date") }

pub fn years(from: Int, to: Int?) -> Span { Span { from: year(from), to: to.map(n => year(n)) } }

// A period whose claim is named after its holder.
pub fn period(holder: Str, from: Int, to: Int?) -> Period {
  Period { claim_id: "{holder}'s claim", holder_id: holder, span: years(from, to) }
}

pub const farouk = Citation { owner: "King Farouk", source: "Sotheby's 1954, lot 185" }
