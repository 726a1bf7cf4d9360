// Compares a Provenance with a plain model, which keeps a slot for each year.
import ./provenance { Offer, Provenance, Target }
import ./samples { year, years }
import ./span { Span }
import ./timeline { Period }

type Person = ann | bo | cy
type YearsAgo = Int where 0 <= it <= 6

// A claim that doesn't end after it begins is taken to run up to the present. Steps are taken on
// the first day of a year, and all on the same day until a `wait`.
type Step =
  | file(Person, from: YearsAgo, to: YearsAgo, is_approximate: Bool)
  // an approved citation, which is skipped unless it has ended
  | cite(from: YearsAgo, to: YearsAgo, is_approximate: Bool)
  | contest(YearsAgo)
  | contest_claim(steps_ago: u8)
  | rule(u8, is_upheld: Bool)
  | offer(seller: Person, buyer: Person)
  | cancel(Person)
  | accept(Person)
  | sell(buyer: Person)  // an offer by the holder and its acceptance, which seldom meet by chance
  | wait

const first_year = 7

data Slot { claim_number: Int, holder: Person?, is_approximate: Bool = false }
type Question = award(Slot, from: Int, to: Int) | strike(claim_number: Int)

// The last slot stands for the present.
data Model {
  slots: List<Slot?>,
  now: Int = first_year,
  same_day_holders: List<(Int, Slot)> = [],  // those who sold on the day that they got the coin
  struck_years: Set<Int> = Set(),
  disputes: List<(Int, Question)> = [],
  offer: (Person, Person)? = none,
}

fn Model.holder(self) -> Person? { @slots[@slots.size - 1]?.holder }

fn Model.is_free(self, at: Int) -> Bool {
  @slots[at] is none
    and not @struck_years.has(at)
    and not @disputes.any(((_, question)) => question is :award(_, from, to) and from <= at < to)
}

fn Model.stands(self, claim_number: Int) -> Bool {
  @slots.any(slot => slot?.claim_number == claim_number)
    or @same_day_holders.any(((_, slot)) => slot.claim_number == claim_number)
}

fn Model.fill(edit self, slot: Slot, from: Int, to: Int) {
  for at in from..to { @slots[at] = slot }
  @same_day_holders.retain(((at, _)) => at <= from or at >= to)
}

// Marks each run of years with the same slot, if any of it is among these years.
fn Model.make_approximate(edit self, from: Int, to: Int) {
  var start = 0
  for run in (copy @slots).chunks_by(slot => slot) {
    end = start + run.size
    if run[0] is some(held) and start < to and from < end {
      for at in start..end { @slots[at] = Slot { ..held, is_approximate: true } }
    }

    start = end
  }
}

fn Model.file(edit self, slot: Slot, began: YearsAgo, ended: YearsAgo) {
  (from, to) = (@now - began, if ended < began { @now - ended } else { @slots.size })
  var is_free = true
  for at in from..to { is_free = is_free and @is_free(at) }
  if is_free {
    @fill(slot, from, to)
  } else {
    @disputes.push((slot.claim_number, :award(slot, from, to)))
  }
}

// Returns whether the step is allowed. `number` names its claim or dispute.
fn Model.take_step(edit self, step: Step, number: Int) -> Bool {
  match step {
    :file(holder, began, ended, is_approximate) =>
      @file(Slot { claim_number: number, holder, is_approximate }, began, ended)
    :cite(began, ended, is_approximate) =>
      @file(Slot { claim_number: number, holder: none, is_approximate }, began, ended)
    :contest(ago) =>
      @disputes.push((number, :strike(@slots[@now - ago]?.claim_number else return false)))
    :contest_claim(ago) => {
      if not @stands(number - ago) { return false }
      @disputes.push((number, :strike(number - ago)))
    }
    :rule(pick, is_upheld) => {
      (_, question) = @disputes.remove(Int(pick) % @disputes.size)
      if is_upheld { @uphold(question) }
    }
    :offer(seller, buyer) => {
      if @holder() != seller or buyer == seller or @offer is not none or @disputes.size > 0 {
        return false
      }

      @offer = (seller, buyer)
    }
    :cancel(person) => {
      (seller, buyer) = @offer else return false
      if person != seller and person != buyer { return false }
      @offer = none
    }
    :accept(person) => {
      (_, buyer) = @offer else return false
      if person != buyer or @disputes.size > 0 { return false }
      if @slots[@now] is some(sellers) and @slots[@now - 1] != sellers {
        @same_day_holders.push((@now, sellers))
      }

      @fill(Slot { claim_number: number, holder: buyer }, @now, @slots.size)
      @offer = none
    }
    :sell(buyer) => {
      seller = @holder() else return false
      return @take_step(:offer(seller, buyer), number) and @take_step(:accept(buyer), number)
    }
    :wait => @now += 1
  }

  true
}

fn Model.uphold(edit self, question: Question) {
  holder_before = @holder()
  match question {
    :award(slot, from, to) => {
      if slot.is_approximate { @make_approximate(from, to) }
      @fill(slot, from, to)
    }
    :strike(claim_number) => {
      @same_day_holders.retain(((_, slot)) => slot.claim_number != claim_number)
      for at in 0..@slots.size {
        if @slots[at]?.claim_number != claim_number { continue }
        @slots[at] = none
        @struck_years.add(at)
      }
    }
  }

  if @holder() != holder_before { @offer = none }
}

// A run of years with the same slot is one period.
fn Model.periods(self) -> List<Period> {
  var periods = List<Period>()
  for at, slot in @slots {
    for (sold_in, brief) in @same_day_holders {
      if sold_in == at { periods.push(brief.period(at, at)) }
    }

    held = slot else continue
    if at > 0 and @slots[at - 1] == slot { continue }
    length = @slots[at..].find_where(later => later != slot)
    periods.push(held.period(at, length.map(count => at + count)))
  }

  periods
}

fn Slot.period(self, from: Int, to: Int?) -> Period {
  Period {
    claim_id: "{@claim_number}",
    holder_id: @holder.map(holder => copy holder.name),
    span: Span { ..years(from, to), is_approximate: @is_approximate },
  }
}

// Its dispute has the same id as its claim.
fn file_real(edit real: Provenance, period: Period) {
  if real.conflicts_with(period.span) {
    real.open_dispute(period.claim_id, :conflict(period))
  } else {
    real.accept_claim(period)
  }
}

data NoSuchClaim {}

fn contest_real(edit real: Provenance, target: Target, dispute_id: Str) {
  claim_id = real.find_claim(target) else fail NoSuchClaim {}
  real.open_dispute(dispute_id, :contest(claim_id))
}

fn take_real_step(edit real: Provenance, step: Step, number: Int, now: Int) {
  match step {
    :file(holder, from, to, is_approximate) => {
      span = Span { ..years(now - from, if to < from { now - to } else { none }), is_approximate }
      file_real(edit real, Period { claim_id: "{number}", holder_id: holder.name, span })
    }
    :cite(from, to, is_approximate) => {
      span = Span { ..years(now - from, now - to), is_approximate }
      file_real(edit real, Period { claim_id: "{number}", holder_id: none, span })
    }
    :contest(ago) => contest_real(edit real, :covering(year(now - ago)), "{number}")
    :contest_claim(ago) => contest_real(edit real, :with_id("{number - ago}"), "{number}")
    :rule(pick, is_upheld) => {
      id = real.open_disputes[Int(pick) % real.open_disputes.size].id
      real.rule(id, if is_upheld { :upheld } else { :dismissed })
    }
    :offer(seller, buyer) => real.make_offer(Offer { seller_id: seller.name, buyer_id: buyer.name })
    :cancel(person) => real.cancel_offer(person.name)
    :accept(buyer) => real.accept_offer(Period {
      claim_id: "{number}",
      holder_id: buyer.name,
      span: years(now, none),
    })
    :sell(buyer) => {
      real.make_offer(Offer { seller_id: real.holder_id() else "nobody", buyer_id: buyer.name })
      take_real_step(edit real, :accept(buyer), number, now)
    }
    :wait => {}
  }
}

// Takes the steps in both, and compares them after each.
fn compare(steps: [Step]) -> Provenance {
  first = Slot { claim_number: 0, holder: :ann }
  var real = Provenance(first.period(5, none))
  var model = Model { slots: List.filled(first_year + steps.size + 1, none) }
  model.fill(first, 5, model.slots.size)
  for index, step in steps {
    if step is :rule(_, _) and model.disputes.is_empty() { continue }
    if step is :cite(from, to, _) and to >= from { continue }
    var is_allowed = true
    take_real_step(edit real, step, index + 1, model.now) catch _ { is_allowed = false }
    expect is_allowed == model.take_step(step, index + 1)

    expect real.open_disputes.map(dispute => dispute.id) == model.disputes.map(((id, _)) => "{id}")
    expect real.timeline.periods == model.periods()
    expect real.offer == model.offer.map(((seller, buyer)) => Offer {
      seller_id: seller.name,
      buyer_id: buyer.name,
    })
  }

  real
}

test "a provenance agrees with a plain model" (steps: List<Step>) { _ = compare(steps) }

test "they agree on every ruling about a coin that was bought and sold on one day" {
  is_approximate = each(false, true)
  var challenges: List<Step> = [:contest_claim(2), :contest_claim(3), :contest_claim(4)]
  for from in 0..=4 {
    challenges.push(:contest(from))
    for to in 0..=from { challenges.push(:file(:ann, from, to, is_approximate)) }
  }

  for challenge in challenges {
    _ = compare([:sell(:bo), :sell(:cy), :wait, challenge, :rule(0, true), :file(:bo, 2, 0, false)])
  }
}

test "someone who held a coin for less than a day can be struck out by their claim's id" {
  real = compare([:sell(:bo), :sell(:cy), :contest_claim(2), :rule(0, true)])
  expect real.timeline.periods.map(period => period.holder_id) == ["ann", "cy"]
}
