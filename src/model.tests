// Compares a Provenance with a plain model, which keeps a slot for each year.
import ./provenance { Offer, Provenance }
import ./samples { year, years }
import ./timeline { Period }

type Person = ann | bo | cy
type PastYear = Int where 0 <= it <= 5

// A claim that doesn't end after it begins is taken to run up to the present.
type Step =
  | file(Person, PastYear, PastYear)
  | contest(PastYear)
  | rule(u8, is_upheld: Bool)
  | offer(seller: Person, buyer: Person)
  | cancel(Person)
  | accept(Person)

// Each step is taken in a later year than the last, which also numbers its claim or dispute.
const first_step = 6

data Slot { claim_number: Int, holder: Person }
type Question = award(Slot, from: Int, to: Int) | strike(claim_number: Int)

// The last slot stands for the present.
data Model {
  slots: List<Slot?>,
  struck_years: Set<Int> = Set(),
  disputes: List<(Int, Question)> = [],
  offer: (Person, Person)? = none,
}

fn Model.holder(self) -> Person? { @slots[@slots.size - 1]?.holder }

fn Model.is_free(self, at: Int) -> Bool {
  @slots[at] is none
    and not @struck_years.has(at)
    and not @disputes.any(((_, question)) => question is :award(_, from, to) and from <= at < to)
}

fn Model.fill(edit self, slot: Slot, from: Int, to: Int) {
  for at in from..to { @slots[at] = slot }
}

// Returns whether the step is allowed.
fn Model.take_step(edit self, step: Step, now: Int) -> Bool {
  match step {
    :file(holder, from, end) => {
      (slot, to) =
        (Slot { claim_number: now, holder }, if end > from { Int(end) } else { @slots.size })
      var is_free = true
      for at in from..to { is_free = is_free and @is_free(at) }
      if is_free { @fill(slot, from, to) } else { @disputes.push((now, :award(slot, from, to))) }
    }
    :contest(at) => @disputes.push((now, :strike(@slots[at]?.claim_number else return false)))
    :rule(pick, is_upheld) => {
      (_, question) = @disputes.remove(Int(pick) % @disputes.size)
      if is_upheld { @uphold(question) }
    }
    :offer(seller, buyer) => {
      if @holder() != seller or buyer == seller or @offer is not none or @disputes.size > 0 {
        return false
      }

      @offer = (seller, buyer)
    }
    :cancel(person) => {
      (seller, buyer) = @offer else return false
      if person != seller and person != buyer { return false }
      @offer = none
    }
    :accept(person) => {
      (_, buyer) = @offer else return false
      if person != buyer or @disputes.size > 0 { return false }
      @fill(Slot { claim_number: now, holder: buyer }, now, @slots.size)
      @offer = none
    }
  }

  true
}

fn Model.uphold(edit self, question: Question) {
  holder_before = @holder()
  match question {
    :award(slot, from, to) => @fill(slot, from, to)
    :strike(claim_number) => for at in 0..@slots.size {
      if @slots[at]?.claim_number != claim_number { continue }
      @slots[at] = none
      @struck_years.add(at)
    }
  }

  if @holder() != holder_before { @offer = none }
}

fn take_real_step(edit real: Provenance, step: Step, now: Int) {
  match step {
    :file(holder, from, to) => {
      span = years(from, if to > from { to } else { none })
      _ = real.file_claim(Period { claim_id: "{now}", holder_id: holder.name, span }, "{now}")
    }
    :contest(at) => _ = real.contest(:covering(year(at)), "{now}")
    :rule(pick, is_upheld) => {
      id = real.open_disputes[Int(pick) % real.open_disputes.size].id
      real.rule(id, if is_upheld { :upheld } else { :dismissed })
    }
    :offer(seller, buyer) => real.make_offer(Offer { seller_id: seller.name, buyer_id: buyer.name })
    :cancel(person) => real.cancel_offer(person.name)
    :accept(buyer) =>
      real.accept_offer(Period { claim_id: "{now}", holder_id: buyer.name, span: years(now, none) })
  }
}

test "a provenance agrees with a plain model" (steps: List<Step>) {
  var real = Provenance(Period { claim_id: "0", holder_id: "ann", span: years(4, none) })
  var model = Model { slots: List.filled(first_step + steps.size + 1, none) }
  model.fill(Slot { claim_number: 0, holder: :ann }, 4, model.slots.size)
  for index, step in steps {
    if step is :rule(_, _) and model.disputes.is_empty() { continue }
    var is_allowed = true
    take_real_step(edit real, step, first_step + index) catch _ { is_allowed = false }
    expect is_allowed == model.take_step(step, first_step + index)

    expect real.open_disputes.map(dispute => dispute.id) == model.disputes.map(((id, _)) => "{id}")
    for at, slot in model.slots {
      standing = real.timeline.periods.filter(period => period.span.covers(year(at)))
      expect standing.map(period => "{period.claim_id} {period.holder_id}").join(", ")
        == (slot.map(held => "{held.claim_number} {held.holder.name}") else "")
    }
  }
}
