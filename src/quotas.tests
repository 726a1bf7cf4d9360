import error
import server/private_rows { Private }
import ./changes
import ./citations { NewCitation }
import ./claims { NewClaim }
import ./coins
import ./disputes { NewContest }
import ./provenance { Offer }
import ./samples { farouk, given, period, year, years }
import ./state { Claim, Coin, Dispute, Statement }
import ./timeline { Period }
import ./transfers

fn fits(before: State, after: State, role: Int = 0) -> Bool {
  var tx = saved_state.fake_tx("bo", Moment.epoch(), role)
  enforce(before, after, edit tx)
  tx.broken_rule is none
}

// Bo's claims, spread evenly over some coins. The first `cited` of them are citations.
fn with_claims(count: Int, coins: Int, cited: Int) -> State {
  var state = State {}
  for i in 0..count {
    state.claims.put("{i}", Claim {
      coin_id: "{i % coins}",
      claimant_id: "bo",
      span: years(1990, 2000),
      kind: if i < cited { :citation(Private("bo", farouk)) } else { :purchase(none) },
    })
  }

  state
}

fn with_disputes(count: Int, coins: Int) -> State {
  var state = State {}
  for i in 0..count {
    state.disputes.put("{i}", Dispute {
      coin_id: "{i % coins}",
      claim_id: "claim",
      grounds: :conflict,
      opener_id: "bo",
      opened_at: Moment.epoch(),
    })
  }

  state
}

// Those whose names begin with "buyer" bought the coin, and the others claimed it.
fn with_provenance(provenance: Provenance) -> State {
  var state = State {}
  state.provenances.put("coin", provenance)
  for Period { claim_id, holder_id: held_by, span } in provenance.timeline.periods {
    holder_id = held_by else panic("nobody is cited here")
    evidence = Private<Statement>(holder_id, "an invoice")
    state.claims.put(claim_id, Claim {
      coin_id: "coin",
      claimant_id: holder_id,
      span,
      kind: if holder_id.starts_with("buyer") { :purchase(none) } else { :filed(evidence) },
    })
  }

  state
}

fn sell(edit provenance: Provenance, buyer_id: Str) {
  seller_id = provenance.holder_id() else panic("the coin has a holder")
  provenance.make_offer(Offer { seller_id, buyer_id })
  provenance.accept_offer(period(buyer_id, 2020, none))
}

test "a collector's claims are limited in all, and for one coin" {
  (limit, coins) = each((100, 1), (10_000, 1_000))
  cited = each(0, limit / 2)
  expect fits(State {}, with_claims(limit, coins, cited))
  expect not fits(State {}, with_claims(limit + 1, coins, cited))
}

test "a collector's disputes are limited in all, and for one coin" {
  (limit, coins) = each((10, 1), (10_000, 2_000))
  expect fits(State {}, with_disputes(limit, coins))
  expect not fits(State {}, with_disputes(limit + 1, coins))
}

test "a coin has at most 100 open disputes" {
  var provenance = Provenance(period("ann", 1990, none))
  before = with_provenance(provenance)
  for count in 1..=101 {
    provenance.open_dispute("{count}", :contest("ann's claim"))
    expect fits(before, with_provenance(provenance)) == (count <= 100)
  }
}

test "a coin that's full of claims can still be contested, ruled on and sold" {
  var full = Provenance(period("ann", 1990, none))
  first = with_provenance(full)
  for year in 1..1_000 { full.accept_claim(period("cy", year, year + 1)) }
  before = with_provenance(full)
  expect fits(first, before)

  var claimed = copy full, contested = copy full, sold = copy full
  claimed.accept_claim(period("bo", 1500, 1501))
  expect not fits(before, with_provenance(claimed))
  expect fits(before, with_provenance(claimed), access.registrar_role)

  contested.open_dispute("dispute", :contest("cy's claim"))
  expect fits(before, with_provenance(contested))

  sell(edit sold, "buyer")
  expect fits(before, with_provenance(sold))
}

test "a coin can be sold 1,000 times, and still has all its room for claims" {
  var sold = Provenance(period("ann", 1990, none))
  first = with_provenance(sold)
  for sale in 1..=1_000 { sell(edit sold, "buyer {sale}") }
  before = with_provenance(sold)
  expect fits(first, before)

  var claimed = copy sold
  for year in 1..1_000 { claimed.accept_claim(period("cy", year, year + 1)) }
  expect fits(before, with_provenance(claimed))
  claimed.accept_claim(period("cy", 1500, 1501))
  expect not fits(before, with_provenance(claimed))

  sell(edit sold, "buyer 1,001")
  expect not fits(before, with_provenance(sold))
}

// ## What a limit shows

type Year = Int where 1980 <= it <= 2010

// Bo sends the claims and contests. A resale is from one private collector to another.
type Step = claim_year(Year) | contest_year(Year) | dismiss_all | resell

// Makes a change under a limit of three periods, and returns what refused it. Rita is a registrar.
fn refusal_of(
  edit state: State,
  user_id: Str,
  now: Moment,
  change: fn(edit State, edit Tx) fails error.Error,
) -> Text? {
  role = if user_id == "rita" { access.registrar_role } else { 0 }
  var after = copy state, tx = saved_state.fake_tx(user_id, now, role)
  change(edit after, edit tx) catch e { return "{e}" }
  enforce(state, after, edit tx, max_periods: 3)
  if tx.broken_rule is some(rule) { return copy Str(rule.text()) }
  state = after
  none
}

fn take_step(edit state: State, step: Step, number: Int) -> Text? {
  now = Moment.epoch() + 24h * 366 * (35 + number)  // a year for each step, from 2005 on
  match step {
    :claim_year(from) => refusal_of(edit state, "bo", now, (after, tx) => {
      new = NewClaim { from: given(year(from)), to: given(year(from + 1)), evidence: "a diary" }
      _ = claims.save_claim(edit after, edit tx, "coin", new)
    })
    :contest_year(held_in) => refusal_of(edit state, "bo", now, (after, tx) => {
      new = NewContest { claim_id: none, day: year(held_in), reason: "it was lost" }
      _ = disputes.save_contest(edit after, edit tx, "coin", new)
    })
    :dismiss_all => {
      changes.to_coin(edit state, "coin", provenance => {
        for dispute in copy provenance.open_disputes { provenance.rule(dispute.id, :dismissed) }
      })

      none
    }
    :resell => refusal_of(edit state, "buyer {number}", now, (after, tx) => {
      changes.to_coin(edit after, "coin", provenance => {
        seller_id = provenance.holder_id() else panic("nobody is struck out here")
        provenance.make_offer(Offer { seller_id, buyer_id: tx.user_id })
      })

      _ = transfers.save_sale(edit after, edit tx, "coin")
    })
  }
}

test "no refusal shows whether one private collector has sold to another" (steps: List<Step>) {
  var kept = State {}
  _ = refusal_of(edit kept, "ann", Moment.epoch(), (after, tx) => {
    evidence = Private<Statement>("ann", "an invoice")
    first = claims.record(edit after, edit tx, "coin", years(2000, none), :filed(evidence))
    after.provenances.insert("coin", Provenance(first))
    after.coins.insert("coin", Coin { description: "penny" })
  })

  kept.public_names.put("bo", "bo")
  var resold = copy kept
  for number, step in steps {
    refusal = take_step(edit resold, step, number)
    if step is not :resell { expect take_step(edit kept, step, number) == refusal }
    expect coins.public_view(kept, "coin") == coins.public_view(resold, "coin")
  }
}

test "cited periods share a coin's room with claimed ones" {
  now = year(2020).start_of_day()
  var state = with_provenance(Provenance(period("ann", 2000, none)))
  state.coins.put("coin", Coin { description: "penny" })
  for from in 1950..1953 {
    new = NewCitation {
      owner: "Mehl",
      source: "a book",
      from: given(year(from)),
      to: given(year(from + 1)),
    }

    _ = refusal_of(edit state, "bo", now + 1s * from, (after, tx) => {
      _ = citations.save_citation(edit after, edit tx, "coin", new)
    })
  }

  var refusals = List<Text?>()
  for id in state.reviews.all().keys() {
    row = state.claims.get(id) else panic("each review has a claim")
    refusals.push(refusal_of(edit state, "rita", now, (after, tx) => {
      _ = claims.judge(edit after, edit tx, "coin", "bo", row.period(id))
      after.reviews.put(id, :approved("coin", farouk))
    }))
  }

  no_room: Text = "This coin's record has no room for that."
  expect refusals == [none, none, some(no_room)]
  expect take_step(edit state, :claim_year(1980), 0) == no_room
  expect take_step(edit state, :resell, 1) is none
}
