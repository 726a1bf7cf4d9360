import ./provenance { Offer, Provenance }
import ./samples { period, years }
import ./state { Claim, Dispute }

fn fits(before: State, after: State, role: Int = 0) -> Bool {
  var tx = saved_state.fake_tx("bo", Moment.epoch(), role)
  enforce(before, after, edit tx)
  tx.broken_rule is none
}

// Bo's claims, spread evenly over some coins.
fn with_claims(count: Int, coins: Int) -> State {
  var state = State {}
  for i in 0..count {
    state.claims.put("{i}", Claim {
      coin_id: "{i % coins}",
      holder_id: "bo",
      span: years(1990, none),
      evidence: none,
    })
  }

  state
}

fn with_disputes(count: Int, coins: Int) -> State {
  var state = State {}
  for i in 0..count {
    state.disputes.put("{i}", Dispute {
      coin_id: "{i % coins}",
      claim_id: "claim",
      grounds: :conflict,
      opener_id: "bo",
      opened_at: Moment.epoch(),
    })
  }

  state
}

fn with_provenance(provenance: Provenance) -> State {
  var state = State {}
  state.provenances.put("coin", provenance)
  state
}

test "a collector's claims are limited in all, and for one coin" {
  (limit, coins) = each((100, 1), (10_000, 1_000))
  expect fits(State {}, with_claims(limit, coins))
  expect not fits(State {}, with_claims(limit + 1, coins))
}

test "a collector's disputes are limited in all, and for one coin" {
  (limit, coins) = each((10, 1), (10_000, 2_000))
  expect fits(State {}, with_disputes(limit, coins))
  expect not fits(State {}, with_disputes(limit + 1, coins))
}

test "a coin has at most 100 open disputes" {
  var provenance = Provenance(period("ann", 1990, none))
  before = with_provenance(provenance)
  for count in 1..=101 {
    _ = provenance.contest(:with_id("ann's claim"), "{count}")
    expect fits(before, with_provenance(provenance)) == (count <= 100)
  }
}

test "a coin that's full of claims can still be contested, ruled on and sold" {
  var full = Provenance(period("ann", 1990, none))
  first = with_provenance(full)
  for year in 1..1_000 { _ = full.file_claim(period("cy", year, year + 1), "") }
  before = with_provenance(full)
  expect fits(first, before)

  var claimed = copy full, contested = copy full, sold = copy full
  _ = claimed.file_claim(period("bo", 1500, 1501), "")
  expect not fits(before, with_provenance(claimed))
  expect fits(before, with_provenance(claimed), access.registrar_role)

  _ = contested.contest(:with_id("cy's claim"), "dispute")
  expect fits(before, with_provenance(contested))

  sold.make_offer(Offer { seller_id: "ann", buyer_id: "bo" })
  sold.accept_offer(period("bo", 2020, none))
  expect fits(before, with_provenance(sold))
}

test "transfers can bring a coin to 2,000 periods" {
  var sold = Provenance(period("0", 1990, none))
  first = with_provenance(sold)
  for sale in 1..=2_000 {
    sold.make_offer(Offer { seller_id: "{sale - 1}", buyer_id: "{sale}" })
    sold.accept_offer(period("{sale}", 2020, none))
    if sale == 1_999 { expect fits(first, with_provenance(sold)) }
  }

  expect not fits(first, with_provenance(sold))
}
