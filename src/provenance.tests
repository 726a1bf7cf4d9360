import ./samples { period }

const to_bo = Offer { seller_id: "ann", buyer_id: "bo" }

// Ann has offered her coin to Bo.
fn on_offer() -> Provenance {
  var provenance = Provenance(period("ann", 1990, none))
  provenance.make_offer(to_bo)
  provenance
}

test "an offer waits until every dispute has ended" {
  var provenance = on_offer()
  bought = period("bo", 2020, none)
  provenance.open_dispute("conflict", :conflict(period("cy", 1995, 2000)))
  provenance.open_dispute("contest", :contest("ann's claim"))

  provenance.rule("conflict", :upheld)
  expect provenance.accept_offer(bought) fails :frozen

  provenance.rule("contest", :dismissed)
  provenance.accept_offer(bought)
  expect provenance.holder_id() == "bo"
}

test "an offer ends for good when a ruling takes the coin from its seller" {
  var provenance = on_offer()
  provenance.open_dispute("cy's", :conflict(period("cy", 2000, none)))
  provenance.open_dispute("ann's", :conflict(period("ann", 2010, none)))
  provenance.rule("cy's", :upheld)
  provenance.rule("ann's", :upheld)
  expect provenance.holder_id() == "ann"
  expect provenance.accept_offer(period("bo", 2020, none)) fails :no_offer
}

test "a coin whose holder was struck out can't be sold, or taken without a ruling" {
  var provenance = on_offer()
  provenance.open_dispute("contest", :contest("ann's claim"))
  provenance.rule("contest", :upheld)
  expect provenance.accept_offer(period("bo", 2020, none)) fails :no_offer
  expect provenance.make_offer(to_bo) fails :not_holder
  expect provenance.conflicts_with(period("bo", 2020, none).span)
}
