import ./samples { period }

const to_bo = Offer { seller_id: "ann", buyer_id: "bo" }

// Ann has offered her coin to Bo.
fn on_offer() -> Provenance {
  var provenance = Provenance(period("ann", 1990, none))
  provenance.make_offer(to_bo)
  provenance
}

test "an offer waits until every dispute has ended" {
  var provenance = on_offer()
  bought = period("bo", 2020, none)
  _ = provenance.file_claim(period("cy", 1995, 2000), "conflict")
  _ = provenance.contest(:with_id("ann's claim"), "contest")

  provenance.rule("conflict", :upheld)
  expect provenance.accept_offer(bought) fails :frozen

  provenance.rule("contest", :dismissed)
  provenance.accept_offer(bought)
  expect provenance.holder_id() == "bo"
}

test "an offer ends for good when a ruling takes the coin from its seller" {
  var provenance = on_offer()
  _ = provenance.file_claim(period("cy", 2000, none), "cy's")
  _ = provenance.file_claim(period("ann", 2010, none), "ann's")
  provenance.rule("cy's", :upheld)
  provenance.rule("ann's", :upheld)
  expect provenance.holder_id() == "ann"
  expect provenance.accept_offer(period("bo", 2020, none)) fails :no_offer
}

test "a coin whose holder was struck out can't be sold, or taken without a ruling" {
  var provenance = on_offer()
  _ = provenance.contest(:with_id("ann's claim"), "contest")
  provenance.rule("contest", :upheld)
  expect provenance.accept_offer(period("bo", 2020, none)) fails :no_offer
  expect provenance.make_offer(to_bo) fails :not_holder
  expect provenance.file_claim(period("bo", 2020, none), "conflict") is :disputed
}
