// A rule that allows too much would be proved too, so these try it on changes that no route makes.
import server/private_rows { Private }
import ./samples { period, year, years }
import ./state { Statement }

test "only its seller, its buyer or a ruling against the seller ends an offer" {
  offer = Offer { seller_id: "ann", buyer_id: "bo" }
  for party in ["ann", "bo"] {
    expect may_end(offer, party, is_registrar: false, holder_after: "ann")
  }

  expect not may_end(offer, "cy", is_registrar: false, holder_after: "ann")
  expect not may_end(offer, "cy", is_registrar: false, holder_after: "cy")
  expect not may_end(offer, "rita", is_registrar: true, holder_after: "ann")
  expect may_end(offer, "rita", is_registrar: true, holder_after: none)
}

test "a dispute's record names its coin, its claim and who opened it" {
  record = Dispute {
    coin_id: "coin",
    claim_id: "bo's claim",
    grounds: :conflict,
    opener_id: "bo",
    opened_at: Moment.epoch(),
  }

  dispute = OpenDispute { id: "dispute", issue: :conflict(period("bo", 1980, none)) }
  expect is_record_of(record, dispute, "coin", "bo")
  expect not is_record_of(record, dispute, "another coin", "bo")
  expect not is_record_of(record, dispute, "coin", "cy")
  expect not is_record_of(Dispute { ..record, claim_id: "ann's claim" }, dispute, "coin", "bo")
}

// Cy held the coin in the 1950s, and Ann has since 1990. Bo makes the change, in 2020.
fn bo_may_leave(later: [Period]) -> Bool { spares_others([cy, ann], later, "bo", year(2020)) }

const cy = period("cy", 1950, 1960)
const ann = period("ann", 1990, none)

test "a collector may add a period of their own, or buy the coin today" {
  expect bo_may_leave([cy, period("bo", 1960, 1970), ann])
  expect bo_may_leave([cy, period("ann", 1990, 2020), period("bo", 2020, none)])
}

test "a collector can't backdate a sale" {
  expect not bo_may_leave([cy, period("ann", 1990, 2019), period("bo", 2019, none)])
}

test "a collector can't remove, edit or add to someone else's past" {
  expect not bo_may_leave([ann])
  expect not bo_may_leave([cy, period("cy", 1960, 1970), ann])
  edited = each(
    period("bo", 1950, 1960),
    period("cy", 1951, 1960),
    period("cy", 1950, 2020),
    Period { ..cy, claim_id: "another" },
    Period { ..cy, span: Span { ..cy.span, is_approximate: true } },
  )
  expect not bo_may_leave([edited, ann])
}

test "only an accepted offer makes a purchase, which has that offer's buyer and seller" {
  offer = Offer { seller_id: "ann", buyer_id: "bo" }
  bought = Claim {
    coin_id: "coin",
    claimant_id: "bo",
    span: years(2020, none),
    kind: :purchase("ann"),
  }

  unnamed = Claim { ..bought, kind: :purchase(none) }
  filed = Claim { ..bought, kind: :filed(Private<Statement>("bo", "Bought from ann")) }
  expect is_made_by(bought, offer) and is_made_by(filed, none)
  expect not is_made_by(bought, none) and not is_made_by(unnamed, none)
  expect not is_made_by(filed, offer) and not is_made_by(unnamed, offer)
  expect not is_made_by(bought, Offer { ..offer, seller_id: "cy" })
  expect not is_made_by(bought, Offer { ..offer, buyer_id: "cy" })
}
