// Rules that `State.rules` has proved for every route, and never runs. Each would take another pass
// over a coin's provenance at every write, and some compare each period with every other.
import time { Date }
import ./provenance { Offer, OpenDispute }
import ./span { Span }
import ./state { Claim, Dispute, State }
import ./timeline { Period }

// ## Offers and disputes

// Only its seller, its buyer or a ruling against the seller ends an offer.
pub fn may_end(offer: Offer, user_id: Str, is_registrar: Bool, holder_after: Text?) -> Bool {
  user_id == offer.seller_id
    or user_id == offer.buyer_id
    or (is_registrar and holder_after != offer.seller_id)
}

pub spec fn offers_stand(before: State, after: State, user_id: Str, is_registrar: Bool) -> Bool {
  every coin_id: Text {
    if before.provenances.row(coin_id)?.offer is some(offer)
        and after.provenances.row(coin_id) is some(later) {
      later.offer == offer or may_end(offer, user_id, is_registrar, later.holder_id())
    }
  }
}

// Without its record, a new dispute would freeze a coin where no registrar could find it.
pub spec fn disputes_are_recorded(before: State, after: State, user_id: Str) -> Bool {
  every coin_id: Text {
    if after.provenances.row(coin_id) is some(later) {
      every dispute in later.open_disputes {
        (before.provenances.row(coin_id) is some(earlier) and earlier.open_disputes.has(dispute))
          or (after.disputes.row(dispute.id) is some(record)
            and opener_of(before, after, record.claim_id, user_id) is some(opener_id)
            and is_record_of(record, dispute, coin_id, opener_id))
      }
    }
  }
}

// An approval opens its dispute in the name of the citation's sender.
spec fn opener_of(before: State, after: State, claim_id: Str, user_id: Text) -> Text? {
  if is_newly_approved(before, after, claim_id) {
    after.claims.row(claim_id)?.claimant_id
  } else {
    user_id
  }
}

pub fn is_record_of(record: Dispute, dispute: OpenDispute, coin_id: Str, opener_id: Str) -> Bool {
  record.coin_id == coin_id
    and record.claim_id == dispute.issue.claim_id()
    and record.opener_id == opener_id
    and record.ruling is none
}

// ## Periods

// A collector takes no period away, and adds only their own. The one exception is that the present
// holder's period may end today, and `State.rules` says who may end it.
pub fn spares_others(earlier: [Period], later: [Period], collector_id: Str, today: Date) -> Bool {
  earlier.all(was => later.any(period => is_kept(was, period, today)))
    and later.all(
      period => period.holder_id == collector_id or earlier.any(was => is_kept(was, period, today))
    )
}

fn is_kept(was: Period, period: Period, today: Date) -> Bool {
  period == was
    or (period.span.to == today
      and was == Period { ..period, span: Span { ..period.span, to: none } })
}

pub spec fn collector_spares_others(
  before: State,
  after: State,
  collector_id: Str,
  today: Date,
) -> Bool {
  every coin_id: Text {
    if after.provenances.row(coin_id) is some(later) {
      if before.provenances.row(coin_id) is some(earlier) {
        spares_others(earlier.timeline.periods, later.timeline.periods, collector_id, today)
          and later.struck == earlier.struck
      } else {
        spares_others([], later.timeline.periods, collector_id, today)
      }
    }
  }
}

// An upheld dispute changes the periods by just what it asked for, and a dismissed one not at all.
pub spec fn rulings_take_effect(before: State, after: State) -> Bool {
  every coin_id: Text {
    if before.provenances.row(coin_id) is some(earlier)
        and after.provenances.row(coin_id) is some(later) {
      every ended in earlier.open_disputes {
        later.has_open(ended.id) or match after.disputes.row(ended.id)?.ruling?.decision {
          some(:upheld) => any dispute in earlier.open_disputes {
            dispute.id == ended.id and later.is_after_upholding(earlier, dispute)
          }
          some(:dismissed) => later.timeline == earlier.timeline and later.struck == earlier.struck
          none => false
        }
      }
    }
  }
}

// Each period that's accepted or held back is part of a claim that its holder made to that coin, or
// of an approved citation of it. A dispute relies on this, since it looks in the claim to see
// whether the holder is private.
pub spec fn all_were_claimed(state: State) -> Bool {
  every coin_id: Text {
    if state.provenances.row(coin_id) is some(provenance) {
      (every period in provenance.timeline.periods { was_claimed(state, coin_id, period) })
        and every dispute in provenance.open_disputes {
          if dispute.issue is :conflict(period) { was_claimed(state, coin_id, period) }
        }
    }
  }
}

spec fn was_claimed(state: State, coin_id: Text, period: Period) -> Bool {
  state.claims.row(period.claim_id) is some(row)
    and row.coin_id == coin_id
    and period.is_part_of(row.period(period.claim_id))
    and (not row.is_citation()
      or (state.reviews.row(period.claim_id) is some(:approved(cited_id, _))
        and cited_id == coin_id))
}

pub proof fn all_were_claimed_at_first() { claim all_were_claimed(State {}) }

// No new claim, citation or purchase has a date after the day that it's saved.
pub spec fn new_claims_are_past(before: State, after: State, today: Date) -> Bool {
  every claim_id: Text {
    if before.claims.row(claim_id) is none and after.claims.row(claim_id) is some(row) {
      row.span.from <= today and (row.span.to is none or row.span.ends_by(today))
    }
  }
}

// ## Purchases

// A new claim is a purchase exactly if it's made by accepting an offer, and has that offer's
// seller. `State.rules` sees to it that no claim is edited later.
pub spec fn claims_say_how_they_were_made(before: State, after: State) -> Bool {
  every claim_id: Text {
    if before.claims.row(claim_id) is none and after.claims.row(claim_id) is some(row) {
      is_made_by(row, accepted_offer(before, after, row.coin_id, claim_id))
    }
  }
}

pub fn is_made_by(row: Claim, accepted: Offer?) -> Bool {
  offer = accepted else return not row.is_purchase()
  row.claimant_id == offer.buyer_id and row.kind == :purchase(offer.seller_id)
}

// The coin's offer, if this change ended it by handing the coin to its buyer under that claim.
spec fn accepted_offer(before: State, after: State, coin_id: Text, claim_id: Text) -> Offer? {
  earlier = try before.provenances.row(coin_id)
  later = try after.provenances.row(coin_id)
  is_accepted = later.offer is none
    and later.holder_id() == earlier.offer?.buyer_id
    and later.timeline.periods.last()?.claim_id == claim_id
  if is_accepted { earlier.offer } else { none }
}

// A collector's request moves a coin only under a new purchase from whoever held it.
pub spec fn sales_are_recorded(before: State, after: State) -> Bool {
  every coin_id: Text {
    if before.provenances.row(coin_id) is some(earlier)
        and after.provenances.row(coin_id) is some(later)
        and later.holder_id() != earlier.holder_id() {
      later.timeline.periods.last() is some(bought)
        and before.claims.row(bought.claim_id) is none
        and after.claims.row(bought.claim_id) is some(row)
        and row.is_purchase()
        and row.seller_id() == earlier.holder_id()
    }
  }
}

// ## Citations

pub inline fn is_newly_approved(before: State, after: State, claim_id: Str) -> Bool {
  before.reviews.get(claim_id) is some(:waiting)
    and after.reviews.get(claim_id) is some(:approved(_, _))
}

// Unless they end a dispute, a registrar takes no period away, and adds only what they approve.
pub spec fn approvals_only_add(before: State, after: State) -> Bool {
  every coin_id: Text {
    if before.provenances.row(coin_id) is some(earlier)
        and after.provenances.row(coin_id) is some(later)
        and earlier.open_disputes.all(dispute => later.has_open(dispute.id)) {
      later.struck == earlier.struck
        and (every was in earlier.timeline.periods { later.timeline.periods.has(was) })
        and every period in later.timeline.periods {
          earlier.timeline.periods.has(period) or is_newly_approved(before, after, period.claim_id)
        }
    }
  }
}

// No coin changes hands as a citation is sent or reviewed, or by a ruling about one.
pub spec fn citations_move_no_coin(before: State, after: State, is_registrar: Bool) -> Bool {
  every coin_id: Text {
    if before.provenances.row(coin_id) is some(earlier)
        and after.provenances.row(coin_id) is some(later)
        and later.holder_id() != earlier.holder_id() {
      identical(after.reviews, before.reviews)
        and (not is_registrar or any ended in earlier.open_disputes {
          not later.has_open(ended.id)
            and before.claims.row(ended.issue.claim_id())?.is_citation() != true
        })
    }
  }
}
