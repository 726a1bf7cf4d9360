// One coin's standing in the register, and the ways in which it can change. Nothing here reads the
// store or the clock.
import time { Date }
import server/store
import ./span { Span }
import ./timeline { Period, Timeline }

// What a registrar has to decide. The period in a conflict is held back until then, and a contested
// claim stands until then.
pub type Issue = conflict(Period) | contest(claim_id: Text)

pub data OpenDispute { id: Text, issue: Issue }

pub data Offer { seller_id: Text, buyer_id: Text }

// A span that a registrar struck out, and the contest that asked for it.
pub data Strike { span: Span, dispute_id: Text? }

// At first only the span was saved.
pub Strike is store.Row {
  version = 2
  fn upgrade(take old: Span) -> Strike { Strike { span: old, dispute_id: none } }
}

pub type Provenance {
  pub readonly timeline: Timeline,
  pub readonly open_disputes: List<OpenDispute> = [],
  pub readonly struck: List<Strike> = [],  // in the order of their rulings, and then by date
  pub readonly offer: Offer? = none,
}
  // An offer ends as soon as its seller no longer holds the coin.
  claim if @offer is some(offer) { @timeline.holder_id() == offer.seller_id }

pub Provenance is store.Row
pub Provenance is Equal

pub type Refusal =
  | not_holder
  | offer_to_self
  | already_offered
  | no_offer
  | frozen
  | clock_is_behind

// Starts with the period of the collector who registers the coin.
pub fn Provenance.new(first: Period) -> Provenance {
  require first.span.to is none
  claim result.timeline.periods == [first]
  claim result.open_disputes.is_empty() and result.offer is none

  Provenance { timeline: Timeline.of(first) }
}

pub fn Provenance.holder_id(self) -> Text? { @timeline.holder_id() }

pub fn Provenance.is_frozen(self) -> Bool { not @open_disputes.is_empty() }

pub fn Provenance.has_open(self, dispute_id: Str) -> Bool {
  @open_disputes.any(dispute => dispute.id == dispute_id)
}

// ## Claims

// The accepted periods that pass a test, and then the ones that are held back.
inline fn Provenance.accepted_or_held_back(self, test: fn(Period) -> Bool) -> List<Period> {
  @timeline.periods.filter(test)
    + @open_disputes.filter_map(dispute => dispute.held_back()).filter(test)
}

// The spans that this claim has, or is waiting for.
pub fn Provenance.spans_at_stake(self, claim_id: Str) -> List<Span> {
  @accepted_or_held_back(period => period.claim_id == claim_id).map(period => period.span)
}

// The periods of other claims that have, or are waiting for, days in these spans.
pub fn Provenance.rivals(self, claim_id: Str, spans: [Span]) -> List<Period> {
  spec are_its_own = spans == @spans_at_stake(claim_id)

  // Two claims that both stand, such as a seller's and a buyer's, are never rivals.
  claim if are_its_own {
    every rival in result { @holds_back(claim_id) or @holds_back(rival.claim_id) }
  }

  // Whoever would lose days to this claim is listed, and so is whoever would take its days.
  claim every dispute in @open_disputes {
    every accepted in @timeline.periods {
      if are_its_own
          and dispute.issue is :conflict(waiting)
          and waiting.claim_id != accepted.claim_id
          and waiting.span.overlaps(accepted.span) {
        (waiting.claim_id != claim_id or result.has(accepted))
          and (accepted.claim_id != claim_id or result.has(waiting))
      }
    }
  }

  prove every a in @timeline.periods {
    every b in @timeline.periods { a == b or not a.span.overlaps(b.span) }
  }

  @accepted_or_held_back(
    period => period.claim_id != claim_id and spans.any(span => span.overlaps(period.span))
  )
}

pub fn Provenance.strikes_on(self, spans: [Span]) -> List<Strike> {
  @struck.filter(strike => spans.any(span => strike.span.overlaps(span)))
}

spec fn Provenance.holds_back(self, claim_id: Text) -> Bool {
  any dispute in @open_disputes {
    dispute.issue is :conflict(period) and period.claim_id == claim_id
  }
}

pub fn Issue.claim_id(self) -> Text {
  match self {
    :conflict(period) => period.claim_id
    :contest(claim_id) => claim_id
  }
}

fn OpenDispute.held_back(self) -> Period? {
  match @issue {
    :conflict(period) => period
    :contest(_) => none
  }
}

// A claim to hold the coin now always conflicts, so that the coin never changes hands on a
// collector's word alone. So does a claim to days that were struck out, or the loser of a dispute
// could undo the ruling by filing again.
pub fn Provenance.conflicts_with(self, span: Span) -> Bool {
  claim result
    == (span.to is none
      or @struck.any(strike => strike.span.overlaps(span))
      or @timeline.periods.any(period => period.span.overlaps(span))
      or @open_disputes.any(
        dispute => dispute.issue is :conflict(period) and period.span.overlaps(span)
      ))

  span.to is none
    or @struck.any(strike => strike.span.overlaps(span))
    or @timeline.periods.any(period => period.span.overlaps(span))
    or @open_disputes.any(dispute => dispute.held_back() is some(held) and held.span.overlaps(span))
}

// Whether a ruling that's still to come could change what stands of this claim.
pub fn Provenance.is_disputed(self, claim_id: Str) -> Bool {
  accepted = @timeline.spans_of(claim_id)
  @open_disputes.any(dispute => match dispute.issue {
    :conflict(period) =>
      period.claim_id == claim_id or accepted.any(span => span.overlaps(period.span))
    :contest(contested_id) => contested_id == claim_id
  })
}

// A period that conflicts has to be held back by `open_dispute` instead.
// allow(slow-guard): `award` goes through the same periods anyway.
pub fn Provenance.accept_claim(edit self, period: Period) {
  require period.span.has_days(), not @conflicts_with(period.span)
  claim @timeline.periods.has(period) and @open_disputes == old @open_disputes

  // A claim alone takes nothing from anybody, and gives nothing but what was claimed.
  claim every accepted in old @timeline.periods { @timeline.periods.has(accepted) }
  claim every accepted in @timeline.periods {
    accepted == period or (old @timeline.periods).has(accepted)
  }

  claim @holder_id() == (old self).holder_id() and @offer == old @offer and @struck == old @struck

  @timeline.award(period)
}

// ## Disputes

pub fn Provenance.open_dispute(edit self, dispute_id: Str, issue: Issue) {
  require if issue is :conflict(period) { period.span.has_days() } else { true }
  claim @has_open(dispute_id)
    and @open_disputes == old @open_disputes + [OpenDispute { id: dispute_id, issue }]
  claim @timeline == old @timeline and @offer == old @offer and @struck == old @struck

  @open_disputes.push(OpenDispute { id: dispute_id, issue })
}

// A private claim isn't in the public history, so it's contested by one of its days.
pub type Target = with_id(Text) | covering(Date)

// Returns the id of the accepted claim that a contest is about.
pub fn Provenance.find_claim(self, target: Target) -> Text? {
  claim (result is not none) == @timeline.periods.any(period => target.matches(period))
  claim if result is some(claim_id) {
    any period in @timeline.periods { target.matches(period) and period.claim_id == claim_id }
  }

  @timeline.periods.first_where(period => target.matches(period))?.claim_id
}

pub fn Target.matches(self, period: Period) -> Bool {
  match self {
    :with_id(claim_id) => period.claim_id == claim_id
    :covering(day) => period.span.covers(day)
  }
}

// A dispute is upheld if whoever opened it wins.
pub type Decision = upheld | dismissed

// Whether the periods are those of `earlier`, changed by just what this dispute asked for.
pub spec fn Provenance.is_after_upholding(self, earlier: Provenance, dispute: OpenDispute) -> Bool {
  match dispute.issue {
    :conflict(period) =>
      @timeline.is_after_award(earlier.timeline, period) and @struck == earlier.struck
    :contest(claim_id) => @timeline.periods
        == earlier.timeline.periods.filter(period => period.claim_id != claim_id)
      and @struck
        == earlier.struck
          + earlier.timeline.spans_of(claim_id).map(span => Strike { span, dispute_id: dispute.id })
  }
}

// Ends an open dispute. Any others stay open.
pub fn Provenance.rule(edit self, dispute_id: Str, decision: Decision) {
  claim @open_disputes == (old @open_disputes).filter(dispute => dispute.id != dispute_id)
  claim @offer == if @holder_id() == (old self).holder_id() { old @offer } else { none }
  claim match decision {
    :dismissed => @timeline == old @timeline and @struck == old @struck
    :upheld => any dispute in old @open_disputes {
      dispute.id == dispute_id and @is_after_upholding(old self, dispute)
    }
  }

  // Nobody is given time that they didn't claim.
  claim every period in @timeline.periods {
    (any was in old @timeline.periods { period.is_part_of(was) })
      or any dispute in old @open_disputes { dispute.issue == :conflict(period) }
  }

  // The coin moves only by a ruling about a period that runs up to the present.
  claim @holder_id() == (old self).holder_id() or any dispute in old @open_disputes {
    dispute.id == dispute_id and match dispute.issue {
      :conflict(period) => period.span.to is none
      :contest(claim_id) => any period in old @timeline.periods {
        period.claim_id == claim_id and period.span.to is none
      }
    }
  }

  ended = @open_disputes.first_where(dispute => dispute.id == dispute_id)
    else panic("only an open dispute is ruled on")
  @open_disputes.retain(dispute => dispute.id != dispute_id)
  if decision is :dismissed { return }

  match ended.issue {
    :conflict(period) => @timeline.award(period)
    :contest(claim_id) => {
      @struck.append(@timeline.spans_of(claim_id)
        .map(span => Strike { span, dispute_id: ended.id }))
      @timeline.strike(claim_id)
    }
  }

  if @offer?.seller_id != @timeline.holder_id() { @offer = none }
}

// ## Transfers

spec fn Provenance.differs_only_in_offer(self, other: Provenance) -> Bool {
  @timeline == other.timeline and @open_disputes == other.open_disputes and @struck == other.struck
}

pub fn Provenance.make_offer(edit self, offer: Offer) {
  claim succeeds
    == ((old self).holder_id() == offer.seller_id
      and offer.buyer_id != offer.seller_id
      and (old @open_disputes).is_empty()
      and old @offer is none)
  claim @offer == if succeeds { some(offer) } else { old @offer }
  claim @differs_only_in_offer(old self)

  // This comes first, so that nobody else can find out whether there's an offer.
  if @holder_id() != offer.seller_id { fail Refusal.not_holder }
  if offer.buyer_id == offer.seller_id { fail Refusal.offer_to_self }
  if @is_frozen() { fail Refusal.frozen }
  if @offer is not none { fail Refusal.already_offered }
  @offer = offer
}

// The seller withdraws the offer, or the buyer declines it. Both may while the coin is frozen.
pub fn Provenance.cancel_offer(edit self, collector_id: Str) {
  claim succeeds
    == (old @offer is some(offer)
      and (collector_id == offer.seller_id or collector_id == offer.buyer_id))
  claim succeeds or fails Refusal.no_offer
  claim @offer == if succeeds { none } else { old @offer }
  claim @differs_only_in_offer(old self)

  if @offer?.seller_id != collector_id and @offer?.buyer_id != collector_id {
    fail Refusal.no_offer
  }

  @offer = none
}

// Hands the coin to the holder of `bought`, which begins today.
pub fn Provenance.accept_offer(edit self, bought: Period) {
  require bought.span.to is none
  claim succeeds
    == ((old @offer)?.buyer_id == bought.holder_id
      and (old @open_disputes).is_empty()
      and (old @timeline).periods.last() is some(sellers)
      and sellers.span.from <= bought.span.from)
  claim if succeeds {
    @holder_id() == bought.holder_id
      and @offer is none
      and @timeline.is_after_handover(old @timeline, bought)
  } else {
    self == old self
  }

  claim every period in @timeline.periods {
    period == bought or any was in old @timeline.periods { period.is_part_of(was) }
  }

  if @offer?.buyer_id != bought.holder_id { fail Refusal.no_offer }
  if @is_frozen() { fail Refusal.frozen }
  if not @timeline.hand_over(bought) { fail Refusal.clock_is_behind }
  @offer = none
}
