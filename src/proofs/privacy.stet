// What privacy.stet's proofs need to know about one coin in the two worlds.
part of privacy

proof fn history_is_alike(worlds: Worlds, coin_id: Text) {
  require worlds.are_alike()
  claim if worlds.a.provenances.row(coin_id) is some(x)
      and worlds.b.provenances.row(coin_id) is some(y)
      and history.public_history(x.timeline, worlds.a) returns in_a
      and history.public_history(y.timeline, worlds.b) returns in_b {
    in_a == in_b
  }

  x = worlds.a.provenances.row(coin_id) else return
  y = worlds.b.provenances.row(coin_id) else return
  history.private_periods_make_no_difference(x.timeline, y.timeline, worlds.a, worlds.b)
}

proof fn conflicts_are_alike(worlds: Worlds, coin_id: Text) {
  require worlds.are_alike()
  claim if worlds.a.provenances.row(coin_id) is some(x)
      and worlds.b.provenances.row(coin_id) is some(y) {
    every span: Span { x.conflicts_with(span) == y.conflicts_with(span) }
  }

  x = worlds.a.provenances.row(coin_id) else return
  y = worlds.b.provenances.row(coin_id) else return
  prove worlds.provenances_are_alike(x, y)
}

// A contest finds a claim in both worlds or in neither, and what it finds is alike.
proof fn targets_are_alike(worlds: Worlds, coin_id: Text, target: Target) {
  require worlds.are_alike()
  require if target is :with_id(id) { access.may_name_claim(worlds.a, worlds.viewer, id) }
  claim if worlds.a.provenances.row(coin_id) is some(x)
      and worlds.b.provenances.row(coin_id) is some(y) {
    x.timeline.periods.any(period => target.matches(period))
        == y.timeline.periods.any(period => target.matches(period))
      and every in_x in x.timeline.periods {
        every in_y in y.timeline.periods {
          if target.matches(in_x) and target.matches(in_y) {
            worlds.claim_ids_are_alike(in_x.claim_id, in_y.claim_id)
          }
        }
      }
  }

  x = worlds.a.provenances.row(coin_id) else return
  y = worlds.b.provenances.row(coin_id) else return
  prove worlds.provenances_are_alike(x, y)
}

// The viewer's own dismissals bar them in both worlds or in neither.
proof fn losses_are_alike(worlds: Worlds, coin_id: Text) {
  require worlds.are_alike()
  claim access.may_open_dispute(worlds.a, worlds.viewer, coin_id)
    == access.may_open_dispute(worlds.b, worlds.viewer, coin_id)

  sale_stands_alike(worlds, coin_id)
}

proof fn sale_stands_alike(worlds: Worlds, coin_id: Text) {
  require worlds.are_alike()
  claim if worlds.a.provenances.row(coin_id) is some(x)
      and worlds.b.provenances.row(coin_id) is some(y) {
    (x.holder_id() == worlds.viewer) == (y.holder_id() == worlds.viewer)
      and (x.offer is none) == (y.offer is none)
      and (x.offer?.seller_id == worlds.viewer) == (y.offer?.seller_id == worlds.viewer)
      and (x.offer?.buyer_id == worlds.viewer) == (y.offer?.buyer_id == worlds.viewer)
      and x.is_frozen() == y.is_frozen()
      and x.timeline.periods.last()?.span == y.timeline.periods.last()?.span
  }
}

proof fn own_claim_stands_alike(worlds: Worlds, coin_id: Text, id: Text) {
  require worlds.are_alike(), worlds.a.claims.row(id)?.claimant_id == worlds.viewer
  claim if worlds.a.provenances.row(coin_id) is some(x)
      and worlds.b.provenances.row(coin_id) is some(y) {
    x.timeline.spans_of(id) == y.timeline.spans_of(id) and x.is_disputed(id) == y.is_disputed(id)
  }

  x = worlds.a.provenances.row(coin_id) else return
  y = worlds.b.provenances.row(coin_id) else return
  prove worlds.provenances_are_alike(x, y)
  prove not worlds.is_hidden_claim(worlds.a, id) and not worlds.is_hidden_claim(worlds.b, id)
  prove agree_on_claim(x.timeline.periods, y.timeline.periods, id)
  prove x.timeline.spans_of(id) == y.timeline.spans_of(id)
}

spec fn agree_on_claim(xs: [Period], ys: [Period], claim_id: Text) -> Bool {
  xs.size == ys.size and every i in 0..xs.size {
    xs[i] == ys[i] or (xs[i].claim_id != claim_id and ys[i].claim_id != claim_id)
  }
}
