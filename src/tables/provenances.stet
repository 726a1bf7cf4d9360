// The table of provenances, by their coins' ids. Its row is in provenance.stet.
part of state

pub data ProvenanceIndexes { holder: store.Index<Text>, offer_party: store.Index<Text> }

pub ProvenanceIndexes is store.Indexes<Text, Provenance> {
  fn add_keys(edit self, _coin_id: Text, provenance: Provenance) {
    for period in provenance.timeline.periods {
      if period.holder_id is some(holder_id) { @holder.add(holder_id) }
    }

    if provenance.offer is some(offer) {
      @offer_party.add(offer.seller_id)
      @offer_party.add(offer.buyer_id)
    }
  }
}

pub type Provenances = store.Table<Text, Provenance, store.InMemory, ProvenanceIndexes>
