// One coin's standing in the register, and the ways in which it can change. Nothing here reads the
// store or the clock.
import server/store
import ./timeline { Period, Timeline }

pub type Provenance { pub readonly timeline: Timeline }

pub Provenance is store.Row
pub Provenance is Equal

// Starts with the period of the collector who registers the coin.
pub fn Provenance.new(first: Period) -> Provenance {
  require first.span.to is none
  claim result.timeline.periods == [first]

  Provenance { timeline: Timeline.of(first) }
}

pub fn Provenance.holder_id(self) -> Text? { @timeline.holder_id() }
