// The arithmetic of one trigger's rounds.
//
// A trigger's slack is what its sum still lacks. All but one of it can be used up without the
// trigger firing, and a round splits that much between the counters and a reserve. Each counter may
// grow by one share in silence. When it goes past that, the reserve pays for the excess and for a
// fresh share. When the reserve can't pay, over half of the slack is gone, and the round is over.

pub type Count = Int where it >= 0
pub type Slack = Int where it >= 1

pub type Round { pub readonly share: Count, pub readonly reserve: Count }

pub fn Round.start(slack: Slack, counters: Size) -> Round {
  // Even if every counter uses all of its share and the reserve is spent, the sum is one short.
  claim counters * result.share + result.reserve == slack - 1

  // The shares come to under half of the slack. A lone counter gets all of it, since it can't be
  // woken too early.
  claim if counters == 1 { result.reserve == 0 } else { 2 * counters * result.share < slack }

  // The shares are large enough that few fresh ones fit in a round.
  claim if counters > 0 { result.shares_left() < 2 * counters }

  spare = slack - 1
  share = match counters {
    0 => 0
    1 => spare
    else => spare / (2 * counters)
  }

  Round { share, reserve: spare - counters * share }
}

// Pays for a fresh share for a counter that has gone past its last one by `excess`. Returns false
// if the reserve can't pay for that, which ends the round.
pub fn Round.pay_for_share(edit self, excess: Int) -> Bool {
  require excess > 0
  claim result == (excess + old @share <= old @reserve)
  claim @share == old @share
  claim @reserve == old @reserve - if result { excess + @share } else { 0 }
  claim if result { 0 <= @shares_left() < (old self).shares_left() }

  if excess > @reserve - @share { return false }
  @reserve -= excess + @share
  true
}

// The most times that `pay_for_share` can still succeed.
pub spec fn Round.shares_left(self) -> Int { @reserve / (@share + 1) }
