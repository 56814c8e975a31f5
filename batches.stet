// A monitor's call for a whole batch of increments.

part of thresholds

pub data Increment<K: Owned> { key: K, amount: Int }

// A trigger or an alert, and the position in its batch of the increment that fired it.
pub data FiredAt<Payload: Owned> { id: TriggerId, payload: Payload, position: Size }

// A refused batch still has to hand back what fired before its bad increment. So the refusal isn't
// a failure, which could pass those payloads by unseen, and couldn't hold a sealed one.
pub type BatchOutcome<Payload: Owned> =
  | accepted(fired: List<FiredAt<Payload>>)
  | refused(fired: List<FiredAt<Payload>>, reason: Refusal, position: Size)

// Adds each increment in turn, and returns the triggers that this fires, in order of position and
// then of registration. It stops at the first that `add` refuses. Those before it stay accepted.
pub fn Monitor.add_batch(edit self, batch: [Increment<K>]) -> BatchOutcome<Payload> {
  var fired = List<FiredAt<Payload>>()
  for position, increment in batch {
    newly_fired = @add(increment.key, increment.amount) catch reason {
      return :refused(fired, reason, position)
    }

    for each in take newly_fired {
      fired.push(FiredAt { id: each.id, payload: take each.payload, position })
    }
  }

  :accepted(fired)
}
