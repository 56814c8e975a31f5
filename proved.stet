// Laws about any series of calls. This file is only here for its proofs, and users can't import it.
import ./thresholds { Fired, Increment, Monitor, QuotaId, TriggerId }

pub type Call =
  | watch(List<Text>, Int, Text)
  | add(Text, Int)
  | add_batch(List<Increment<Text>>)
  | cancel(TriggerId)
  | open_quota(List<Text>)
  | join(QuotaId, List<Text>)
  | leave(QuotaId, List<Text>)
  | renew(QuotaId)
  | close_quota(QuotaId)
  | add_alert(QuotaId, Int, Text)
  | set_level(TriggerId, Int)

// What a call handed back.
data Reply {
  fired: List<Fired<Text>> = [],
  canceled: TriggerId? = none,
  usage: i128 = 0,
  refused_at: Size? = none,
}

inline fn make(edit monitor: Monitor<Text, Text>, call: Call) -> Reply {
  var reply = Reply {}
  match call {
    :watch(keys, threshold, payload) => _ = monitor.watch(keys, threshold, payload)
    :add(key, amount) => reply.fired = monitor.add(key, amount)
    :add_batch(batch) => {
      outcome = monitor.add_batch(batch)
      (:accepted(fired) | :refused(fired, _, _)) = outcome
      reply.fired = fired.map(each => Fired { id: each.id, payload: each.payload })
      if outcome is :refused(_, _, position) { reply.refused_at = position }
    }
    :cancel(id) => if monitor.cancel(id) is not none { reply.canceled = id }
    :open_quota(keys) => _ = monitor.open_quota(keys)
    :join(quota, keys) => monitor.join(quota, keys)
    :leave(quota, keys) => monitor.leave(quota, keys)
    :renew(quota) => reply.usage = monitor.renew(quota)
    :close_quota(quota) => reply.usage = monitor.close_quota(quota)
    :add_alert(quota, level, payload) => if monitor.add_alert(quota, level, payload)
        is :fired(fired) {
      reply.fired = [fired]
    }
    :set_level(id, level) => if monitor.set_level(id, level) is some(fired) {
      reply.fired = [fired]
    }
  }

  reply
}

// Makes the calls, and counts the times that one trigger's payload is handed back, whether because
// it fired or because it was canceled.
pub fn count_returns(edit monitor: Monitor<Text, Text>, id: TriggerId, calls: [Call]) -> Size {
  // A waiting plain trigger is either still waiting or has come back once. So none is lost, none
  // fires twice, and none fires after it's canceled.
  spec is_plain = (old monitor).alert(id) is none
  spec was_waiting = is_plain and (old monitor).terms(id) is not none
  claim if was_waiting { result == Int(monitor.terms(id) is none) }

  // One that has fired or been canceled already never comes back. Nor does an alert that was
  // canceled, or whose quota was closed.
  spec was_gone = is_plain and (old monitor).has_issued(id) and (old monitor).terms(id) is none
  claim if was_gone { result == 0 }

  var times = 0
  for call in calls {
    invariant if was_waiting or was_gone { monitor.has_issued(id) and monitor.alert(id) is none }
    invariant if was_waiting { times == Int(monitor.terms(id) is none) }
    invariant if was_gone { monitor.terms(id) is none and times == 0 }

    spec before = monitor
    reply = make(edit monitor, call) catch _ { continue }
    prove reply.fired.count(each => each.id == id) == Int(reply.fired.any(each => each.id == id))
    prove if was_waiting {
      reply.fired.any(each => each.id == id)
        == (before.terms(id) is not none and monitor.terms(id) is none and reply.canceled != id)
    }

    times += reply.fired.count(each => each.id == id) + Int(reply.canceled == id)
  }

  times
}

// Makes a call, and counts the times that it fires this alert.
pub fn count_firings(edit monitor: Monitor<Text, Text>, id: TriggerId, call: Call) -> Size {
  // Whatever the call, an alert fires once if it goes from waiting to silent, and otherwise not at
  // all.
  claim if (old monitor).alert(id) is not none {
    result == Int(
      (old monitor).remaining(id) is not none
        and monitor.alert(id) is not none
        and monitor.remaining(id) is none
    )
  }

  reply = make(edit monitor, call) catch _ { return 0 }
  prove reply.fired.count(each => each.id == id) == Int(reply.fired.any(each => each.id == id))

  reply.fired.count(each => each.id == id)
}

// What a quota's periods came to, and what its members were given.
pub data Account { billed: i128 = 0, accepted: i128 = 0 }

// Makes the calls, and keeps its own account of a quota that has just been opened on these keys.
pub fn account_for(
  edit monitor: Monitor<Text, Text>,
  quota: QuotaId,
  keys: [Text],
  calls: [Call],
) -> Account {
  spec is_new = (old monitor).has_opened(quota)
    and (old monitor).used(quota) == 0
    and every key: Text { (old monitor).is_member(quota, key) == keys.has(key) }

  // No usage is lost or counted twice.
  claim if is_new { result.billed == result.accepted }

  var account = Account {}, members = Set.of(keys)
  for call in calls {
    invariant if is_new {
      monitor.has_opened(quota)
        and account.billed + monitor.used(quota) == account.accepted
        and every key: Text { monitor.is_member(quota, key) == members.has(key) }
    }

    reply = make(edit monitor, call) catch _ { continue }
    match call {
      :add(key, amount) if members.has(key) => account.accepted += amount
      :add_batch(batch) => {
        accepted = batch[..reply.refused_at else batch.size]
        account.accepted += accepted.sum(each => if members.has(each.key) {
          i128(each.amount)
        } else {
          0
        })
      }
      :join(id, joining) if id == quota => members.extend(joining)
      :leave(id, leaving) if id == quota => members.retain(key => not leaving.has(key))
      :renew(id) if id == quota => account.billed += reply.usage
      :close_quota(id) if id == quota => {
        account.billed += reply.usage
        members.clear()
      }
      else => {}
    }
  }

  account.billed += monitor.usage(quota) catch _ { 0 }  // It has been closed.
  account
}
