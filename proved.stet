// Laws about a monitor's calls. This file is only here for its proofs, and users can't import it.
import cost
import ./thresholds { Monitor, TriggerId }

pub type Call = watch(List<Text>, Int, Text) | add(Text, Int) | cancel(TriggerId)

// Makes the calls, and counts the times that one trigger's payload is handed back, whether because
// it fired or because it was canceled.
pub fn count_returns(edit monitor: Monitor<Text, Text>, id: TriggerId, calls: [Call]) -> Size {
  // A waiting trigger is either still waiting or has come back once. So none is lost, none fires
  // twice, and none fires after it's canceled.
  claim if (old monitor).terms(id) is not none { result == Int(monitor.terms(id) is none) }

  // One that has fired or been canceled already never comes back.
  spec was_gone = (old monitor).has_issued(id) and (old monitor).terms(id) is none
  claim if was_gone { result == 0 }

  var times = 0
  for call in calls {
    invariant if (old monitor).terms(id) is not none {
      monitor.has_issued(id) and times == Int(monitor.terms(id) is none)
    }

    invariant if was_gone {
      monitor.has_issued(id) and monitor.terms(id) is none and times == 0
    }

    match call {
      :watch(keys, threshold, payload) => _ = monitor.watch(keys, threshold, payload)
      :add(key, amount) => {
        fired = monitor.add(key, amount) catch _ { continue }
        times += fired.count(each => each.id == id)
      }
      :cancel(other) => if monitor.cancel(other) is not none and other == id { times += 1 }
    }
  }

  times
}

// `add` claims that an increment which wakes nobody is quiet. One that's quiet costs a lookup of
// its key, however many triggers wait on that counter. A step is roughly one pass of a loop.
// - These are for two types of key, since a generic claim can't name the size of one.
// - The first increment of a counter that nobody has watched is only tested.
pub fn add_by_number(edit monitor: Monitor<Int, Int>, key: Int, amount: Int) {
  claim if (old monitor).is_quiet(key, amount) { cost.steps() <= 1 }

  _ = monitor.add(key, amount)
}

pub fn add_by_text(edit monitor: Monitor<Text, Text>, key: Text, amount: Int) {
  claim if (old monitor).is_quiet(key, amount) { cost.steps() <= 1 + key.size }

  _ = monitor.add(key, amount)
}
