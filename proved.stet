// A law about any series of calls. This file is only here for its proof, and users can't import it.
import ./thresholds { Monitor, TriggerId }

pub type Call = watch(List<Text>, Int, Text) | add(Text, Int) | cancel(TriggerId)

// Makes the calls, and counts the times that one trigger's payload is handed back, whether because
// it fired or because it was canceled.
pub fn count_returns(edit monitor: Monitor<Text, Text>, id: TriggerId, calls: [Call]) -> Size {
  // A waiting trigger is either still waiting or has come back once. So none is lost, none fires
  // twice, and none fires after it's canceled.
  claim if (old monitor).terms(id) is not none { result == Int(monitor.terms(id) is none) }

  // One that has fired or been canceled already never comes back.
  spec was_gone = (old monitor).has_issued(id) and (old monitor).terms(id) is none
  claim if was_gone { result == 0 }

  var times = 0
  for call in calls {
    invariant if (old monitor).terms(id) is not none {
      monitor.has_issued(id) and times == Int(monitor.terms(id) is none)
    }

    invariant if was_gone {
      monitor.has_issued(id) and monitor.terms(id) is none and times == 0
    }

    match call {
      :watch(keys, threshold, payload) => _ = monitor.watch(keys, threshold, payload)
      :add(key, amount) => {
        fired = monitor.add(key, amount) catch _ { continue }
        times += fired.count(each => each.id == id)
      }
      :cancel(other) => if monitor.cancel(other) is not none and other == id { times += 1 }
    }
  }

  times
}
