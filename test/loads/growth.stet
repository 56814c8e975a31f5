// Steps whose cost should hardly grow with the size of the crowd. test/growth.sh counts their work.
import thresholds { Monitor }

// Waking one of many pools on a counter, joining and leaving a long line, adding to the counters
// of one wide trigger, making each call on a quota whose members are in many others, renewing a
// quota that has many members and alerts, or giving one ever lower alerts while a plain trigger
// keeps getting ahead of them.
pub type Job =
  | crowded_counter
  | long_line
  | wide_trigger
  | quota_calls
  | large_renewal
  | falling_levels

const far = 1 << 40

// Sets up a crowd of this size, and then does the job unless told not to. Returns its steps.
pub fn run(job: Job, size: Int, does_job: Bool) -> Int {
  var monitor = Monitor<Int, Int>.new()
  match job {
    :crowded_counter => {
      for n in 1..=size { _ = monitor.watch([0, n], far + n * (far / size), n) }
      if does_job {
        for _ in 0..100 { _ = monitor.add(0, far / 100) }
      }

      monitor.wakes
    }
    :long_line => {
      for n in 1..=size { _ = monitor.watch([0, 1], far + n, n) }
      if not does_job { return 0 }

      // Newcomers go to the front, the middle and the back.
      for n in 0..size {
        if monitor.watch([0, 1], far + n % 3 * size / 2, n) is :waiting(id) {
          _ = monitor.cancel(id)
        }
      }

      size
    }
    :wide_trigger => {
      _ = monitor.watch(List.filled_by(size, key => key), far, 0)
      if not does_job { return 0 }

      // Each increment takes its counter past a share, but it takes many to end a round.
      var left = far
      for n in 0..4 * size {
        amount = left / size
        left -= amount
        _ = monitor.add(n % size, amount)
      }

      monitor.wakes
    }
    :quota_calls => {
      for n in 1..=size {
        _ = monitor.watch([0, n], far + n, n)
        other = monitor.open_quota([0, n])
        _ = monitor.add_alert(other, far + n, n)
      }

      if not does_job { return 0 }
      for _ in 0..100 { make_each_call(edit monitor) }
      100
    }
    :large_renewal => {
      quota = monitor.open_quota(List.filled_by(size, key => key))

      // Each level is shared by ten alerts, and the lowest come last.
      for n in 0..size / 10 { _ = monitor.add_alert(quota, far - n / 10, n) }
      if not does_job { return 0 }
      for _ in 0..2 { _ = monitor.renew(quota) }
      size
    }
    :falling_levels => {
      quota = monitor.open_quota([0, 1])
      for n in 0..size { _ = monitor.add_alert(quota, far + n, n) }
      if not does_job { return 0 }

      // Each increment wakes the plain trigger, and doesn't fire it.
      for n in 0..size {
        :waiting(id) = monitor.watch([0, 1], monitor.value(0) + 100, n) else panic("it fired")
        _ = monitor.add(0, 30)
        if monitor.add_alert(quota, monitor.value(0) + 50, n) is :waiting(alert) {
          _ = monitor.cancel(alert)
        }

        _ = monitor.cancel(id)
      }

      size
    }
  }
}

fn make_each_call(edit monitor: Monitor<Int, Int>) {
  quota = monitor.open_quota([0, 1])
  _ = monitor.add_alert(quota, 200, 0)
  :waiting(id) = monitor.add_alert(quota, 100, 0) else panic("it fired at once")
  monitor.join(quota, [2])
  monitor.leave(quota, [1])
  _ = monitor.set_level(id, 50)
  _ = monitor.usage(quota)
  _ = monitor.remaining(id)
  _ = monitor.renew(quota)
  _ = monitor.cancel(id)
  _ = monitor.close_quota(quota)
}
