// A billing service's periods. test/memory.sh measures the memory that they take.
import thresholds { Monitor, QuotaId }
import /bench/checks { check_equal }

type Usage = Monitor<Int, Int>

const use_per_account = 100

data Quota { id: QuotaId, limit: Int }

// Renews the quotas of 10,000 accounts at the end of each period. Returns how many alerts fired.
pub fn renew_all(periods: Int) -> Int {
  accounts = 10_000
  var monitor = Usage.new(), fired = 0
  quotas = open_quotas(edit monitor, accounts)
  for _ in 0..periods {
    fired += use_up(edit monitor, accounts)
    for quota in quotas { check_equal("renewed", monitor.renew(quota.id), quota.limit) }
  }

  fired
}

// Opens new quotas for 1,000 accounts in each period, and closes them. Returns how many alerts
// fired.
pub fn replace_all(periods: Int) -> Int {
  accounts = 1000
  var monitor = Usage.new(), fired = 0
  for _ in 0..periods {
    quotas = open_quotas(edit monitor, accounts)
    fired += use_up(edit monitor, accounts)
    for quota in quotas {
      check_equal("closed", monitor.close_quota(quota.id), quota.limit)
    }
  }

  fired
}

// Each team of 10 and each organization of 1,000 has a quota, with alerts at 50, 80 and 100
// percent.
fn open_quotas(edit monitor: Usage, accounts: Int) -> List<Quota> {
  var quotas = List<Quota>(), alerts = 0
  for size in [10, 1000] {
    for keys in List.filled_by(accounts, key => key).chunks(size) {
      quota = Quota { id: monitor.open_quota(keys), limit: size * use_per_account }
      for percent in [50, 80, 100] {
        _ = monitor.add_alert(quota.id, quota.limit * percent / 100, alerts)
        alerts += 1
      }

      quotas.push(quota)
    }
  }

  quotas
}

// Uses all of every quota, and returns how many alerts that fired. None may fire twice.
fn use_up(edit monitor: Usage, accounts: Int) -> Int {
  var alerts = Set<Int>()
  for account in 0..accounts {
    for fired in monitor.add(account, use_per_account) {
      if not alerts.add(fired.payload) { panic("an alert fired twice") }
    }
  }

  alerts.size
}
