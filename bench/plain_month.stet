// Times a billing service's month with plain triggers alone, with integer keys and with text keys.
//
// Each account is in a group of its own, in its team's and in its organization's. Every group has a
// limit, with a plain trigger at 50, 80 and 100 percent. This opens no quota, so it raises a limit
// by canceling those and registering others. A real service would open a quota and call
// `set_level`, as demo/main.stet does.
//
// To run just one kind of key, pass `int` or `text`.
import random
import thresholds { Monitor, TriggerId }
import ./checks { check_equal }

const accounts = 200_000
const increments = 20_000_000
const percents = [50, 80, 100]

// The busiest tenth of the accounts get 60 percent of the increments.
const busy_accounts = accounts / 10

// A group has the accounts in `first..end`.
data Group { first: u32, end: u32, limit: Int, triggers: [TriggerId?; 3] = [none; 3] }

data Notice { group: u32, percent: u8 }

type Billing<K: Key + Copy + Owned> {
  keys: List<K>,
  groups: List<Group>,
  usage: Monitor<K, Notice> = Monitor.new(),
  registered: Int = 0,
  canceled: Int = 0,
  fired: Int = 0,
  // A hash of which triggers fired, on which increments and in what order.
  digest: u64 = 0,
}

data Record<K: Owned> { key: K, amount: Int }

// Draws the groups, so that about a third of their triggers will fire.
fn draw_groups(edit rng: random.Rng, busiest_first: [u32]) -> List<Group> {
  var likely_use = List.filled(accounts, 40 * increments / (accounts - busy_accounts))
  for account in busiest_first[..busy_accounts] {
    likely_use[account] = 60 * increments / busy_accounts
  }

  var groups = List<Group>()
  for (smallest, largest) in [(1, 1), (5, 15), (500, 1500)] {
    var first = 0
    while first < accounts {
      end = min(first + rng.between(smallest, largest), accounts)
      limit = likely_use[first..end].sum() * rng.between(50, 320) / 100
      groups.push(Group { first: u32(first), end: u32(end), limit })
      first = end
    }
  }

  groups
}

fn Billing.announce(edit self, notice: Notice, increment: Int) {
  @fired += 1
  for n in [increment, Int(notice.group), Int(notice.percent)] {
    @digest = (@digest ^ u64(n)) *% 0x100_0000_01b3
  }
}

fn Billing.watch_group(edit self, number: Int, increment: Int) {
  Group { first, end, limit, .. } = @groups[number]
  for step, percent in percents {
    notice = Notice { group: u32(number), percent: u8(percent) }
    @registered += 1
    match @usage.watch(@keys[first..end], limit * percent / 100, notice) {
      :waiting(id) => @groups[number].triggers[step] = id
      :fired(due) => @announce(due, increment)
    }
  }
}

fn Billing.count(edit self, records: [Record<K>], first: Int) {
  for done, record in records {
    for fired in @usage.add(record.key, record.amount) { @announce(fired.payload, first + done) }
  }
}

fn Billing.raise(edit self, number: Int, increment: Int) {
  for step in 0..percents.size {
    if @groups[number].triggers[step].take() is some(id) and @usage.cancel(id) is not none {
      @canceled += 1
    }
  }

  @groups[number].limit += @groups[number].limit / 2
  @watch_group(number, increment)
}

// Adds up every group, and checks that just the right triggers are still waiting.
fn Billing.check(self) {
  for group in @groups {
    used = @keys[group.first..group.end].sum(key => @usage.value(key))
    for step, percent in percents {
      remaining = if group.triggers[step] is some(id) { @usage.remaining(id) else 0 } else { 0 }
      check_equal("what remains", remaining, max(group.limit * percent / 100 - used, 0))
    }
  }
}

fn run<K: Key + Copy + Owned>(name: Str, take keys: List<K>) {
  var rng = random.new(1), busiest_first = List.filled_by(accounts, account => u32(account))
  rng.shuffle(edit busiest_first)
  var billing = Billing { keys, groups: draw_groups(edit rng, busiest_first) }
  raised = rng.sample(List.filled_by(billing.groups.size, n => u32(n)), billing.groups.size / 20)

  start = Clock.monotonic()
  for number in 0..billing.groups.size { billing.watch_group(number, 0) }
  registered = Clock.monotonic()

  // The records arrive in batches, and drawing them isn't timed.
  var counting = 0s
  for done, number in raised {
    first = increments * done / raised.size
    records = List.filled_by(increments * (done + 1) / raised.size - first, _ => {
      // Five draws in nine are from the busy accounts, and the rest are from all of them.
      account = busiest_first[rng.below(if rng.below(9) < 5 { busy_accounts } else { accounts })]
      Record { key: billing.keys[account], amount: rng.below(201) }
    })

    arrived = Clock.monotonic()
    billing.count(records, first)
    billing.raise(number, first + records.size)
    counting += Clock.monotonic() - arrived
  }

  billing.check()
  Console.print(
    "{name}: {billing.registered} registered, {billing.fired} fired, {billing.canceled} canceled, "
      + "digest {billing.digest}"
  )

  Log.line("{(registered - start).ms()} ms to register, {counting.ms()} ms to count")
  Log.line("{billing.usage.wakes} wakes, {billing.usage.rounds} rounds")
}

// Customers' numbers are sparse, and no two are the same.
fn customer_number(account: Int) -> Int { (account + 1) * 2_654_435_761 % 99_999_999_977 }

fn main() {
  kinds = Env.args()
  if not kinds.any(kind => kind == "text") {
    run("int", List.filled_by(accounts, account => customer_number(account)))
  }

  // These have from 14 to 18 bytes.
  if not kinds.any(kind => kind == "int") {
    run("text", List<Text>.filled_by(accounts, account => {
      "{"acct-eu"[..3 + account % 5]}{customer_number(account).zero_pad(11)}"
    }))
  }
}
