// A billing service watches pooled quotas. Each user has a counter of megabytes, and each team's
// quota is for the sum of its members'.
import thresholds { Monitor, TriggerId }

data Alert { team: Text, message: Text }

type Usage = Monitor<Text, Alert>

fn announce(alert: Alert) { Console.print("  {alert.team}: {alert.message}") }

// Returns the alert's id, unless the team had already used that much.
fn set_alert(edit usage: Usage, members: [Text], megabytes: Int, take alert: Alert) -> TriggerId? {
  match usage.watch(members, megabytes, alert) {
    :waiting(id) => id
    :fired(due) => {
      announce(due)
      none
    }
  }
}

fn upload(edit usage: Usage, user: Text, megabytes: Int) {
  Console.print("{user} uploads {megabytes} MB")
  for fired in usage.add(user, megabytes) { announce(fired.payload) }
}

fn main() {
  var usage = Usage.new()
  design: List<Text> = ["ann", "bo"]
  sales: List<Text> = ["bo", "cy"]
  _ = set_alert(edit usage, design, 800, Alert { team: "design", message: "80% used" })
  _ = set_alert(edit usage, sales, 500, Alert { team: "sales", message: "quota reached" })
  limit = set_alert(edit usage, design, 1000, Alert { team: "design", message: "quota reached" })

  upload(edit usage, "ann", 450)
  upload(edit usage, "cy", 150)
  upload(edit usage, "bo", 350)

  Console.print("design buys a larger plan")
  if limit is some(id) { _ = usage.cancel(id) }
  _ = set_alert(edit usage, design, 100_000, Alert { team: "design", message: "quota reached" })

  Console.print("ann uploads 1 MB at a time")
  var uploads = 0
  while usage.waiting_count() > 0 {
    uploads += 1
    for fired in usage.add("ann", 1) { announce(fired.payload) }
  }

  Console.print("That took {uploads} uploads. In all, triggers were woken {usage.wakes} times.")
}
