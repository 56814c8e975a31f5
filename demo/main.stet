// A billing service gives each team a quota. Each user has a counter of megabytes, and a team's
// usage is what its members upload.
//
// A quota suits this because a team's plan can change. For a fixed threshold that's only reached
// once, a plain trigger is simpler, and README.md begins with one.
import thresholds { Monitor, QuotaId, TriggerId }

data Notice { team: Text, message: Text }

type Usage = Monitor<Text, Notice>

fn announce(notice: Notice) { Console.print("  {notice.team}: {notice.message}") }

// Returns the new alert's id, and announces it if the team had already used that much.
fn set_alert(edit usage: Usage, quota: QuotaId, megabytes: Int, take notice: Notice) -> TriggerId {
  match usage.add_alert(quota, megabytes, notice) {
    :waiting(id) => id
    :fired(fired) => {
      announce(fired.payload)
      fired.id
    }
  }
}

fn upload(edit usage: Usage, user: Text, megabytes: Int) {
  Console.print("{user} uploads {megabytes} MB")
  for fired in usage.add(user, megabytes) { announce(fired.payload) }
}

fn main() {
  var usage = Usage.new()
  design = usage.open_quota(["ann", "bo"])
  sales = usage.open_quota(["bo", "cy"])
  _ = set_alert(edit usage, design, 800, Notice { team: "design", message: "80% used" })
  _ = set_alert(edit usage, sales, 500, Notice { team: "sales", message: "quota reached" })
  limit = set_alert(edit usage, design, 1000, Notice { team: "design", message: "quota reached" })

  upload(edit usage, "ann", 450)
  upload(edit usage, "cy", 150)
  upload(edit usage, "bo", 350)

  // The alert keeps its id. A move to a smaller plan could fire it here.
  Console.print("design buys a larger plan")
  if usage.set_level(limit, 100_000) is some(fired) { announce(fired.payload) }

  Console.print("ann uploads 1 MB at a time")
  var uploads = 0
  while usage.waiting_count() > 0 {
    uploads += 1
    for fired in usage.add("ann", 1) { announce(fired.payload) }
  }

  Console.print("That took {uploads} uploads. In all, triggers were woken {usage.wakes} times.")
}
