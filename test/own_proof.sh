#!/bin/sh
# Adds the package to a new program, whose own claim rests on the package's, for its own types.
set -e
. test/helpers.sh
enter_new_program
cat > src/main.stet <<'END'
import you/thresholds { Monitor }

data Statistic { player: Int, name: Text }
unique type Badge { level: u8 }

// Returns whether a new badge for this statistic is won, at once or by scoring these points.
fn is_won(edit game: Monitor<Statistic, Badge>, statistic: Statistic, goal: Int, points: Int) -> Bool {
  claim if succeeds { result == (game.value(statistic) >= goal) }

  registration = game.watch([statistic], goal, Badge { level: 1 })
  fired = game.add(statistic, points)
  :waiting(id) = registration else return true
  fired.any(each => each.id == id)
}

fn main() {
  var game = Monitor<Statistic, Badge>.new()
  Console.print("{is_won(edit game, Statistic { player: 1, name: "wins" }, 3, 3)}")
}
END
stet prove --thorough
