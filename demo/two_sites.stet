// A tasting at two sites, from its plan to its last result.

import counterbalance { Plan }
import json
import random

fn welcome(edit plan: Plan, name: Str, site: Str, edit rng: random.Rng) {
  taster = plan.enroll(name, site, limit => rng.below(limit)) catch :group_is_waiting(_) {
    Console.print("{name} is asked to come back later.")
    return
  }

  Console.print("{name} tastes {taster.order.join(", ")}")
}

fn main() {
  var rng = random.new(2027)
  var plan = Plan(["cola", "tonic"], [("north", 2), ("south", 2)])
  for name in ["Ann", "Bo", "Cy"] { welcome(edit plan, name, "north", edit rng) }
  for name in ["Di", "Ed"] { welcome(edit plan, name, "south", edit rng) }
  for name in ["Ann", "Bo", "Di"] { plan.complete(name) }
  plan.exclude("Bo", "failed attention check")
  plan.abandon("Ed")

  // Overnight, this text could be kept in a file or a database.
  saved = json.encode(plan)

  var resumed = json.decode_saved<Plan>(saved)
  welcome(edit resumed, "Cy", "north", edit rng)
  welcome(edit resumed, "Flo", "south", edit rng)
  for name in ["Cy", "Flo"] { resumed.complete(name) }
  Console.print("\n{resumed.report()}")
}
