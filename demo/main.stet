// A tasting of four drinks, in which one taster leaves and is replaced.

import counterbalance { Study }
import json
import random

fn welcome(edit study: Study, name: Str, edit rng: random.Rng) {
  taster = study.enroll(name, limit => rng.below(limit))
  Console.print("{name} tastes {taster.order.join(", ")}")
}

// `json.decode` would skip a field that it doesn't know, and the next save would erase it.
fn load(saved: Str) -> Study { json.decode_saved<Study>(saved) }

fn main() {
  // The seed makes every run the same. A real study can pass `limit => Random.below(limit)`.
  var rng = random.new(2027)
  var study = Study(["cola", "tonic", "water", "juice"])
  for name in ["Ann", "Bo", "Cy", "Di"] { welcome(edit study, name, edit rng) }
  for name in ["Ann", "Cy", "Di"] { study.complete(name) }
  study.abandon("Bo")
  Console.print("Bo leaves.\n\n{study.report()}\n")

  // Overnight, this text could be kept in a file or a database.
  saved = json.encode(study)

  var resumed = load(saved)
  welcome(edit resumed, "Ed", edit rng)
  resumed.complete("Ed")
  Console.print("\n{resumed.report()}")
}
