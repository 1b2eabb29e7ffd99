// Opens queues of 5,000 requests whose kinds are drawn at random. Each has to open in ten seconds,
// whether or not the log has a holder. AGENTS.md says how to run it.
import random
import /test/driver { postgres, promptly, rows_for, time }

const crowd = 5000

// The first three are compatible with each other.
const kinds: [Str] = [
  "AccessShare", "RowShare", "RowExclusive", "ShareUpdateExclusive", "Share", "ShareRowExclusive",
  "Exclusive", "AccessExclusive",
]

fn main() {
  var rng = random.new(1)
  for holder in ["", "0,a,1,grant,orders,Share\n"] {
    // The queue begins with so many compatible requests. After those, one in `rarity` is any kind.
    for calm_count in [0, 1000, 2500] {
      for rarity in [1, 20, 500] {
        rows = rows_for(crowd, n => {
          is_any_kind = n >= calm_count and rng.below(rarity) == 0
          kind = kinds[rng.below(if is_any_kind { kinds.size } else { 3 })]
          "{time(1, n)},s{n},1,request,orders,{kind}\n"
        })

        driver.play(holder + rows, [("", " {crowd} waiting")], kinds: postgres, patience: promptly)
      }
    }
  }
}
