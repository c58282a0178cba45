// A fault is only put down to a batch's length if no one neighbor cures it.
import batchcheck { check, Options, Outcome, Promise }
import ./reports { kinds }
import ./subjects { keeping, Refused, rows_up_to }

test "refusing duplicates is a neighbor effect, though most other neighbors are duplicates too" {
  report = check(rows_up_to(2), :stops_at_first_failure, batch => {
    if Set.of(batch).size < batch.size { fail Refused {} }
    keeping(:stops_at_first_failure, batch)
  })

  expect not report.is_independent() and kinds(report).all(kind => kind == :neighbor_effect)
}

type Shortest = Size where 2 <= it <= 8
type GoodCount = Size where 2 <= it <= 4
type Rarity = Size where 2 <= it <= 60

// A function that fails its good items in every batch of some length or more, but for a few that
// are picked by what they hold.
data Fussy { promise: Promise, shortest: Shortest, rarity: Rarity, seed: u16 }

fn Fussy.run(self, batch: [Int]) -> List<Outcome<Int>> {
  var mixed = Int(@seed)
  for row in batch { mixed = (mixed * 31 + row + 3) % 65_521 }

  outcomes = keeping(@promise, batch)
  if batch.size < @shortest or mixed % @rarity == 0 { return outcomes }
  outcomes.map(outcome => if outcome is :ok(_) { :failed("fussy") } else { outcome })
}

test "no good sample in place of one neighbor cures a size effect of up to eight items" (
  fussy: Fussy,
  good: GoodCount,
) {
  options = Options { max_length: 8, repeats: 1, partners: good }
  for found in check(rows_up_to(good), fussy.promise, batch => fussy.run(batch), options).findings {
    :size_effect(effect) = found.cause else continue
    for neighbor in 0..found.example.items.size {
      if neighbor == effect.victim { continue }
      for replacement in 1..=good {
        var batch = copy found.example.items
        batch[neighbor] = replacement
        expect fussy.run(batch)[effect.victim] != keeping(fussy.promise, batch)[effect.victim]
      }
    }
  }
}
