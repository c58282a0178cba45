// Runs the planned batches, and accounts for each one in a report.

import ./bench { Bench, Trial }
import ./diagnose
import ./plan { Options }
import ./report { Report }

// A neighbor can only be replaced if there's another good sample to put there. And with none at
// all, a function that fails every item, as when its server is down, would pass.
pub data TooFewGoodSamples { found: Size }

TooFewGoodSamples is Shown {
  fn text(self) -> Text { "at least 2 samples have to succeed alone, and {@found} did" }
}

pub fn survey<Item: Owned + Copy, Answer: Owned + Copy + Equal>(
  baseline: Bench<Item, Answer>,
  options: Options,
  size_of: fn(Item) -> Int,
  submit: fn([Size]) -> Trial<Item, Answer>,
) -> Report<Item, Answer> fails TooFewGoodSamples {
  var good = List<Size>(), bad = List<Size>(), miscounted = List<Size>()
  for index, solo in baseline.solos {
    match solo {
      :ok(_) => good.push(index)
      :failed(_) | :rejected(_) => bad.push(index)
      :miscounted(count) => {
        miscounted.push(index)

        // An item with no outcome was most likely dropped for being bad. One with several is left
        // out of the batches, since there's no telling which is its result.
        if count == 0 { bad.push(index) }
      }
    }
  }

  var found = Report<Item, Answer>.new(good.size, bad.size)
  for index in miscounted {
    record(edit found, baseline.solo_trial(index), good, options, submit)
  }

  if good.size < 2 {
    if found.is_independent() { fail TooFewGoodSamples { found: good.size } }
    return found
  }

  good.sort_by(index => size_of(baseline.samples[index]))
  for batch in plan.batches(good, bad, baseline.promise, options) {
    record(edit found, submit(batch), good, options, submit)
  }

  // A batch may have left something behind, as in a cache, that changes a solo result.
  for index in (good + bad).filter(index => not miscounted.has(index)) {
    record(edit found, submit([index]), good, options, submit)
  }

  found
}

fn record<Item: Owned + Copy, Answer: Owned + Copy + Equal>(
  edit found: Report<Item, Answer>,
  take trial: Trial<Item, Answer>,
  good: [Size],
  options: Options,
  submit: fn([Size]) -> Trial<Item, Answer>,
) {
  claim found.batches() == (old found).batches() + 1
  claim found.is_independent()
    == ((old found).is_independent() and every symptom in old trial.symptoms { symptom is none })

  if trial.is_right() {
    found.add_right_batch()
  } else {
    found.add_finding(diagnose.diagnose(trial, good, options, submit))
  }
}
