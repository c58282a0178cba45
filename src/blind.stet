// Recognizes a check that could see no mix-up, so that its pass would mean nothing.

import ./bench { Bench }
import ./judge { Promise }
import ./options { Options }
import ./outcome { Solo }
import ./plan { Pair }
import ./report { Report }

pub type BlindCheck =
  | no_batch       // `max_length` is 1.
  | samples_alike  // No sample is bad, and each one's answer is equal or close to every other's.
  | too_few_calls  // `max_calls` ran out before the batches that a pass needs.

BlindCheck is Shown {
  fn text(self) -> Text {
    match self {
      :no_batch => "max_length is 1, so no batch could be tried. Set it to 2 or more"
      :samples_alike => "no sample fails alone and all their answers are equal or close, so a "
        + "mix-up couldn't be seen. Add a sample with a different answer, or a bad one"
      :too_few_calls => "max_calls is too low for a pass to mean anything. It has to cover "
        + "1 + repeats calls for each sample, one batch, and two more for each bad sample, or "
        + "three if chunks are promised"
    }
  }
}

// Says why a check that would pass with this report is blind, or returns none if it isn't.
pub fn blindness<Item: Owned + Copy, Answer: Owned + Copy + Equal>(
  baseline: Bench<Item, Answer>,
  passed: Report<Item, Answer>,
  options: Options,
  is_close: fn(Answer, Answer) -> Bool,
) -> BlindCheck? {
  claim (result == :no_batch) == (options.max_length == 1)
  claim (result == :samples_alike)
    == (options.max_length != 1 and baseline.untried == 0 and are_alike(baseline.solos, is_close))
  claim if result is none | some(:too_few_calls) {
    (result is none)
      == (baseline.untried == 0
        and passed.right_batches >= batches_for_pass(passed.bad_samples, baseline.promise, options))
  }

  claim if result is none and any solo in baseline.solos { solo is :ok(_) } {
    has_two_apart(baseline.solos, is_close)
  }

  if options.max_length == 1 { return :no_batch }

  // The samples that weren't tried needn't be like the others.
  if baseline.untried > 0 { return :too_few_calls }

  // Closeness needn't be transitive or symmetric, so each pair is tried, both ways round.
  is_uniform = baseline.solos.all(
    solo => solo is :ok(alone) and baseline.solos.all(other => {
      other is :ok(answer) and (answer == alone or is_close(answer, alone))
    })
  )

  if is_uniform { return :samples_alike }

  fewest = plan.fewest_batches(passed.bad_samples, baseline.promise, options)
  if passed.right_batches < fewest { :too_few_calls } else { none }
}

// Two of these good samples that would be seen to be wrong if their answers were swapped.
pub fn pair_apart<Answer: Equal>(
  solos: [Solo<Answer>],
  good: [Size],
  is_close: fn(Answer, Answer) -> Bool,
) -> Pair? {
  claim if result is some((one, other)) { are_apart(solos, one, other, is_close) }
  claim if result is none {
    every one in good {
      every other in good { not are_apart(solos, one, other, is_close) }
    }
  }

  // Closeness needn't be transitive or symmetric, so each two different answers are tried, both
  // ways round.
  var different = List<Size>()
  for done, sample in good {
    invariant every known in different { solos.get(known) is some(:ok(_)) }
    invariant every earlier in good[..done] {
      any known in different { solos.get(known) == solos.get(earlier) }
    }

    invariant every one in different {
      every other in different { not are_apart(solos, one, other, is_close) }
    }

    if different.any(known => solos[known] == solos[sample]) { continue }

    :ok(answer) = solos[sample] else panic("a good sample has an answer")
    partner = different.first_where(known => {
      solos[known] is :ok(alone) and not (is_close(answer, alone) and is_close(alone, answer))
    })

    if partner is some(known) { return (known, sample) }
    different.push(sample)
  }

  none
}

// Both samples are good, and at least one would be seen to be wrong with the other's answer.
pub spec fn are_apart<Answer: Equal>(
  solos: [Solo<Answer>],
  one: Int,
  other: Int,
  is_close: fn(Answer, Answer) -> Bool,
) -> Bool {
  solos.get(one) is some(:ok(alone))
    and solos.get(other) is some(:ok(answer))
    and answer != alone
    and not (is_close(answer, alone) and is_close(alone, answer))
}

pub spec fn has_pair_apart<Answer: Equal>(
  solos: [Solo<Answer>],
  is_close: fn(Answer, Answer) -> Bool,
) -> Bool {
  any one in 0..solos.size {
    any other in 0..solos.size { are_apart(solos, one, other, is_close) }
  }
}

// A pass needs a batch, and two for each bad sample, or three if a second chunk is promised and
// allowed.
pub spec fn batches_for_pass(bad_samples: Int, promise: Promise, options: Options) -> Int {
  if promise is :per_chunk(chunk) and chunk < (options.max_length else chunk + 1) {
    1 + 3 * bad_samples
  } else {
    1 + 2 * bad_samples
  }
}

// No sample is bad, and every sample's answer is equal or close to every other's.
pub spec fn are_alike<Answer: Equal>(
  solos: [Solo<Answer>],
  is_close: fn(Answer, Answer) -> Bool,
) -> Bool {
  every one in solos {
    every other in solos {
      one is :ok(alone) and other is :ok(answer) and (answer == alone or is_close(answer, alone))
    }
  }
}

// Some good sample would be seen to be wrong if it were given another's solo result.
pub spec fn has_two_apart<Answer: Equal>(
  solos: [Solo<Answer>],
  is_close: fn(Answer, Answer) -> Bool,
) -> Bool {
  any one in solos {
    one is :ok(alone) and any other in solos {
      not (other is :ok(answer) and (answer == alone or is_close(answer, alone)))
    }
  }
}
