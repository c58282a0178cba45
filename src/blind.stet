// Recognizes a check that could see no mix-up, so that its pass would mean nothing.

import ./bench { Bench }
import ./opening { batches_for_pass }
import ./options { Options }
import ./outcome { Solo }
import ./report { Report }

pub type BlindCheck =
  | no_batch       // `max_length` is 1.
  | samples_alike  // No sample is bad, and each one's answer is equal or close to every other's.
  | too_few_calls  // `max_calls` ran out before the batches that a pass needs.

BlindCheck is Shown {
  fn text(self) -> Text {
    match self {
      :no_batch => "max_length is 1, so no batch could be tried. Set it to 2 or more"
      :samples_alike => "no sample fails alone and all their answers are equal or close, so a "
        + "mix-up couldn't be seen. Add a sample with a different answer, or a bad one"
      :too_few_calls => "max_calls is too low for a pass to mean anything. It has to cover "
        + "1 + repeats calls for each sample, one batch, and two more for each bad sample, or "
        + "three if chunks are promised"
    }
  }
}

// Says why a check that would pass with this report is blind, or returns none if it isn't.
pub fn blindness<Item: Owned + Copy, Answer: Owned + Copy + Equal>(
  baseline: Bench<Item, Answer>,
  passed: Report<Item, Answer>,
  options: Options,
  is_close: fn(Answer, Answer) -> Bool,
) -> BlindCheck? {
  claim (result == :no_batch) == (options.max_length == 1)
  claim (result == :samples_alike)
    == (options.max_length != 1 and baseline.untried == 0 and are_alike(baseline.solos, is_close))
  claim if result is none | some(:too_few_calls) {
    (result is none)
      == (baseline.untried == 0
        and passed.right_batches >= batches_for_pass(passed.bad_samples, baseline.promise, options))
  }

  claim if result is none and any solo in baseline.solos { solo is :ok(_) } {
    can_show_mix_up(baseline.solos, is_close)
  }

  if options.max_length == 1 { return :no_batch }

  // The samples that weren't tried needn't be like the others.
  if baseline.untried > 0 { return :too_few_calls }

  // Closeness needn't be transitive or symmetric, so each pair is tried, both ways round.
  is_uniform = baseline.solos.all(
    solo => solo is :ok(alone) and baseline.solos.all(other => {
      other is :ok(answer) and (answer == alone or is_close(answer, alone))
    })
  )

  if is_uniform { return :samples_alike }

  fewest = opening.fewest_batches(passed.bad_samples, baseline.promise, options)
  if passed.right_batches < fewest { :too_few_calls } else { none }
}

// No sample is bad, and every sample's answer is equal or close to every other's.
pub spec fn are_alike<Answer: Equal>(
  solos: [Solo<Answer>],
  is_close: fn(Answer, Answer) -> Bool,
) -> Bool {
  every one in solos {
    every other in solos {
      one is :ok(alone) and other is :ok(answer) and (answer == alone or is_close(answer, alone))
    }
  }
}

// Some good sample would be seen to be wrong if it were given another's solo result. The other may
// be a bad sample.
pub spec fn can_show_mix_up<Answer: Equal>(
  solos: [Solo<Answer>],
  is_close: fn(Answer, Answer) -> Bool,
) -> Bool {
  any one in solos {
    one is :ok(alone) and any other in solos {
      not (other is :ok(answer) and (answer == alone or is_close(answer, alone)))
    }
  }
}
