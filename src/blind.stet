// Recognizes a check that could see no mix-up, so that its pass would mean nothing.

import ./outcome { Solo }
import ./plan { Options }

pub type BlindCheck =
  | no_batch       // `max_length` is 1.
  | samples_alike  // No sample is bad, and each one's answer is equal or close to every other's.

BlindCheck is Shown {
  fn text(self) -> Text {
    match self {
      :no_batch => "max_length is 1, so no batch could be tried. Set it to 2 or more"
      :samples_alike => "no sample fails alone and all their answers are equal or close, so a "
        + "mix-up couldn't be seen. Add a sample with a different answer, or a bad one"
    }
  }
}

// Says why a check with these solo results and options is blind, or returns none if it isn't.
pub fn blindness<Answer: Equal>(
  solos: [Solo<Answer>],
  options: Options,
  is_close: fn(Answer, Answer) -> Bool,
) -> BlindCheck? {
  claim (result == :no_batch) == (options.max_length == 1)
  claim (result == :samples_alike) == (options.max_length != 1 and are_alike(solos, is_close))
  claim if result is none and any solo in solos { solo is :ok(_) } {
    has_two_apart(solos, is_close)
  }

  if options.max_length == 1 { return :no_batch }

  // Closeness needn't be transitive or symmetric, so each pair is tried, both ways round.
  is_uniform = solos.all(
    solo => solo is :ok(alone) and solos.all(other => {
      other is :ok(answer) and (answer == alone or is_close(answer, alone))
    })
  )

  if is_uniform { :samples_alike } else { none }
}

// No sample is bad, and every sample's answer is equal or close to every other's.
pub spec fn are_alike<Answer: Equal>(
  solos: [Solo<Answer>],
  is_close: fn(Answer, Answer) -> Bool,
) -> Bool {
  every one in solos {
    every other in solos {
      one is :ok(alone) and other is :ok(answer) and (answer == alone or is_close(answer, alone))
    }
  }
}

// Some good sample would be seen to be wrong if it were given another's solo result.
pub spec fn has_two_apart<Answer: Equal>(
  solos: [Solo<Answer>],
  is_close: fn(Answer, Answer) -> Bool,
) -> Bool {
  any one in solos {
    one is :ok(alone) and any other in solos {
      not (other is :ok(answer) and (answer == alone or is_close(answer, alone)))
    }
  }
}
