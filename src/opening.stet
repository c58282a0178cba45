// What a pass needs: the batches that every check opens with, whatever the cap. They are
// - a pair of good samples that can be told apart, if there is one, which shows a mix-up;
// - each bad sample after a good one and before it, which shows how far its failure spreads; and
// - if a second chunk is allowed, each bad sample in a first chunk, with a good second one.

import ./batch { bad_at_start, Batch }
import ./judge { Promise }
import ./options { is_allowed, Length, Options }
import ./outcome { Solo }

pub type Pair = (Size, Size)

// `good` and `bad` have the samples that succeed and fail alone. `apart` is from `good_pair_apart`.
pub fn batches(
  good: [Size],
  bad: [Size],
  apart: Pair?,
  promise: Promise,
  options: Options,
) -> List<Batch> {
  require not good.is_empty() and options.max_length != 1
  claim every batch in result { is_allowed(batch.size, options) }
  claim result.size <= fewest_batches(bad.size, promise, options) <= result.size + 1
  claim is_enough_for_pass(result, good, bad, apart, promise, options)

  var planned = List<Batch>()
  if apart is some((one, other)) { planned.push([one, other]) }
  for sample in bad {
    planned.push([good[0], sample])
    planned.push([sample, good[0]])
  }

  if tested_chunk(promise, options) is some(chunk) { planned += bad_at_start(chunk + 1, good, bad) }

  planned
}

// The fewest batches that a pass can rest on, which leaves room for the whole opening.
pub fn fewest_batches(bad_samples: Size, promise: Promise, options: Options) -> Int {
  if tested_chunk(promise, options) is none { 1 + 2 * bad_samples } else { 1 + 3 * bad_samples }
}

// The promised chunk length, if a batch may have a second chunk.
pub fn tested_chunk(promise: Promise, options: Options) -> Length? {
  if promise is :per_chunk(chunk) and is_allowed(chunk + 1, options) { chunk } else { none }
}

// Two of these good samples that would be seen to be wrong if their answers were swapped.
pub fn good_pair_apart<Answer: Equal>(
  solos: [Solo<Answer>],
  good: [Size],
  is_close: fn(Answer, Answer) -> Bool,
) -> Pair? {
  claim if result is some((one, other)) { are_apart(solos, one, other, is_close) }
  claim if result is none {
    every one in good {
      every other in good { not are_apart(solos, one, other, is_close) }
    }
  }

  // Closeness needn't be transitive or symmetric, so each two different answers are tried, both
  // ways round.
  var different = List<Size>()
  for done, sample in good {
    invariant every known in different { solos.get(known) is some(:ok(_)) }
    invariant every earlier in good[..done] {
      any known in different { solos.get(known) == solos.get(earlier) }
    }

    invariant every one in different {
      every other in different { not are_apart(solos, one, other, is_close) }
    }

    if different.any(known => solos[known] == solos[sample]) { continue }

    :ok(answer) = solos[sample] else panic("a good sample has an answer")
    partner = different.first_where(known => {
      solos[known] is :ok(alone) and not (is_close(answer, alone) and is_close(alone, answer))
    })

    if partner is some(known) { return (known, sample) }
    different.push(sample)
  }

  none
}

// The rest are the words that claims use for these things.

// Chunks are promised, and a batch may have more than one.
pub spec fn is_second_chunk_allowed(promise: Promise, options: Options) -> Bool {
  promise is :per_chunk(chunk) and options.allows_more_than(chunk)
}

// A pass needs a batch, and two for each bad sample, or three if a second chunk is allowed.
pub spec fn batches_for_pass(bad_samples: Int, promise: Promise, options: Options) -> Int {
  if is_second_chunk_allowed(promise, options) { 1 + 3 * bad_samples } else { 1 + 2 * bad_samples }
}

// The pair that can be told apart is there, and each bad sample is paired with a good one both ways
// round. If a second chunk is allowed, each is also put before a good one, which has to succeed.
pub spec fn is_enough_for_pass(
  planned: [Batch],
  good: [Size],
  bad: [Size],
  apart: Pair?,
  promise: Promise,
  options: Options,
) -> Bool {
  (if apart is some((one, other)) { has_pair(planned, one, other) })
    and (every sample in bad {
      any partner in good {
        has_pair(planned, partner, sample) and has_pair(planned, sample, partner)
      }
    })
    and if promise is :per_chunk(chunk) and is_second_chunk_allowed(promise, options) {
      every sample in bad {
        any batch in planned { tests_second_chunk(batch, chunk, sample, good) }
      }
    }
}

spec fn has_pair(planned: [Batch], one: Size, other: Size) -> Bool {
  any batch in planned {
    batch is [first, second] and first == one and second == other
  }
}

// Whether the batch starts with this sample, and its second chunk is just one good sample.
spec fn tests_second_chunk(batch: Batch, chunk: Length, sample: Size, good: [Size]) -> Bool {
  batch.size == chunk + 1 and batch[0] == sample and good.has(batch[chunk])
}

// Both samples are good, and at least one would be seen to be wrong with the other's answer.
pub spec fn are_apart<Answer: Equal>(
  solos: [Solo<Answer>],
  one: Int,
  other: Int,
  is_close: fn(Answer, Answer) -> Bool,
) -> Bool {
  solos.get(one) is some(:ok(alone))
    and solos.get(other) is some(:ok(answer))
    and answer != alone
    and not (is_close(answer, alone) and is_close(alone, answer))
}

pub spec fn has_good_pair_apart<Answer: Equal>(
  solos: [Solo<Answer>],
  is_close: fn(Answer, Answer) -> Bool,
) -> Bool {
  any one in 0..solos.size {
    any other in 0..solos.size { are_apart(solos, one, other, is_close) }
  }
}
