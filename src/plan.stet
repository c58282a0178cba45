// Chooses the batches to try. They're run in five stages:
// 1. the opening, which is what a pass needs;
// 2. pairs, triples and other batches in which the samples meet;
// 3. batches of each length that the limits call for;
// 4. long batches in which a bad sample is alone in its chunk; and
// 5. two batches that are nearly all bad, and as long as any.

import random
import ./batch { bad_at_start, Batch, in_turn }
import ./judge { Promise }
import ./options { is_allowed, Length, Options }
import ./opening { Pair }

// `good` has the samples that succeed alone, from the smallest to the largest, and `bad` has those
// that fail. `apart` is two good ones whose answers can be told apart, if there are any. No batch
// is listed twice, and each has at least two items.
pub fn batches(
  good: [Size],
  bad: [Size],
  apart: Pair?,
  promise: Promise,
  options: Options,
) -> List<Batch> {
  require not good.is_empty()
  claim every batch in result { batch.size >= 2 }
  claim options.max_length == 1 or not result.is_empty()
  claim if options.max_length is some(longest) {
    every batch in result { batch.size <= longest }
  }

  // Each bad sample is put on both sides of each limit that a batch may pass, among good ones.
  claim every limit in options.limits {
    if options.allows_more_than(limit) { has_bad_at_each_end(result, limit + 1, good, bad) }
  }

  // What a pass needs comes first, so it's run under any cap that allows a pass.
  spec fewest = opening.fewest_batches(bad.size, promise, options)
  claim if options.max_length != 1 {
    result.size + 1 >= fewest
      and opening.is_enough_for_pass(result.first_items(fewest), good, bad, apart, promise, options)
  }

  if options.max_length == 1 { return [] }

  var limits = options.limits
  if promise is :per_chunk(chunk) { limits.push(chunk) }
  lengths = lengths_called_for(limits, options)

  first = opening.batches(good, bad, apart, promise, options)
  var later = Set<Batch>()
  later.extend(meetings(good, bad, options.partners))
  later.extend(of_each_length(lengths, good, bad, options.seed))
  lone = lone_bad_items(limits, lengths.last(), good, bad, promise, options)
  later.extend(lone)
  later.extend(mostly_bad(longest_planned(later, options), good, bad, promise))
  planned = joined(first, later, options)

  // The batches of stage 4 are all kept, and they meet the claim on limits.
  prove every batch in lone {
    if is_allowed(batch.size, options) { planned.has(batch) }
  }

  prove every limit in limits {
    if is_allowed(limit + 1, options) { has_bad_at_each_end(planned, limit + 1, good, bad) }
  }

  planned
}

// All the short lengths, those around one and two full chunks, and one that ends in half a chunk.
fn lengths_called_for(limits: [Length], options: Options) -> List<Int> {
  var wanted: List<Int> = [3, 4, 5, 6, 7]
  for limit in limits {
    for full in [Int(limit), 2 * limit] { wanted.extend([full - 1, full, full + 1]) }
    wanted.push(2 * limit + limit / 2)
  }

  if options.max_length is some(longest) { wanted.extend([longest - 1, longest]) }
  Set.of(wanted).keys().filter(length => is_allowed(length, options)).sorted()
}

// The first batches, and then those of the later ones that are allowed and new.
fn joined(take first: List<Batch>, take later: Set<Batch>, options: Options) -> List<Batch> {
  claim result.starts_with(old first)
  claim every batch in result { (old first).has(batch) or is_allowed(batch.size, options) }
  claim every batch in old later {
    if is_allowed(batch.size, options) { result.has(batch) }
  }

  opened = Set.of(first)
  var rest = later.keys()
  rest.retain(batch => is_allowed(batch.size, options) and not opened.has(batch))
  first + rest
}

// Stage 2: the samples meet each other.
fn meetings(good: [Size], bad: [Size], partners: Length) -> List<Batch> {
  require not good.is_empty()
  claim any batch in result { batch.size == 2 }

  pairs_and_duplicates(good + bad, partners) + uneven_sizes(good, bad)
}

fn pairs_and_duplicates(samples: [Size], partners: Length) -> List<Batch> {
  claim samples.is_empty() or (result.size > 0 and result[0].size == 2)

  var planned = List<Batch>()
  for at, sample in samples {
    planned.push([sample, sample])
    for distance in 1..=min(partners, samples.size - 1) {
      partner = samples[(at + distance) % samples.size]
      for (first, second) in [(sample, partner), (partner, sample)] {
        planned.push([first, second])
        planned.push([first, first, second])
        planned.push([first, second, first])
      }
    }
  }

  planned
}

// Padding and sorting do the most where items differ the most in size.
fn uneven_sizes(good: [Size], bad: [Size]) -> List<Batch> {
  require not good.is_empty()

  var planned: List<Batch> = [good, good.reversed(), good + bad, bad + good]
  for extreme in [good[0], good[good.size - 1]] {
    for sample in good + bad {
      planned.push([extreme, sample])
      planned.push([sample, extreme])
    }
  }

  planned
}

// Stage 3: each length is tried, from the shortest up.
fn of_each_length(lengths: [Int], good: [Size], bad: [Size], seed: Int) -> List<Batch> {
  require not good.is_empty()

  var rng = random.new(seed), planned = List<Batch>()
  for length in lengths { planned += of_length(length, good, bad, edit rng) }
  planned
}

fn of_length(length: Length, good: [Size], bad: [Size], edit rng: random.Rng) -> List<Batch> {
  require not good.is_empty()

  // Taking turns gives the fewest duplicates, but it would hide chunks that change places if their
  // length is a multiple of the number of samples. A random draw doesn't.
  varied = in_turn(good, length)
  var planned: List<Batch> = [
    varied,
    drawn(good, length, edit rng),
    List.filled(length, good[0]),
    List.filled(length, good[good.size - 1]),
  ]

  if bad.is_empty() { return planned }
  planned.push(in_turn(bad, length))
  planned.push(drawn(good + bad, length, edit rng))

  // At the lengths around a limit, these positions fall on both sides of a chunk's edge.
  for position in [0, length / 2, length - 1] {
    var batch = varied
    batch[position] = bad[rng.below(bad.size)]
    planned.push(batch)
  }

  planned
}

fn drawn(samples: [Size], length: Size, edit rng: random.Rng) -> Batch {
  require not samples.is_empty()

  List.filled_by(length, _ => samples[rng.below(samples.size)])
}

// Stage 4: each bad sample is alone in a chunk. A long batch may mishandle just one kind of bad
// item. `of_length` only picks some at random, and where it mixes them, the failure of one can hide
// what another did. So each gets batches of its own, in the first chunk and in the last.
fn lone_bad_items(
  limits: [Length],
  longest_called_for: Int?,
  good: [Size],
  bad: [Size],
  promise: Promise,
  options: Options,
) -> List<Batch> {
  require not good.is_empty()
  claim every limit in limits {
    if is_allowed(limit + 1, options) { has_bad_at_each_end(result, limit + 1, good, bad) }
  }

  var planned = List<Batch>()
  for limit in limits {
    if is_allowed(limit + 1, options) { planned += bad_at_each_end(limit + 1, good, bad) }
  }

  // This length is past any limit that the tester didn't know of, if any of the lengths is.
  if longest_called_for is some(length) { planned += bad_at_each_end(length, good, bad) }

  if opening.tested_chunk(promise, options) is some(chunk) {
    planned += bad_in_two_chunks(chunk, good, bad)
  }

  planned
}

fn bad_at_each_end(length: Length, good: [Size], bad: [Size]) -> List<Batch> {
  require not good.is_empty()
  claim has_bad_at_each_end(result, length, good, bad)

  varied = in_turn(good, length)
  bad_at_start(length, good, bad) + bad.map(sample => varied[..length - 1] + [sample])
}

// A reason that's taken from another chunk shows where a bad item is the only one in its own, and
// that seldom happens by chance. So each bad sample starts a first chunk of good ones, and the next
// bad sample is the second chunk.
fn bad_in_two_chunks(chunk: Length, good: [Size], bad: [Size]) -> List<Batch> {
  require not good.is_empty()

  if bad.size < 2 { return [] }
  between = in_turn(good, chunk - 1)
  List.filled_by(bad.size, at => [bad[at]] + between + [bad[(at + 1) % bad.size]])
}

// Stage 5: nearly every item is bad. A function may give up once it has met too many bad items, and
// only a good item that has to succeed shows that. So these have as many bad ones as leave one
// such, at the end or at the start. Where chunks are promised, its whole chunk has to be good.
fn mostly_bad(length: Size, good: [Size], bad: [Size], promise: Promise) -> List<Batch> {
  require not good.is_empty()

  chunk = if promise is :per_chunk(promised) { promised } else { 1 }
  if bad.is_empty() or length <= chunk { return [] }

  last_chunk = (length - 1) % chunk + 1
  [
    in_turn(bad, length - last_chunk) + in_turn(good, last_chunk),
    in_turn(good, chunk) + in_turn(bad, length - chunk),
  ]
}

// With many samples, a batch of them all may be longer than any that the limits call for. The last
// stage has to match it, to find each limit on bad items that a length which was tried could show.
fn longest_planned(planned: Set<Batch>, options: Options) -> Size {
  var longest: Size = 0
  for batch in planned {
    if is_allowed(batch.size, options) { longest = max(longest, batch.size) }
  }

  longest
}

// The rest are words for the claims.

// Whether each bad sample starts one batch of this length and ends another, with good ones beside
// it.
spec fn has_bad_at_each_end(planned: [Batch], length: Int, good: [Size], bad: [Size]) -> Bool {
  every sample in bad {
    (any batch in planned { is_lone_at(batch, length, 0, sample, good) })
      and (any batch in planned { is_lone_at(batch, length, length - 1, sample, good) })
  }
}

// Whether the batch has this length, the sample at this position, and good samples at the others.
spec fn is_lone_at(batch: Batch, length: Int, position: Int, sample: Size, good: [Size]) -> Bool {
  batch.size == length and every at, each in batch {
    if at == position { each == sample } else { good.has(each) }
  }
}
