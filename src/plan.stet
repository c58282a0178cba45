// Chooses the batches to try. A batch is a list of indexes into the samples.

import random
import ./judge { Length, Promise }

pub data Options {
  // The lengths at which the function might split, pad or switch to another method. A promised
  // chunk length is tried as one too, whether or not it's listed.
  limits: List<Length> = [8, 10, 16, 25, 32, 50, 64, 100, 128, 256],
  // The longest batch that the function accepts. It's tried, and nothing longer is. Without it,
  // batches reach two and a half times the largest limit or the promised chunk length.
  max_length: Length? = none,
  // How many other samples each one is paired with, and are tried in place of its neighbors.
  partners: Length = 16,
  // How many more times a solo result or an example has to come out the same to be believed. At
  // 10, a coin toss gets a neighbor blamed for under one discrepancy in a million.
  repeats: Length = 10,
  seed: Int = 0,
}

pub type Batch = List<Size>

// `good` has the samples that succeed alone, from the smallest to the largest, and `bad` has those
// that fail. No batch is listed twice, and each has at least two items.
pub fn batches(good: [Size], bad: [Size], promise: Promise, options: Options) -> List<Batch> {
  require not good.is_empty()
  claim every batch in result { batch.size >= 2 }
  claim if options.max_length is some(longest) {
    every batch in result { batch.size <= longest }
  }

  // If a second chunk is allowed, each bad sample is in a batch whose second chunk is all good, and
  // so has to succeed.
  claim if promise is :per_chunk(chunk) and chunk < (options.max_length else chunk + 1) {
    every sample in bad {
      any batch in result {
        batch.size == chunk + 1 and batch[0] == sample and good.has(batch[chunk])
      }
    }
  }

  var rng = random.new(options.seed), planned = Set<Batch>()
  planned.extend(pairs_and_duplicates(good + bad, options.partners))
  planned.extend(uneven_sizes(good, bad))
  for length in lengths(promise, options) { planned.extend(of_length(length, good, bad, edit rng)) }
  if promise is :per_chunk(chunk) {
    length = min(chunk + 1, options.max_length else chunk + 1)
    planned.extend(led_by_each_bad_sample(length, good, bad))
  }

  planned.keys().filter(batch => is_allowed(batch.size, options))
}

fn is_allowed(length: Int, options: Options) -> Bool {
  length >= 2 and not (options.max_length is some(longest) and length > longest)
}

fn pairs_and_duplicates(samples: [Size], partners: Length) -> List<Batch> {
  var planned = List<Batch>()
  for at, sample in samples {
    planned.push([sample, sample])
    for distance in 1..=min(partners, samples.size - 1) {
      partner = samples[(at + distance) % samples.size]
      for (first, second) in [(sample, partner), (partner, sample)] {
        planned.push([first, second])
        planned.push([first, first, second])
        planned.push([first, second, first])
      }
    }
  }

  planned
}

// Padding and sorting do the most where items differ the most in size.
fn uneven_sizes(good: [Size], bad: [Size]) -> List<Batch> {
  require not good.is_empty()

  var planned: List<Batch> = [good, good.reversed(), good + bad, bad + good]
  for extreme in [good[0], good[good.size - 1]] {
    for sample in good + bad {
      planned.push([extreme, sample])
      planned.push([sample, extreme])
    }
  }

  planned
}

// All the short lengths, those around one and two full chunks, and one that ends in half a chunk.
fn lengths(promise: Promise, options: Options) -> List<Int> {
  var limits = options.limits
  if promise is :per_chunk(length) { limits.push(length) }

  var wanted: List<Int> = [3, 4, 5, 6, 7]
  for limit in limits {
    for full in [Int(limit), 2 * limit] { wanted.extend([full - 1, full, full + 1]) }
    wanted.push(2 * limit + limit / 2)
  }

  if options.max_length is some(longest) { wanted.extend([longest - 1, longest]) }
  Set.of(wanted).keys().filter(length => is_allowed(length, options)).sorted()
}

fn of_length(length: Length, good: [Size], bad: [Size], edit rng: random.Rng) -> List<Batch> {
  require not good.is_empty()

  // Taking turns gives the fewest duplicates, but it would hide chunks that change places if their
  // length is a multiple of the number of samples. A random draw doesn't.
  varied = in_turn(good, length)
  var planned: List<Batch> = [
    varied,
    drawn(good, length, edit rng),
    List.filled(length, good[0]),
    List.filled(length, good[good.size - 1]),
  ]

  if bad.is_empty() { return planned }
  planned.push(in_turn(bad, length))
  planned.push(drawn(good + bad, length, edit rng))

  // At the lengths around a limit, these positions fall on both sides of a chunk's edge.
  for position in [0, length / 2, length - 1] {
    var batch = varied
    batch[position] = bad[rng.below(bad.size)]
    planned.push(batch)
  }

  planned
}

// A failure may spread too far for just one kind of bad item, and `of_length` picks those at
// random. A pair shows that under the other promises, but with chunks it takes a second chunk.
fn led_by_each_bad_sample(length: Length, good: [Size], bad: [Size]) -> List<Batch> {
  require not good.is_empty()

  varied = in_turn(good, length)
  bad.map(sample => [sample] + varied[1..])
}

// A batch in which the samples take turns.
pub fn in_turn(samples: [Size], length: Size) -> Batch {
  require not samples.is_empty()

  List.filled_by(length, at => samples[at % samples.size])
}

fn drawn(samples: [Size], length: Size, edit rng: random.Rng) -> Batch {
  require not samples.is_empty()

  List.filled_by(length, _ => samples[rng.below(samples.size)])
}
