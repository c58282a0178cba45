// The settings that govern a whole check.

pub type Length = Size where it >= 1

pub data Options {
  // The lengths at which the function might split, pad or switch to another method. A promised
  // chunk length is tried as one too, whether or not it's listed.
  limits: List<Length> = [8, 10, 16, 25, 32, 50, 64, 100, 128, 256],
  // The longest batch that the function accepts. It's tried, and nothing longer is. Without it,
  // batches reach two and a half times the largest limit or the promised chunk length.
  max_length: Length? = none,
  // The most times that the function may be called, for whatever purpose. A check that needs more
  // is cut short.
  max_calls: Length? = none,
  // How many other samples each one is paired with, and are tried in place of its neighbors.
  partners: Length = 16,
  // How many more times a solo result or an example has to come out the same to be believed. At
  // 10, a coin toss gets a neighbor blamed for under one discrepancy in a million.
  repeats: Length = 10,
  seed: Int = 0,
}

// Whether a batch of this length may be planned.
pub fn is_allowed(length: Int, options: Options) -> Bool {
  length >= 2 and not (options.max_length is some(longest) and length > longest)
}

// Whether a batch may have more items than this. Claims say it apart from `is_allowed`, so that a
// slip there can't change them too.
internal spec fn Options.allows_more_than(self, length: Int) -> Bool {
  length < (@max_length else length + 1)
}
