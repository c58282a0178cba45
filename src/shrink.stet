// Cuts a batch down while it still shows the same fault.

import ./bench { Trial }
import ./budget { OutOfCalls }
import ./judge { Promise }
import ./options { Length }

// A fault that needs a long batch survives no cut, and trying every place would take a call for
// each item. This many still tries every place in a short batch.
const cuts_per_width = 8

// Paring takes a call for each sample, chunk or item, and those calls are long where there are
// many. So it skips any of the three that a batch has more of than this.
const most_parts = 1000

// Returns a trial that's no longer than the given one, and still passes `shows_fault`. If the
// calls run out, that's the smallest so far.
pub fn shrink<Item: Owned + Copy, Answer: Owned + Copy + Equal>(
  take trial: Trial<Item, Answer>,
  submit: fn([Size]) -> Trial<Item, Answer> fails OutOfCalls,
  shows_fault: fn(Trial<Item, Answer>) -> Bool,
) -> Trial<Item, Answer> {
  claim result.batch.size <= old trial.batch.size

  var smallest = trial
  loop {
    invariant smallest.batch.size <= old trial.batch.size
    decreases smallest.batch.size

    size_before = smallest.batch.size
    for width in reverse widths(size_before) {
      invariant smallest.batch.size <= size_before

      while cut(smallest.batch, width, submit, shows_fault) is some(smaller) {
        invariant smallest.batch.size <= size_before
        decreases smallest.batch.size

        smallest = smaller
      }
    }

    if smallest.batch.size == size_before { return smallest }
  }
}

// The powers of two below a length. Cutting by these can keep a length odd, or a multiple of eight,
// where halving it wouldn't.
fn widths(length: Size) -> List<Size> {
  var found = List<Size>(), width = 1
  while width < length {
    found.push(width)
    width *= 2
  }

  found
}

// Looks for a run of `width` items that the fault doesn't need. The runs that it tries are spread
// evenly from one end of the batch to the other.
fn cut<Item: Owned + Copy, Answer: Owned + Copy + Equal>(
  batch: [Size],
  width: Size,
  submit: fn([Size]) -> Trial<Item, Answer> fails OutOfCalls,
  shows_fault: fn(Trial<Item, Answer>) -> Bool,
) -> Trial<Item, Answer>? {
  remaining = batch.size - width
  if remaining < 1 { return none }

  gaps = min(remaining, cuts_per_width - 1)
  for step in reverse 0..gaps + 1 {
    start = remaining * step / gaps
    trial = submit(batch[..start] + batch[start + width..]) catch OutOfCalls(_) { return none }
    if shows_fault(trial) { return trial }
  }

  none
}

// Tries leaving out all the copies of each sample, then each promised chunk, and then each item.
// That finds what `shrink` can't, where the items that a fault needs are scattered among others,
// but it takes far more calls. If they run out, it returns the smallest so far.
pub fn pare<Item: Owned + Copy, Answer: Owned + Copy + Equal>(
  take trial: Trial<Item, Answer>,
  submit: fn([Size]) -> Trial<Item, Answer> fails OutOfCalls,
  shows_fault: fn(Trial<Item, Answer>) -> Bool,
) -> Trial<Item, Answer> {
  claim result.batch.size <= old trial.batch.size

  var smallest = trial
  for part in parts(smallest.batch, smallest.promise) {
    invariant smallest.batch.size <= old trial.batch.size

    rest = without(smallest.batch, part)
    if rest.is_empty() or rest.size == smallest.batch.size { continue }
    smaller = submit(rest) catch OutOfCalls(_) { break }
    if shows_fault(smaller) { smallest = smaller }
  }

  smallest
}

// Something to leave out of a batch: all the copies of a sample, or a run of items with its start
// and its width.
type Part = copies_of(Size) | run(Size, Length)

// The runs are listed from the end, so that leaving one out doesn't move those still to be tried.
fn parts(batch: [Size], promise: Promise) -> List<Part> {
  var found = List<Part>()
  samples = Set.of(batch).keys()
  if samples.size <= most_parts { found += samples.map(sample => Part.copies_of(sample)) }

  // Leaving out less than a whole chunk moves the later items into other chunks.
  chunk: Length = if promise is :per_chunk(length) { length } else { 1 }
  for width in Set<Length>.of([chunk, 1]) {
    count = batch.size.ceil_div(width)
    if count > most_parts { continue }
    for at in reverse 0..count { found.push(:run(at * width, width)) }
  }

  found
}

// Earlier parts may have taken this one with them, and then the batch comes back as it is.
fn without(batch: [Size], part: Part) -> List<Size> {
  claim result.size <= batch.size

  match part {
    :copies_of(sample) => batch.filter(other => other != sample)
    :run(start, width) => batch.first_items(start) + batch[min(start + width, batch.size)..]
  }
}
