// README.md's examples, and the reports and numbers that it shows.
import batchcheck { Entry, Identified, Options, Outcome }
import ./subjects { imports, rows_up_to }

fn length(word: Str) -> Outcome<Int> {
  if word.is_empty() { :failed("empty word") } else { :ok(word.size) }
}

// This sorts the words, and forgets to put the outcomes back in order.
fn lengths(words: [Text]) -> List<Outcome<Int>> { words.sorted().map(length) }

test "the first example gives the report that's shown, and passes without the sort" {
  samples: List<Text> = ["ox", "heron", "albatross", ""]
  expect batchcheck.check(samples, :per_item, lengths).problems() == """
    325 of 498 batches went wrong (samples: 3 good, 1 bad).

    Permutation in 325 batches: an item's answer isn't the one that it gets alone.
    The outcomes are the solo results, in another order.
      #  item     alone  in this batch
      0  "ox"     2      5
      1  "heron"  5      2
    """
  expect batchcheck.check(samples, :per_item, words => words.map(length)).problems() == ""
}

test "without the sort and under a cap, the first example gives the report that's shown" {
  samples: List<Text> = ["ox", "heron", "albatross", ""]
  report =
    batchcheck.check(samples, :per_item, words => words.map(length), Options { max_calls: 100 })
  expect "{report}" == """
    0 of 56 batches went wrong (samples: 3 good, 1 bad).
    Stopped at the cap of 100 calls.
    """
}

// The length of each batch that a correct function is given.
fn batch_lengths(samples: [Int], options: Options) -> List<Size> {
  var given = List<Size>()
  report = batchcheck.check(samples, :per_item, batch => {
    given.push(batch.size)
    imports(batch)
  }, options)

  expect report.is_independent()
  given
}

test "a correct function gets as far under each cap as the table says" {
  (good, at_200, at_400, calls) = each((3, 11, 99, 601), (8, 3, 10, 876))
  expect batch_lengths(rows_up_to(good), Options { max_calls: 200 }).max() == at_200
  expect batch_lengths(rows_up_to(good), Options { max_calls: 400 }).max() == at_400
  expect batch_lengths(rows_up_to(good), Options {}).size == calls
}

// Lists the messages that were sent, and then those that weren't.
fn send_all(messages: [Identified<Text>]) -> List<Entry<Int>> {
  var sent = List<Entry<Int>>(), refused = List<Entry<Int>>()
  for message in messages {
    if message.item.is_empty() {
      refused.push(Entry { label: message.id, outcome: :failed("empty message") })
    } else {
      sent.push(Entry { label: message.id, outcome: :ok(message.item.size) })
    }
  }

  sent + refused
}

test "send_all treats each message as it would alone" {
  samples: List<Text> = ["ox", "heron", "albatross", ""]
  report = batchcheck.check_by_id(samples, :per_item, send_all)
  expect report.problems() == ""
}

fn send_padded(messages: [Identified<Text>]) -> List<Entry<Int>> {
  var entries = send_all(messages)
  if entries.size > 8 {
    entries.grow_to(entries.size.round_up(8), Entry { label: "pad", outcome: :ok(0) })
  }

  entries
}

test "padding that's left in the reply gives the report that's shown" {
  samples: List<Text> = ["ox", "heron", "albatross", ""]
  expect batchcheck.check_by_id(samples, :per_item, send_padded).problems() == """
    279 of 498 batches went wrong (samples: 3 good, 1 bad).

    Size effect in 279 batches: an entry has a label that wasn't sent.
    In a batch of 9, replacing items didn't put the reply right.
      #    label  item         alone  in this batch
      0    "9"    "ox"         2      2
      ...
      8    "1"    "albatross"  9      9
    Stray labels: "pad"
    """
}

const birds: List<Text> = ["albatross", "heron", "wren"]

// Returns the rows that it finds, in the table's order.
fn find_birds(ids: [Int]) -> List<Entry<Text>> {
  var rows = List<Entry<Text>>()
  for id, name in birds {
    if ids.has(id) { rows.push(Entry { label: "{id}", outcome: :ok(name) }) }
  }

  rows
}

test "find_birds treats each id as it would alone" {
  ids = [2, 0, 1, 99]
  report =
    batchcheck.check_by_key(ids, :per_item, id => "{id}", find_birds, absent: :failed("not found"))
  expect report.problems() == ""
}
