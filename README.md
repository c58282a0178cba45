# batchcheck
This package checks that a bulk function treats each item as it would alone. Bulk functions sort, pad, deduplicate and split their inputs, and each of those tricks can mix up the answers.

You give it your function, some sample items and a promise about what fails along with a bad item. It runs each sample alone, and then in batches with duplicates, bad items, uneven sizes and lengths around internal limits. If a batch goes wrong, it tells you the cause and shows a small example.

## Run a first check
Add this folder to your project with `stet add DIR local/batchcheck`. Put this in a file such as tests/lengths.tests, and run `stet test`:

```stet
import local/batchcheck { Outcome }

fn length(word: Str) -> Outcome<Int> {
  if word.is_empty() { :failed("empty word") } else { :ok(word.size) }
}

// This sorts the words, and forgets to put the outcomes back in order.
fn lengths(words: [Text]) -> List<Outcome<Int>> { words.sorted().map(length) }

test "lengths treats each word as it would alone" {
  samples: List<Text> = ["ox", "heron", "albatross", ""]
  report = batchcheck.check(samples, :per_item, lengths)
  expect report.problems() == ""
}
```

The function returns `:ok(answer)` or `:failed(reason)` for each item, in order. The empty word is a *bad* sample, which means that it fails alone. `:per_item` promises that no other item fails with it.

## Read the report
`report.problems()` is empty for a pass. This test fails until you take out the `sorted()`, and the report says why:

```
325 of 498 batches went wrong (samples: 3 good, 1 bad).

Permutation in 325 batches: an item's answer isn't the one that it gets alone.
The outcomes are the solo results, in another order.
  #  item     alone  in this batch
  0  "ox"     2      5
  1  "heron"  5      2
```

The first line counts the batches. Then comes one *finding* for each sort of discrepancy, and one bug can lead to several. A finding gives its cause, its symptom and the smallest example that was found. The table puts what each item gets alone, its *solo result*, beside what it got in that batch. Positions count from 0.

| Cause | Meaning |
|-|-|
| `:permutation` | The outcomes are exactly the solo results, in another order |
| `:shift(shift)` | From item `shift.from` on, the outcomes are `shift.places` late, or early if that's negative |
| `:neighbor_effect(blame)` | Item `blame.victim` is wrong, but is right in `blame.restored`, the same batch with item `blame.neighbor` replaced. A failure that spreads too far is one of these, with the symptom `:needless_failure` |
| `:size_effect(effect)` | Item `effect.victim` is wrong at this length among all the neighbors that were tried |
| `:miscount` | An item doesn't get exactly one outcome even alone |
| `:broken_promise` | Items succeed that were promised to fail with a bad one |
| `:unrepeatable` | The same batch is sometimes right and sometimes wrong, or is wrong for different items |
| `:unexplained` | The batch went wrong, and [`max_calls`](#limit-the-cost) ran out before the cause was found |

A pass is evidence about the batches that were tried, and no proof that your function is right.

demo/main.stet has a function with each of the first four faults. Build it with `stet build demo/main.stet -o tmp/demo`, and run tmp/demo.

## Check your own function
`check(samples, promise, run, options, size_of, is_close)` needs only its first three arguments.

**The samples** work best if they have different answers and sizes, and some are bad. A limit that applies after deduplication is only reached if you give more samples than that. A limit on the number of bad items is found whenever the longest batch that's tried can show it.

**The promise** says which items fail along with a bad one. Those have to fail, and all the others have to get their solo results.

| Promise | What fails with a bad item |
|-|-|
| `:per_item` | Nothing else |
| `:stops_at_first_failure` | Every later item |
| `:per_chunk(n)` | Its chunk, when the batch is cut into chunks of n |
| `:all_or_nothing` | The whole batch |

**`run`** is your function, or a closure that adapts it, and it may use ports. If the call itself fails, that counts as a failure of each item.
- The reasons in outcomes are compared, so leave out anything that depends on the batch or the call, such as an item's position or a request number.
- With ten samples and the default options, it's called about a thousand times if it's right, and up to tens of thousands if it isn't. If it changes anything, start each call from the same state.
- A panic ends the check. To have it count as a failed call, wrap the call in `tasks.isolated`.

**The options** are written as in `batchcheck.Options { limits: [500] }`.

| Option | Default | Meaning |
|-|-|-|
| `limits` | 8, 10, 16, 25, 32, 50, 64, 100, 128, 256 | Lengths at which the function might split or pad. Each is tried, as are its double, one either side of both, and two and a half times it. A promised chunk length is always added |
| `max_length` | none | The longest batch that the function accepts. It's tried, and nothing longer is, whatever the limits and the promise |
| `max_calls` | none | The most times that the function is called, for whatever purpose. It's at least 1. A check that needs more is cut short |
| `partners` | 16 | How many other samples each one is paired with, and are tried in place of its neighbors |
| `repeats` | 10 | How many more times a solo result or an example has to come out the same |
| `seed` | 0 | Chooses the random batches |

**`size_of: word => word.size`** ranks the good samples, so that the smallest and the largest meet all the others. Without it, they're taken to be listed from small to large.

**`is_close: (answer, alone) => (answer - alone).abs() < 0.001`** allows for rounding. An answer that's close to a solo answer is treated, and shown, as that answer. An equal one always counts as close.

### If the check is refused
A check fails, in place of a report, if its verdict would mean nothing.

| Failure | Why |
|-|-|
| `UnstableSample` | A solo result varies or is NaN. A solo call that fails as a whole only has to fail each time, so its reason may have a request number in it |
| `TooFewGoodSamples` | Fewer than two samples succeed alone |
| `BlindCheck.no_batch` | `max_length` is 1 |
| `BlindCheck.samples_alike` | No sample is bad, and every answer is equal or close to every other. So a validator needs a bad sample |
| `BlindCheck.too_few_calls` | `max_calls` is [too low for a pass](#limit-the-cost) |

`BlindCheck` only takes the place of a pass, so a check that has findings still returns them.

## Replies by id or by key
Choose the check by how your function says whose an outcome is. Don't line the reply up yourself, since that hides items that were answered twice, lost or invented.

| Check | Use it when your function | For example |
|-|-|-|
| `check` | returns one outcome for each item, in order | a model that scores a list of texts |
| `check_by_id` | takes an id of yours with each item, and echoes it | a queue that lists its successes and then its failures |
| `check_by_key` | answers each distinct item once, under a key that's part of the item | a lookup that returns rows in any order |

With the last two, `run` fails as a whole or returns *entries*, in any order. Each is an `Entry { label, outcome }`, and labels are text, compared exactly. Everything above still applies, and a promise speaks of the order in which the items were sent.

**By id,** `check_by_id(samples, promise, run, options, size_of, is_close, absent)` gives `run` each item with an id of its own. In a batch of n they count down from "n" to "1", which catches a function that keeps the order and numbers its entries itself. One that takes its items last to first and numbers them from 1 gets the right ids by chance, and passes.

```stet
import local/batchcheck { Entry, Identified }

// Lists the messages that were sent, and then those that weren't.
fn send_all(messages: [Identified<Text>]) -> List<Entry<Int>> {
  var sent = List<Entry<Int>>(), refused = List<Entry<Int>>()
  for message in messages {
    if message.item.is_empty() {
      refused.push(Entry { label: message.id, outcome: :failed("empty message") })
    } else {
      sent.push(Entry { label: message.id, outcome: :ok(message.item.size) })
    }
  }

  sent + refused
}

test "send_all treats each message as it would alone" {
  samples: List<Text> = ["ox", "heron", "albatross", ""]
  report = batchcheck.check_by_id(samples, :per_item, send_all)
  expect report.problems() == ""
}
```

**By key,** `check_by_key(samples, promise, key_of, run, options, size_of, is_close, absent)` gives `run` just the items. Copies of a sample share a key, and one entry answers them all.

```stet
import local/batchcheck { Entry }

const birds: List<Text> = ["albatross", "heron", "wren"]

// Returns the rows that it finds, in the table's order.
fn find_birds(ids: [Int]) -> List<Entry<Text>> {
  var rows = List<Entry<Text>>()
  for id, name in birds {
    if ids.has(id) { rows.push(Entry { label: "{id}", outcome: :ok(name) }) }
  }

  rows
}

test "find_birds treats each id as it would alone" {
  ids = [2, 0, 1, 99]
  report =
    batchcheck.check_by_key(ids, :per_item, id => "{id}", find_birds, absent: :failed("not found"))
  expect report.problems() == ""
}
```

Before any call, `check_by_key` fails with `PromiseNeedsIds` if the promise is any `:per_chunk` or `:stops_at_first_failure`, since two copies could be due different outcomes. Otherwise it fails with `RepeatedKey` if two samples have the same key.

**`absent`** is the outcome that your function means by leaving an item out, such as `:failed("not found")` for a lookup, or `:ok(0)` for a service that lists only its failures. An item with no entry is then judged and shown as if it had one with that outcome, alone and in batches.

If each label that was sent has one entry, and there are no others, the reply is put in the order sent and judged as one by position is. Any other reply is a *mismatch*. It's never called a permutation or a shift, and has some of these symptoms:

| Symptom | The item |
|-|-|
| `:missing` | has no entry, and you gave no `absent` |
| `:doubled` | has several entries, even if they agree |
| `:stray` | would otherwise be right, but the reply has an entry whose label wasn't sent |

A missing or doubled item doesn't make the others wrong. A sample that has any of the three alone is a `:miscount`. If it's only missing, it goes in the batches as a bad sample, and otherwise it's left out of them.

The text shows the labels, and up to five different stray ones. For example, this function leaves its padding in a long reply:

```stet
fn send_padded(messages: [Identified<Text>]) -> List<Entry<Int>> {
  var entries = send_all(messages)
  if entries.size > 8 {
    entries.grow_to(entries.size.round_up(8), Entry { label: "pad", outcome: :ok(0) })
  }

  entries
}
```

Checking it in place of `send_all` gives this report:

```
279 of 498 batches went wrong (samples: 3 good, 1 bad).

Size effect in 279 batches: an entry has a label that wasn't sent.
In a batch of 9, replacing items didn't put the reply right.
  #    label  item         alone  in this batch
  0    "9"    "ox"         2      2
  ...
  8    "1"    "albatross"  9      9
Stray labels: "pad"
```

## Limit the cost
For a quick check at a known cost, pass `batchcheck.Options { max_calls: 100 }`. Every call counts, including solo calls, repeats, and those that shrink or confirm an example. When they run out, the check reports on the batches that it has judged. Without its sort, the first example then gives this report:

```
0 of 56 batches went wrong (samples: 3 good, 1 bad).
Stopped at the cap of 100 calls.
```

That's still a pass, and `report.is_cut_short()` says whether it happened. To choose a cap, go by where the calls are spent:
1. Each sample is run alone 1 + `repeats` times, which is 55 calls for five samples.
2. The *opening* comes next, at one call for each batch. It starts with two good samples whose answers can be told apart, if there are two such. Then each bad sample is paired with a good one, in both orders. If you promise chunks and `max_length` allows a second, each bad sample is then put in a first chunk, before a good one.
3. Pairs and triples follow, and then longer and longer batches, so **a low cap misses faults that need a long one.** Run an uncapped check now and then, or list just your own `limits` to reach them sooner.
4. Each wrong batch takes more calls before the next is tried, typically a few dozen for a neighbor or size effect.

A pass needs a cap that covers the solo calls, one batch, and two for each bad sample, or three with a second chunk. With the default options, a correct function gets this far:

| Samples | Lowest cap that passes | Longest batch at a cap of 200 | At 400 | Calls for the whole check |
|-|-|-|-|-|
| 3 good, 2 bad | 60 | 11 | 99 | 601 |
| 8 good, 2 bad | 115 | 3 | 10 | 876 |

A correct function's whole check takes the solo calls plus `report.batches()`, so a cap of that many misses nothing while it's right.

If the calls run out while a wrong batch is being looked into, that's still a finding, with the smallest example so far. Its cause is `:unexplained` if finding one needed more calls, and earlier findings keep theirs. A higher cap explains that batch, but usually leaves a later one unexplained, perhaps with the same example as a finding that has a cause. So mend the findings that have causes first, or check without a cap.

**A cap doesn't limit memory,** which grows with the longest batch and the largest sample. With a handful of samples, a `max_length` of 1,000,000 took 356 MB under a cap of 100, and one sample of 1 MB took 615 MB with the default options. A promise of `:per_chunk(n)` leads to batches of two and a half times n, so chunks of a million take over 1.5 GB. To shorten those, set `max_length` to n + 1. Keep it above n if you can, since only a second chunk shows a failure that spreads past the first.

## Finer points
**Reading a report in code.** `report.is_independent()` says whether the function passed, and `report.untried_samples` counts any that the cap left no call for. Each of `report.findings` has a `cause`, a `symptom`, the number of `batches` that showed it, and an `example`. An example has its `items`, their `solos` and `symptoms`, and the `reply`. By id or by key, it also has `labels` and `strays()`, and its reply has the outcomes in the order sent, or else is `:mismatched`, with what each item `received`.

**The text** is `"{report}"`, even for a pass. A reason is shown in quotes if it's empty, or begins or ends with white space. If your items or answers can't be interpolated, call `report.describe(show_item, show_answer)`.

**A reason may be shared, but not moved.** Items that have to fail may give any reason, such as "rolled back" or that of one bad item among them. Under `:per_chunk` and `:all_or_nothing`, that includes the bad item itself. But a bad item that fails with another reason than its own has the symptom `:wrong_reason` if:
- some item in the batch gives its solo reason, and no item that has that solo reason gives it; or
- chunks are promised, it's the only bad item in its chunk, and it gives the solo reason of another item in the batch.

Neither applies to a call that fails as a whole. A sample whose solo call fails as a whole has no reason of its own, so its reason can be moved unseen.

**The searches have limits.** Unless the calls run out, no single item can be left out of an example of up to 1,000 without losing its fault. A longer one may have items that play no part, and some quite different batch may be shorter. If a size effect's example has at most 8 items, and you have no more good samples than `partners`, then no good sample in place of one neighbor puts its victim right. With a longer example or more samples, one might.

## What's proved, and what's only tested
In short, these things are proved:
- Each item of a batch is judged right or wrong by the rules above, and your function only passes if every batch that was judged came out right.
- A check keeps to `max_length` and `max_calls`, and never passes without having tried a batch.
- Every finding's example went wrong, and it bears out any permutation, shift or neighbor that's blamed.

It's only tested that the batches expose the usual bugs, that the best cause is named, that the examples are small and that the text is right.

The proofs are for items and answers of type Int, whatever the function replies, even if that changes from call to call. They hold by position, by id and by key, unless they say which. They assume that `is_close` always gives the same verdict on the same two answers, and `key_of` the same key for an item.

### Proved
**The calls**
- Your function is never given an empty batch, or one longer than `max_length`.
- A check that returns or is refused has called it no more than `max_calls` times. A report is only cut short once exactly that many calls have been made.
- Given two good samples, every planned batch is run, unless the report is cut short. A whole report counts the planned batches, and one more for each sample.
- The plan puts each bad sample at the start of one batch of good ones and at the end of another, at one past each of your `limits`, if `max_length` allows that.

**The refusals**
- A check by key fails with `PromiseNeedsIds` and `RepeatedKey` exactly as described above, and your function is then never called. `RepeatedKey` has the first sample that repeats a key, `repeat`, and the earliest with that key, `first`.
- Once it has called your function, a check fails with `UnstableSample` exactly when a repeated solo call, as it's recorded, differs from the first by more than `is_close` allows. Two calls that fail as a whole count as the same, and so do two miscounts with as many outcomes or entries.
- Otherwise it fails with `TooFewGoodSamples` exactly when every sample was tried, fewer than two succeed alone, and none is miscounted.
- Otherwise a check that would pass fails with `BlindCheck` in just three cases, and names the first that applies: `max_length` is 1; the samples were all tried and are alike; or `max_calls` is too low for a pass.

**The record of a call**
- Its items are the samples at its indexes, and each one's solo result is what your function replied when it was given that sample alone.
- Its reply is the one that your function gave for those items. The only change is that an answer may be shown as a solo answer of that batch that it's close to, and is shown as its own item's if it's close to that.
- By id, a batch of n has the ids "n" down to "1", which all differ. By key, each item's label is its key.
- Entries are a mismatch exactly when they have a stray, several for a label, or none for a label when you gave no `absent`. Each item gets the outcome of its own entry, or `absent`, or is recorded as missing or with its number of entries. The strays are the entries whose labels weren't sent, and the same entries in another order give the same record.

**The verdict**
- By position, a reply with too many or too few outcomes is wrong for every item. A call that fails as a whole counts as a failure of each.
- Otherwise, unless the reply is a mismatch, an item is judged right exactly when it gets what its solo result and the promise call for, and its reason wasn't [moved](#finer-points).
- A mismatch never passes. In one, an item is `:missing` exactly when it has no entry and you gave no `absent`, and `:doubled` exactly when it has several. Any other item is judged on its own entry, and a missing or doubled one can't make its reason look moved. If its entry is right, so is the item, except that it's `:stray` if the reply has a stray.
- A reply never passes if it gives the reason of a bad item in the batch only to items that don't fail that way alone.
- Sharing a reason is allowed. Items that have to fail, and do, are judged right if the reply has one outcome for each item, and every reason in it is general or shared. A general reason is one that no item in the batch gives alone. A shared one is given by a bad item as its own, and otherwise only by items that fail with it.

**A pass,** even one that's cut short
- A report is a pass exactly when no sample is miscounted, and every call after the solo results were confirmed was judged right for every item.
- A pass means that two samples could be told apart: one is good, and the other is bad or has an answer that's neither equal nor close to the first's.
- It means that each bad sample was sent in a pair after a good one, and in another before it. If two good samples can be told apart, two such were sent as a pair. So some batch of two was tried.
- If chunks are promised and a second one is allowed, it means that each bad sample was in a batch where some item succeeded.

**The findings**
- Every finding's example has an item that's wrong.
- Results are called permuted only when they equal the solo results as a multiset, in another order.
- A neighbor is blamed only with two batches of the same length that differ in just that neighbor, where the victim is wrong in the example and right in the other.
- A shift's outcomes are the solo results moved by that many places, from that item on, for as long as the reply lasts.
- A miscount's example is a single item, whose reply is a mismatch or doesn't have exactly one outcome.
- A size effect's victim is wrong in its example, and a broken promise's example has no symptom but `:partial_success`.

### Where the proofs stop
- A pass may have shown little. At the lowest cap, it rests on just the opening batches. And if the good samples are all alike, a bad one is enough for a pass, though under `:all_or_nothing` it may show no mix-up.
- The rules on moved reasons leave out a sample whose solo call fails as a whole, since it has no reason of its own.
- For a sample that's run alone again, the proofs would let the record hold its first reply in place of the new one. So it's only tested that a solo result which changes is noticed, whether among the repeats or at the end of a check.
- The verdict and the findings are about the replies as they're recorded. So under `is_close`, the outcomes of a permutation or a shift need only be close to the solo results.
- The proofs don't show that a check ends, or never panics. Indexes, sums and each `require` are checked as it runs, unless the compiler can rule out a fault.
- What's proved of a record is proved at the one function that makes them, `Bench.record`. Examples and restored batches are such records because no other code builds one, which the compiler only enforces outside src/bench.stet.
- Two samples count as different if their indexes are. If you list an item twice, it can be its own replacement.

### Only tested
- Other types, including floats with NaN and infinity.
- Which batches are planned, beyond the rules above. That includes the order of the opening ones, and those that show a limit on bad items.
- Which of the other symptoms a wrong item gets, that the most fitting cause is chosen, and that no other neighbor cures a size effect, even one of up to 8 items.
- The repeats that confirm an example, and so `:unrepeatable` and whether neighbors changed an outcome.
- How findings are grouped, and how small their examples are.
- That a cap which covers a check leaves its report just the same.
- That a report that's cut short counts each batch that it judged and keeps its earlier findings, and when a cause is unexplained.
- That long replies are lined up quickly.
- The text, including that `problems()` is empty only for a pass, and that it reads the same in any order of the entries.

The tests include generated faulty functions, whose reports are held to a separate model of the rules. They misplace, drop and garble outcomes, share and move reasons, fail whole calls, go wrong when an item is alone, and drift within or past a tolerance. Those that reply with entries also drop, double, mislabel and invent them. Both sorts are also checked under caps, and compared with their uncapped checks.
