# Reviews

## 2027-01-09, after `max_calls`
**No bug found.**

### What was tried
All of it was through a separate program that added the package with `stet add`.
- 6,000 generated checks of correct, faulty, flaky and stateful functions, by position, by id and by key, under each promise, with and without a tolerance and `absent`. Each was run again under 40 caps. None went over its cap, changed under a cap that covered it, or gave an example that was never sent. Twice a cut-short report had a true shift that the whole check shrinks on into a neighbor effect, which NOTES.md allows.
- README.md's first example and its table of caps, whose numbers are right.
- No samples, equal samples, huge options, a function that panics inside `tasks.isolated`, lists as items, and text with brackets, newlines and other scripts.
- Up to 4,100 samples, which took 10 s at most. A fault past a limit of 100,000 took 19 s by position and 96 s by id.

### For the owner to decide
These follow README.md or NOTES.md, but could hurt a user. The worst come first. A good item n answers n × n + 1, item -1 fails with "bad 1" and -2 with "bad 2". Unless it says otherwise, the samples are 1, 2, 3, -1 and -2, and the promise is `:per_item`.

1. **A capped check can pass without putting a bad sample in any batch, and doesn't say so.** The samples are 1 to 30, -1 and -2, and the function fails every good item if any is bad. With a cap of 1,800 it passes: "0 of 1,448 batches went wrong (samples: 30 good, 2 bad)." None of those had a bad sample, though one pair shows the fault. The cap that catches it is 69 for five samples, 154 for ten, 506 for twenty and 1,802 here. A broken `:all_or_nothing` needs 1,802 too. README.md's advice on choosing a cap only warns of faults that need a long batch, such as losing the items past 100, which needs a cap of 411. Should each bad sample be tried early, as it is for chunks, or should the text say that the promise wasn't tested?
2. **A cap of 100 is refused for ten samples,** the number in the ticket's own story. A correct function is called 100 times, and the check then fails with `too_few_calls`. The ticket says that a cut-short report with no findings is a pass. This is the open question in NOTES.md. Yet the lowest cap that passes shows next to nothing: at 56 the only batch is 1, 1, so a function that reverses its outcomes passes.
3. **A bad sample lifts the refusal of alike samples, even where it can show no mix-up.** The samples are 3, 3 and -1, and the promise is `:all_or_nothing`. A function that reverses its outcomes, and fails the whole call for a bad item, passes all 472 batches. No samples with equal answers could catch it.
4. **Reasons can be swapped unseen if solo calls fail as a whole.** A function fails the call with "bad 1" for -1 alone, and with "bad 2" for -2. In a batch it gives each the other's reason, and passes all 544 batches. Under `:all_or_nothing`, so does one whose solo calls return their reasons, but which says "bad 2" for the batch 1, -1, where -2 wasn't sent.
5. **`problems()` is empty where nothing could show the fault.** With the samples 1, 2 and 3, the function in 1 passes, and only the full text says that the promise wasn't tested. One that's wrong past 8 different items passes with five samples, and no text warns of it.
6. **A cap doesn't bound memory.** With a cap of 100, a `max_length` of 10,000,000 took 3 GB, and chunks of a million took 1.7 GB. README.md only warns of the chunks.
7. **Padding can be called a size effect.** Under `:all_or_nothing`, an empty word that fails alone, but succeeds once it's padded to its neighbor's length, is a size effect in a batch of 2. That points the tester away from the padding.

## 2027-01-09, a second look at the same code
**One bug found.** It's in the size of an example, and the verdict is right. The seven gaps above are still open.

### What was tried
All of it was through separate programs that added the package with `stet add`, and mostly without a cap.
- Faults that depend on what a batch holds: too many bad items, copies or different items, or too large a payload. Also lost and reused chunks, and a sort that's undone wrongly. With ten samples and the default options, none took over 54,000 calls. With a limit of 100,000, none took over 35 s.
- Items and answers that are bytes, characters, floats, optionals, records, maps or `()`, and a sample of 1 MB.
- A service that's down for one call, for a few dozen or for good, which was called unstable, unrepeatable or, at a cap, unexplained. Four checks at once through one port, and the most extreme seeds.
- The demo, and `stet release` and `stet prove deps` in an importer.

### The bug
The samples are numbers, as above, and the promise is `:per_item`.

**An example can be mostly items that play no part in the fault.**
- **Input:** The samples are 1 to 8, -1 and -2, with the default options. The function gives up on a batch with more than 100 bad items, as an import with a limit on errors does:
  ```stet
  fn one(n: Int) -> Outcome<Int> { if n < 0 { :failed("bad {-n}") } else { :ok(n * n + 1) } }

  fn gives_up(items: [Int]) -> List<Outcome<Int>> {
    if items.count(n => n < 0) <= 100 { return items.map(one) }
    items.map(n => if n > 0 { :failed("too many errors") } else { one(n) })
  }
  ```
- **Right answer:** An example of about 102 items, which are 101 bad ones and a good one. SPEC.md promises "a small example", and no cap stopped the shrinking.
- **What it did:** The report's only example has 402 items. Any of its 301 good ones can be taken out, and the batch still goes wrong. The text shows items 0, 2 and 401, so it reads as if the fault needed a batch of 402.
- **Other sizes:** Seeds 1 to 5 give 301 to 441 items. If the function gives up past 50, the example has 180 items where 52 would do, or 287 with the samples 1 to 18, -1 and -2. Past 10, it has the 12 that it should.

### For the owner to decide
These follow the documents, or are left open by them. The worst come first.

8. **A limit on the number of bad items can pass, even if it's listed in `limits`.** With those ten samples and `limits: [50]`, a function that gives up past 50 bad items passes all 405 batches. Yet 51 bad items and a good one would show it, well within the lengths that are tried. With the default options, one that gives up past 200 passes, and with 30 good samples so does the first. Adding good samples makes a miss more likely, and README.md doesn't warn of it. Should a batch that's all bad but for one item be tried at each length?
9. **A function can pass by id without reading an id.** One that takes its items last to first, as from a stack, and numbers its entries from 1, passes all 544 batches for 1, 2, 3, -1 and -2. It would mislabel any other ids. The ticket chose the ids "n" down to "1", but README.md's "a function can't pass by numbering its entries itself" only holds for one that keeps the order.
10. **Padding in a reason can't be seen in the text.** If a function pads the bad word "7" to its neighbor's length, the row reads `failed: not a word: 7` both alone and in the batch, under "an item fails for another reason than it does alone". Items and answers are quoted, and reasons aren't.
11. **One large sample takes hundreds of times its size in memory.** README.md asks for samples of different sizes, and only warns of the cost of long chunks. With three short words and a text of 1 MB, a correct function's check took 615 MB. For one that loses the items past 100, it took 770 MB and 27 s.
