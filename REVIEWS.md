# Reviews

## 2027-01-09, after `max_calls`
**No bug found.**

### What was tried
All of it was through a separate program that added the package with `stet add`.
- 6,000 generated checks of correct, faulty, flaky and stateful functions, by position, by id and by key, under each promise, with and without a tolerance and `absent`. Each was run again under 40 caps. None went over its cap, changed under a cap that covered it, or gave an example that was never sent. Twice a cut-short report had a true shift that the whole check shrinks on into a neighbor effect, which NOTES.md allows.
- README.md's first example and its table of caps, whose numbers are right.
- No samples, equal samples, huge options, a function that panics inside `tasks.isolated`, lists as items, and text with brackets, newlines and other scripts.
- Up to 4,100 samples, which took 10 s at most. A fault past a limit of 100,000 took 19 s by position and 96 s by id.

### For the owner to decide
These follow README.md or NOTES.md, but could hurt a user. The worst come first. A good item n answers n × n + 1, item -1 fails with "bad 1" and -2 with "bad 2". Unless it says otherwise, the samples are 1, 2, 3, -1 and -2, and the promise is `:per_item`.

1. **A capped check can pass without putting a bad sample in any batch, and doesn't say so.** The samples are 1 to 30, -1 and -2, and the function fails every good item if any is bad. With a cap of 1,800 it passes: "0 of 1,448 batches went wrong (samples: 30 good, 2 bad)." None of those had a bad sample, though one pair shows the fault. The cap that catches it is 69 for five samples, 154 for ten, 506 for twenty and 1,802 here. A broken `:all_or_nothing` needs 1,802 too. README.md's advice on choosing a cap only warns of faults that need a long batch, such as losing the items past 100, which needs a cap of 411. Should each bad sample be tried early, as it is for chunks, or should the text say that the promise wasn't tested?
2. **A cap of 100 is refused for ten samples,** the number in the ticket's own story. A correct function is called 100 times, and the check then fails with `too_few_calls`. The ticket says that a cut-short report with no findings is a pass. This is the open question in NOTES.md. Yet the lowest cap that passes shows next to nothing: at 56 the only batch is 1, 1, so a function that reverses its outcomes passes.
3. **A bad sample lifts the refusal of alike samples, even where it can show no mix-up.** The samples are 3, 3 and -1, and the promise is `:all_or_nothing`. A function that reverses its outcomes, and fails the whole call for a bad item, passes all 472 batches. No samples with equal answers could catch it.
4. **Reasons can be swapped unseen if solo calls fail as a whole.** A function fails the call with "bad 1" for -1 alone, and with "bad 2" for -2. In a batch it gives each the other's reason, and passes all 544 batches. Under `:all_or_nothing`, so does one whose solo calls return their reasons, but which says "bad 2" for the batch 1, -1, where -2 wasn't sent.
5. **`problems()` is empty where nothing could show the fault.** With the samples 1, 2 and 3, the function in 1 passes, and only the full text says that the promise wasn't tested. One that's wrong past 8 different items passes with five samples, and no text warns of it.
6. **A cap doesn't bound memory.** With a cap of 100, a `max_length` of 10,000,000 took 3 GB, and chunks of a million took 1.7 GB. README.md only warns of the chunks.
7. **Padding can be called a size effect.** Under `:all_or_nothing`, an empty word that fails alone, but succeeds once it's padded to its neighbor's length, is a size effect in a batch of 2. That points the tester away from the padding.
