# Notes

## Rules that always hold
These hold whether my function replies by position, by id or by key.

1. Every item that I submit is accounted for by exactly one outcome. By position, a reply with more or fewer never passes. By id or by key, a reply never passes with two entries for a label, with one for a label that wasn't sent, or, unless I said what absence means, with none for one that was.
2. My results are called permuted only when they equal the solo results as a multiset.
3. A neighbor is blamed only if replacing it, at the same batch size, restores the right answer.
4. A function that treats each item as it would alone, and keeps its promise, gets no findings. That's so whether the items that fail together give their own reasons, that of one bad item among them, or a general one that's no sample's own.
5. A wrong answer never passes, and nor does a failure that spreads further than I promised. So if I promise chunks, and allow batches longer than one chunk, a function that fails the whole batch for one bad sample never passes.
6. A reply never passes if it gives a bad item's reason only to items that don't fail that way alone.
7. A pass, even one that's cut short, means that two samples could be told apart, and were sent as a pair. Each bad sample was sent both before and after a good one, and two good samples that can be told apart, if there are any, were sent together.
8. Every example is a batch that my function was really given, and really got wrong.
9. No batch is longer than I allow, and my function is never called more often than I allow.
10. A cap only stops a check. The calls come in the same order, a batch that went wrong is never dropped from the report, and a check that needs no more calls than the cap gives just what it does without one.
11. The order of a reply's entries never changes the verdict, or the text of the report.
12. A check by key never calls my function if the promise is chunks or stopping at the first failure, or if two samples have the same key.

## Other rules
These are the ones that neither SPEC.md nor README.md gives.

### Samples
- A sample whose solo call fails as a whole, or gives no outcome or no entry at all, is a bad item that may fail for any reason in a batch. One that gets several outcomes alone is left out of the batches.
- If there are miscounts and fewer than two good samples, the report has just the miscounts. A miscount is reported however soon the calls run out.
- Each sample that wasn't miscounted is run alone again at the end, if there are calls left. If it's now wrong, that's unrepeatable. So is a sample that was miscounted alone and later gets one wrong outcome alone.
- A solo answer that doesn't equal itself is unstable, whatever `is_close` says. In a batch, a NaN is a wrong answer, and is taken to be the same one each time.
- Two answers can be told apart if `is_close` rejects them even one way round, since a swap would then show.
- A sample's key is read once, before any call.

### Batches
- "Uneven sizes" means both items and batches: small items beside large ones, and lengths that don't divide evenly by a limit.
- Each bad sample starts one batch of good ones and ends another, at one past each limit or promised chunk, and at the longest length that the limits or `max_length` call for.
- If chunks are promised and there are several bad samples, each is also tried alone in a first chunk, with the next as the second chunk.
- At the longest length that's tried, one batch is all bad but for its last item, and one but for its first. If chunks are promised, that item's whole chunk is good.

### Reasons
- Whether a reason has moved is judged within one batch, so the reason of a sample that isn't in it counts as a general one. A bad sample that's in a chunk twice is two bad items.
- Reasons can still be moved among the other items of a reply that has a missing or doubled one. That item is taken to have kept its own reason, if it has one, and to have given nobody else's. A stray's outcome is never looked at.
- The white space that gets a reason quoted is Unicode's, so it includes a no-break space.

### Causes
- A permutation is looked for first, then a shift, then a broken promise. One reply shows these, so they needn't repeat, and they're kept when the calls run out. Any other cause is unexplained until its last confirming call, including those that tell whether neighbors changed a size effect's outcome.
- In a reply of the right length, a shift needs two different outcomes in a row that have moved.
- If a wrong batch has samples whose answers are close but not equal, it's tried again with one standing in for the others, since they can hide a permutation or a shift. They're kept if the fault needs them.
- A victim's neighbors are all replaced at once, by each of up to `partners` samples and by a mixture. They're only replaced one at a time before a size effect's example of up to 8 items would be shown. So a batch that's only counted under a size effect may be one that a single neighbor cures.
- Neighbors are replaced by good samples, since a bad one could excuse a failure or shorten the batch. The exception is a bad item that gets through under `:per_item`, whose own copies are tried too. So under the other promises, a bad item that any good neighbor pads into a good one is a size effect.
- A replacement is a cure once the victim is right, even if another item is still missing or doubled. But it has to put the count right by position, and to leave no stray by id or by key.
- If other neighbors change a wrong outcome but none restores it, that's a size effect, and the finding says that they changed it. It doesn't say so of an outcome that also changes when the same batch is repeated.

### Findings and examples
- Findings are grouped by kind, and neighbor and size effects by symptom too. They're listed in the order found.
- Every wrong batch is shrunk by cutting out runs of items, at up to eight places for each width.
- An example that will be shown, since it's the first or smallest of its sort so far, is then pared for as long as it gets smaller. All the copies of each sample are left out in turn, then each promised chunk, and then each item. Each of the three is only tried if there are at most 1,000 of them.
- If the calls run out while an example is pared, the finding keeps the cause and the example that it had, unless the smaller one shows a cause in one reply.
- Shrinking is slow for long batches, so a fault past a limit of 100,000 takes about a minute. Answers are only compared by `==`, so a permutation that needs 4,000 different ones takes half a minute, and twice as many take four times as long.
