# Notes

## Rules that always hold
These hold whether my function replies by position, by id or by key.

1. Every item that I submit is accounted for by exactly one outcome. By position, a reply with more or fewer never passes. By id or by key, a reply never passes with two entries for a label, with one for a label that wasn't sent, or, unless I said what absence means, with none for one that was.
2. My results are called permuted only when they equal the solo results as a multiset.
3. A neighbor is blamed only if replacing it, at the same batch size, restores the right answer.
4. A function that treats each item as it would alone, and keeps its promise, gets no findings. That's so whether the items that fail together give their own reasons, that of one bad item among them, or a general one that's no sample's own.
5. A wrong answer never passes, and nor does a failure that spreads further than I promised.
6. Every example is a batch that my function was really given, and really got wrong.
7. If I promise chunks, and allow batches longer than one chunk, a function that fails the whole batch for one bad sample never passes.
8. No batch is longer than I allow.
9. A reply never passes if it gives a bad item's reason only to items that don't fail that way alone.
10. A pass always means that a batch of two or more was tried, and that two samples could be told apart.
11. The order of a reply's entries never changes the verdict, or the text of the report.
12. A check by key never calls my function if the promise is chunks or stopping at the first failure, or if two samples have the same key.
13. My function is never called more often than I allow.
14. A check that needs no more calls than the cap gives just what it does without one.
15. Running out of calls never drops a batch that went wrong from the report.
16. A pass, even one that's cut short, means that each bad sample was sent both before and after a good one, and that two good samples that can be told apart, if there are any, were sent as a pair.

## Other rules
- Beside the spec's four kinds of discrepancy there are four more: a *miscount* (an item doesn't get exactly one outcome even alone), a *broken promise* (an item succeeds where the promise says that it fails), *unrepeatable* (the same batch doesn't keep going wrong) and *unexplained* (the calls ran out before the cause was found).
- "Uneven sizes" means both items and batches: small items beside large ones, and lengths that don't divide evenly by a limit.
- A failure's reason is part of its result, since otherwise two bad items could swap reasons unseen.
- Under `:stops_at_first_failure`, the items that fail together are those after the first bad one. That one has to give its own reason.
- Whether a reason has moved is judged within one batch, so the reason of a sample that isn't in it counts as a general one. A bad sample that's in a chunk twice is two bad items.
- By position, a reply with the wrong number of outcomes is wrong for every item, since a caller can't tell whose any outcome is. So a replacement only counts as a cure if it puts the count right too.
- By id or by key, a missing or doubled item doesn't make the others wrong, and a victim is restored once it's right itself. A stray is the symptom of every item that would otherwise be right, so a replacement only counts as a cure if it leaves no stray.
- Reasons can still be moved among the other items of a reply that has a missing or doubled one. That item is taken to have kept its own reason, if it has one, and to have given nobody else's. A stray's outcome is never looked at.
- A sample whose solo call fails as a whole, or gives no outcome or no entry at all, is a bad item with no reason of its own. In a batch it may fail for any reason.
- A sample whose solo answer doesn't equal itself, as a NaN doesn't, is refused as unstable, whatever `is_close` says. In a batch, a NaN is a wrong answer, and is taken to be the same one each time.
- A sample that gets several outcomes alone, or is doubled or has a stray, is reported as a miscount, and is left out of the batches.
- A sample that's miscounted alone has to get as many outcomes or entries each time, or it's unstable. The labels of its strays needn't repeat.
- An outcome that absence stands for is treated, and shown, as if an entry had it. So the tolerance applies to it, and it can be part of a permutation or a shift.
- A sample's key is read once, before any call. Chunks of any length are refused by key, even of 1.
- If a sample that was miscounted alone later gets one wrong outcome alone, that's unrepeatable, and not another miscount.
- If there are miscounts and fewer than two good samples, the report has just the miscounts, and the check isn't refused.
- Two answers can be told apart if `is_close` rejects them even one way round, since a swap would then show.
- A permutation is looked for first, then a shift, then a broken promise. One reply shows these, so they needn't repeat.
- If a wrong batch has samples whose answers are close but not equal, it's tried again with one standing in for the others, since they can hide a permutation or a shift. They're kept if the fault needs them.
- In a reply of the right length, a shift needs two different outcomes in a row that have moved. A shift has to last to the end of the reply.
- Neighbors are replaced by good samples, since a bad one could excuse a failure or shorten the batch. The exception is a bad item that gets through under `:per_item`, whose own copies are tried too. So under the other promises, a bad item that any good neighbor pads into a good one is a size effect.
- Neighbors are only replaced one at a time before a size effect's example would be shown. So a batch that's counted under a size effect with an example as small may be one that a single neighbor cures.
- If other neighbors change a wrong outcome but none restores it, that's a size effect, and the finding says that they changed it. It doesn't say so of an outcome that also changes when the same batch is repeated.
- Every wrong batch is shrunk while there are calls left, so a fault past a limit of 100,000 takes about a minute. Answers are only compared by `==`, so a permutation that needs 4,000 different ones takes half a minute, and twice as many take four times as long.
- Only an example that the report would show, since it's the first or smallest of its sort so far, is pared item by item. If the calls run out then, it keeps the cause and the example that it had, unless the smaller one shows a cause in one reply.
- Findings are grouped by kind, and neighbor and size effects by symptom too. They're listed in the order found.
- Each sample that got one outcome alone is run alone again at the end, if there are calls left. If it's now wrong, that's reported as unrepeatable.
- Each bad sample starts one batch of good ones and ends another, at one past each limit or promised chunk, and at the longest length that the limits or `max_length` call for. A long batch may mishandle just one of them.
- At the longest length that's tried, one batch is all bad but for its last item, and one but for its first. If chunks are promised, that item's whole chunk is good. That shows a limit on the number of bad items, if any batch of that length can.
- If chunks are promised and there are several bad samples, each is also tried alone in a first chunk, with the next as the second chunk. That shows a reason that's taken from another chunk.
- The white space that gets a reason quoted is Unicode's, so it includes a no-break space.
- The empty batch is never submitted, since it has no item to judge.
- A cap only stops a check, and doesn't change its order.
- A pass needs the same cap whether or not two good samples can be told apart, though there's then no such pair to send.
- A cause that one reply shows is kept when the calls run out, though its example may not be the smallest. Any other is unexplained until its last confirming call, including those that tell whether neighbors changed a size effect's outcome.
- If the calls run out among the solo calls, a miscount that they showed is still reported, and an unstable sample is still refused.
- If the cap is below the number of samples, a report counts just those that were tried. The check isn't refused for too few good samples, or for samples that are alike, since the others might have settled that.
- Of the reasons for refusing a would-be pass, too few calls comes last.
