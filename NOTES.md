# Notes

## Open questions
- **What about a discrepancy that is none of the spec's four kinds?** Forcing it into one would send the tester the wrong way, so there are three more: a *miscount* (an item doesn't get exactly one outcome even alone), a *broken promise* (an item succeeds where the promise says that it fails) and *unrepeatable* (the same batch doesn't keep going wrong).
- **Does "uneven sizes" mean items or batches?** Both are tried: small items beside large ones, and lengths that don't divide evenly by a limit.
- **Is a failure's reason part of its result?** Yes, since otherwise two bad items could swap reasons unseen. So a tester has to take positions, as in "item 3 is blank", out of the reasons.

## Rules that always hold
1. Every item that I submit is accounted for by exactly one outcome. A reply with more or fewer never passes.
2. My results are called permuted only when they equal the solo results as a multiset.
3. A neighbor is blamed only if replacing it, at the same batch size, restores the right answer.
4. A function that treats each item as it would alone, and keeps its promise, gets no findings.
5. A wrong answer never passes, and nor does a failure that spreads further than I promised.
6. Every example is a batch that my function was really given, and really got wrong.
