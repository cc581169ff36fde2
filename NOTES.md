# Notes

## Open questions about the spec
- **Does verse count toward a holder's word limit?** The spec speaks of "words of prose or lines of verse", but also says that a total is the sum over all quotations. We take the safer reading: every quotation counts toward the word limit, and verse also counts toward the line limit, if the holder has one.
- **What does a grant cover?** Only the quotations that its request listed. One that's entered later needs a new request, with its own chasers, even though the holder has answered the earlier one.
- **What if a holder becomes uncleared after the press date is set?** The change is accepted and the date is lifted, since refusing a quotation wouldn't take it out of the manuscript.

## Rules that must always hold
1. A book never has a press date while a holder who is over their limit is uncleared.
2. A word is a maximal run of letters and digits, and an apostrophe or a hyphen between letters doesn't split it.
3. Every quotation counts toward its holder's total, however short it is.
4. A grant never clears a quotation that the holder wasn't asked about.
5. A holder whose permission we need is asked for it, and nobody else is.
6. Each gap between chasers is at least double the one before, up to the cap.
7. Nobody is chased about a request that they have answered.
