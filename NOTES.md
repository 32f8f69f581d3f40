# Notes

## Open questions
- **Where does the first dated record come from?** The spec lets only accepted series into the
  reference, and a series can't be dated until there is one. So the lead scientist may enter an
  *anchor*: a series whose years are known some other way, as from a living tree. It's accepted on
  the lead's word, without being scored.
- **How weak is "weak", and how near is "nearly tied"?** The spec gives no numbers. A date needs a
  t-value of at least 6 over at least 40 rings, and every other alignment has to score under 80% of
  that. A dendrochronologist should confirm these for the lab's species.
- **What is "itself"?** A sample is one label. Two cores from one tree, or one core registered under
  two labels, count as different samples, and are scored against each other.

## What must always hold
1. My sample is never scored against a reference that includes it.
2. A weak or nearly tied match never gets a date, and nor does one that jumps.
3. An accepted series has exactly one entry for each consecutive year, with missing rings marked.
4. Nothing is in the reference unless the lead scientist accepted it, with the dates that they saw.
5. Nobody is asked to check a sample that they measured first, and a check changes only the rings
   that were sent back.
6. Two technicians never hold the same sample, and widths that were acknowledged survive a crash.
