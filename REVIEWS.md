# Reviews

## 2027-01-09, of b651abf
Two bugs were found, neither in assigning. All that follows was seen on the built server.

Tried: README's examples; strangers and technicians on the lead's routes; odd ids, labels, widths, ring
numbers and queries; repeats with an `Idempotency-Key`, across a restart; 150 rounds of six claims and
assignments at once; kills while rescoring; a journal cut short; eight 5,000-ring samples at once against
22,000 years; a queue of 30,000; and about 12,000 made-up trees, sound or with mistakes of many kinds.

### Bugs
1. **With four or more rings overlooked in one place, a clear jump can be missed, and wrong years accepted.**
   - Input, with the trees of src/wood.tests: enter `tree(100, 1700, 300, signal: 0.9)` as an anchor
     from 1700. Submit `overlooking(tree(1, 1734, 204), 160, count: 4)`, which grew from 1734 to 1937.
   - Right: `reexamine`, around ring 161. SPEC.md sends a jump back, and NOTES.md says that a series
     jumps if its rings are explained clearly better by changing alignment part way. These are: sent
     alone, the last 40 are proposed as 1898 to 1937 (t = 9.44, runner-up 3.24). The same tree is
     sent back if it lacks only one ring there, or three.
   - Seen: `proposed` as 1734 to 1933 with an empty `unchecked`, and accepting it got 200. So 40 rings
     entered the reference four years out. The alignment report says `dated`, though its last window
     fits best four years later.
   - Matching is statistical, but here the bigger mistake is the one that's missed. Of 300 trees of 200
     rings that match strongly (signal 0.7), with the mistake 40 rings from the bark, none was proposed
     with one or three rings overlooked, and 17 with four. At 30 from the bark it was 3, 1 and 47.
2. **In a large lab, one change to the reference leaves scores out of date for minutes.**
   - Input: 5,000 anchors of 250 rings within the years 0 to 1999, and 1,000 unrelated samples of 120
     rings, nearly all undated. Submit one more, of -400 to -201, and then enter an anchor that covers it.
   - Right: it's proposed within seconds. Scoring one sample against that whole reference takes 0.2 s,
     and with four anchors over the same years, all 1,001 are scored again in 5.5 s.
   - Seen: it was proposed after 179 s. Until then nothing shows that its score is out of date.

### For the owner to decide
These look deliberate, or README.md or NOTES.md names them, but each could hurt a user.
- **The second technician's count wins, even if it's the wrong one.** Ann measured 1750 to 1899 rightly,
  against an anchor from 1800. Bo answered for rings 1 to 80 with 79. It was accepted as 1751 to 1899,
  with nothing unchecked, and nothing shows that they disagreed. An answer of 111 rings for a stretch of
  one was all marked as reexamined too. Should a changed count in an overhang need a third look?
- **Mistakes inside the reference's years need no second look.** With a ring overlooked 10 from the bark,
  56 of 100 trees were proposed. With one overlooked and one counted twice 20 rings later, 79 of 200 were.
  Years that an anchor marks as missing count as inside: a sample with 140 rings over such a hole, one of
  them overlooked, was accepted with nothing unchecked.
- **A wrong anchor's dates can outlive it.** A series dated by an anchor that was ten years out stayed
  after its withdrawal, since 45 of its rings lay on another anchor that it doesn't match. A stretch that
  such an anchor caused stays in the queue too, and the lead can cancel it only by discarding all the widths.
- **A sound sample that's sent back by chance** is `unresolved_break` once its rings are confirmed, and
  the lead can't overrule that.
- **Only exact copies are recognized.** An anchor's widths, rounded to 10 µm or multiplied by ten, were
  proposed on the anchor's own evidence (t = 48), and the rounded ones got in as a second anchor. So did
  an exact copy of 39 rings. But two different trees that each end in 40 widths of 100 µm count as copies.
- **Labels can look the same.** "oak 1" was registered again with a no-break space, and with U+FE0F or
  U+3164 after it. U+3164 alone, which shows as blank, is a label too.
- **A lead can't be removed.** After a start with a new LEAD_NAME, the old lead still entered an anchor,
  and the new one got 403 for disabling them. Nor is there a route to reset a technician's password or
  enable them again. They need a new account, which counts as another person for a second look.
- **A journal that's cut short after a crash** opens with what's left: 6 anchors of 20. After a clean
  stop, the server refuses to start on one. That's the store's doing, so keep backups.
- The lead can't assign a stretch to its first technician, whatever the ticket says. NOTES.md asks about that.

## 2027-01-09, of 2e6c9cf
A second review of the same code, of what the first left out. One more bug was found, and the two above
are still open. All that follows was seen on the built server. Trees are those of src/wood.tests.

Tried: accounts (odd names and passwords, new passwords, logging out, the lead disabling themselves);
labels that change under case folding; paging through 2,001 samples; both old data folders; a withdrawal
that takes 2,000 series with it, killed part way and repeated; nine callers measuring, correcting,
assigning, accepting and withdrawing at once, with the scores and coverage checked afterwards; the largest
sample on one busy core; samples with up to ten mistakes, taken through every round; references with gaps
or uneven depth; and wood with growth releases, suppressions, missing rings or coarse widths.

### Bugs
1. **Adding sound series in other years hides a mistake in thin years, and wrong years are accepted.**
   - Input: enter `tree(800_000, 1000, 500)` as an anchor from 1000, and `tree(900_000 + n, 1500, 500)`
     from 1500 for each n from 0 to 3. Submit `overlooking(tree(288, 1288, 200), 40)`, which grew from
     1288 to 1487, so it shares no year with those four.
   - Right: `reexamine`. With the first anchor alone, rings 26 to 53 are sent back, with one missing at
     ring 40. The other four say nothing about its years, and README.md says that sound series make the
     matching better, whichever years they deepen.
   - Seen: `proposed` as 1289 to 1487 with an empty `unchecked`, and accepting it got 200. So 40 rings
     entered the reference a year out, where only one other tree covers them.
   - It isn't one unlucky tree. This is how many of `tree(s, 1000 + s, 200)`, for s from 0 to 299, were
     proposed with a ring overlooked. None had an unchecked ring. Thin years beside deep ones are just
     what the queue favors.

     | Rings before the mistake | The first anchor alone | With 4 from 1500 | With 30 from 1500 |
     |-|-|-|-|
     | 20 | 30 | 56 | 76 |
     | 30 | 6 | 13 | 23 |
     | 40 | 1 | 5 | 6 |

### For the owner to decide
These follow the rules in README.md and NOTES.md, but each could hurt a user.
- **Unrelated trees that both have sudden runs of narrow rings can date each other,** as after pollarding.
  Call it a cut when three rings are a quarter of their width, and the next three are half. Counting from 0,
  cut `tree(100, 1800, 200)` at 20, 50, 73, 105, 130, 160 and 178, and enter it from 1800. Then
  `tree(0, 1000, 60, signal: 0.0)`, cut at 10 and 33, was accepted as 1840 to 1899 (t = 6.37). With cuts 15
  to 34 rings apart at random, 95 of 2,000 unrelated samples of 60 rings were proposed, against one such
  anchor of 400. With cuts on only one side, none was. README.md's 1 in 1,000 doesn't warn of this.
- **A sound sample with a spell of narrow, erratic rings usually can't be dated.** With 40 such rings in 200,
  173 of 200 trees ended as `unresolved_break` once their rings were confirmed, though 134 of those fit
  their true years with a t-value of 6 or more. So the lead's being unable to overrule isn't a rare case.
- **A correction can be in other units, or nearly empty.** With its widths divided by ten, 75 of 100
  samples were still proposed, with no warning. An overhang's 80 rings were answered with one width and
  79 nulls, and accepted with nothing unchecked.
- **Two listed series can cover for each other.** B and C both span 1750 to 1899, and the anchor under
  their first 50 rings is withdrawn, so `GET /reference` lists B. Withdraw B, as README.md advises, and its
  proposal has nothing unchecked, since C is there. Accept it, and C is listed, and so on for ever. The lead
  has to note the listed rings beforehand, and send those back.
- **Of two identical samples, the first to be accepted counts as the original.** Neither proposal shows
  that the other exists. Accepting the later, pasted one made the real one its `duplicate`.
