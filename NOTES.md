# Notes

## Open questions
- Should the lead be able to assign a `reexamine` sample to the technician who measured it first? The
  ticket for assigning says "whichever technician I name", but rules 5 and 11 forbid that one, and it
  doesn't mention them. So they're kept: it gets 409 `not_open`, after the ticket's own refusals. To
  have that technician do it again, the lead can `remeasure` it and then assign it.

## What must always hold
1. My sample is never scored against a reference that includes it.
2. A weak or nearly tied match never gets a date, and nor does one that is seen to jump.
3. An accepted series has exactly one entry for each consecutive year, with missing rings marked.
4. Nothing is in the reference unless the lead scientist accepted it, and named both its first and
   its last year. An anchor names only its first year, since its widths come with it.
5. Nobody is asked to check a sample that they measured first, and a check changes only the rings
   that were sent back. Sending them back changes no width. The record of who measured it first stays.
6. Two technicians never hold the same sample, and widths that were acknowledged survive a crash.
7. A sample can't go round the technicians forever, unless the lead starts it again.
8. An accepted series is an anchor, or has 40 or more measured rings in years supported by series
   that were accepted before it and still are. Those accepted before this rule count as anchors do.
9. A copy of an accepted series never enters the reference.
10. Apart from anchors, no series is accepted while it has an unchecked ring: one that's outside the
    years of every accepted series, or within 30 rings of such a ring, and hasn't been reexamined.
    Series that were accepted before this rule stay.
11. A ring counts as reexamined only if someone other than the sample's first technician has answered
    for it. That's remembered through acceptance and withdrawal, until the lead discards the widths.
12. An assigned sample has one holder, who holds nothing else, even after a crash or simultaneous
    requests. Only the lead assigns one.
13. Assigning changes only who holds the sample, and until when. A refused assignment changes nothing.

## Other rules
- It serves one lab: every member sees every sample. The lead may also work as a technician.
- The reference begins with anchors: series whose years are known some other way, as from a living
  tree. They're accepted on the lead's word, without being scored, unless they're copies.
- A sample is one label. Two cores from one tree are two samples, and are scored against each other.
- A date needs a t-value of at least 6 over at least 40 rings, and every other alignment has to score
  under 80% of that. The search for jumps expects a correlation of 0.6 with the reference.
- A proposal's `overlap` says how many of its rings were compared with the reference.
- The lead can't overrule a match. A break that a second technician can't explain stays undated, until
  the lead has it measured again, or withdraws the series that's at fault.
- Labels are unique, ignoring case, and have 1 to 80 characters. A new one can't have a control or
  invisible formatting character (Unicode's categories Cc and Cf). Stored ones stay as they are.
- A series can't begin or end with a missing ring, or end after the current year.
- A series is seen to jump if its rings, taken one by one, are explained clearly better by changing
  alignment part way. One window that fits best elsewhere isn't enough, since chance does that to
  sound wood too.
- A year counts for less in a match if few series support it.
- A freak or mistyped width counts in a match as an ordinary extreme one. It's stored as it was sent,
  and isn't sent back.
- A missing ring is left out of scoring, and doesn't count as support for its year.
- The queue rates a sample by the mean of 1 / (1 + the number of series) over its likely years. Those
  are the years that it matched if a break sent it back, the proposed ones if the lead sent back a
  proposal, and otherwise the lead's estimate, up to the current year. Samples with no such years come
  last, and equals go oldest first.
- A member holds one claim. Claiming again renews it. After 24 hours someone else may take it over,
  and until they do, its holder can still submit. Disabling a technician doesn't end their claim. The
  lead can release any claim, or end it by assigning the sample to someone else.
- A sample's breaks are sent back one at a time, from the pith outward. A stretch isn't sent if half
  of it or more has been reexamined already, whoever asked for that.
- The lead may answer for rings that they sent back, unless they measured the sample first. A withdrawn
  anchor counts as measured by the lead who entered it, and needs its second look like any sample.
- Sending rings back goes by the status that's shown. So a sample that's `awaiting_score` can be sent
  back, and if it's a copy, that's found when the answer is scored.
- When the reference changes, undated and proposed samples are scored again in the background. A
  stretch that was sent back stays as it is, and no new score takes a series out of the reference.
- Accepting scores the sample once more, and is refused unless that gives the same dates.
- A copy that was proposed before copies were recognized looks that way until the reference next
  changes, but accepting it gets 409.
- A new anchor that has a taken label and is also a copy gets `label_taken`.
- A withdrawn series forgets its dates, even an anchor's. If it's accepted again, it counts from
  then, and comes under rules 8 and 10 whatever it was before.
- The series that the lead withdraws is scored at once, against those that stay. If the reference
  changes during that request, it's `awaiting_score` like the others.
