# The Missing Tree Ring

An HTTP service that queues wood samples for measuring, and dates their ring widths. It slides each
series along the accepted ones in overlapping windows. Where the best alignment jumps, it sends just
that stretch to a second technician. A clean, strong match becomes a proposal for the lead scientist
to accept, and the reference grows. Rings that would extend it need a second technician's look first.
NOTES.md has the rules and any open questions.

## Running it

    stet build
    LEAD_NAME=lead LEAD_PASSWORD='a long password' tmp/main

It listens on 127.0.0.1:8080 and keeps its data in data/. HOST, PORT and DATA change those.

This takes a made-up sample with one overlooked ring through the lab. It needs bash, curl and jq.

```bash
call() { curl -s "127.0.0.1:${PORT:-8080}$2" -H "Authorization: Bearer $1" --json "${3:-"{}"}"; }
log_in() { call none /login "{\"name\":\"$1\",\"password\":\"a long password\"}" | jq -r .token; }
lead=$(log_in lead)
for name in ann bo; do
  call $lead /technicians "{\"name\":\"$name\",\"password\":\"a long password\"}"
done
ann=$(log_in ann) bo=$(log_in bo)

# The lead enters a tree whose years are known, and registers a sample.
tree=$(for _ in {1..200}; do echo $((500 + RANDOM % 1500)); done | jq -sc .)
call $lead /anchors "{\"label\":\"living oak\",\"first_year\":1800,\"widths\":$tree}"
call $lead /samples '{"label":"barn beam","estimate":{"first":1820,"last":1980}}'

# The beam grew in the same weather, from 1830 to 1969, but has widths of its own.
beam=$(for width in $(jq '.[30:170][]' <<< $tree); do echo $((width + RANDOM % 200)); done | jq -sc .)

# Ann measures it, and overlooks the ring of 1900. The reply names the stretch around it.
id=$(call $ann /claims | jq -r .id)
call $ann /samples/$id/widths "$(jq -c '{widths: (.[:70] + .[71:])}' <<< $beam)" | jq .stretch

# Bo is given that stretch, and finds the ring. The lead accepts the proposed dates.
fix=$(call $bo /claims | jq -c --argjson beam $beam \
  '.stretch | {first_ring, last_ring, widths: $beam[.first_ring - 1 : .last_ring + 1]}')
call $bo /samples/$id/correction "$fix" | jq '{status, years, fit}'
call $lead /samples/$id/accept '{"first_year":1830,"last_year":1969}' | jq '.entries[70]'
```

## Extending the reference

Rings that overhang the reference are compared with nothing, and later samples are dated by them. So
a second technician has to count them. A ring, missing or not, is *new* if its year is outside the
first to last years of every accepted series. It's *unchecked* if it's new or within 30 rings of a new
one, and no second technician has reexamined it, whether for a break or for the lead.

Nothing is sent back for this automatically, since accepting one sample often covers its neighbors.
The lead sends back each run in a proposal's `unchecked`, one at a time. This goes on from above.

```bash
# A post grew from 1750 to 1899, so its first 50 rings are older than the reference.
post=$({
  for _ in {1..50}; do echo $((500 + RANDOM % 1500)); done
  for width in $(jq '.[:100][]' <<< $tree); do echo $((width + RANDOM % 200)); done
} | jq -sc .)
id=$(call $lead /samples '{"label":"gate post"}' | jq -r .id)
call $ann /samples/$id/claim | jq .status

# Ann overlooks the ring of 1770, and nothing shows it. Rings 1 to 79 are unchecked.
proposal=$(call $ann /samples/$id/widths "$(jq -c '{widths: (.[:20] + .[21:])}' <<< $post)")
jq -c '{years, unchecked}' <<< $proposal
call $lead /samples/$id/accept '{"first_year":1751,"last_year":1899}' | jq .error

# The lead sends those back. Bo counts 80, and the post is accepted in its true years.
call $lead /samples/$id/reexamine "$(jq -c '.unchecked[0]' <<< $proposal)" | jq .status
fix=$(call $bo /claims | jq -c --argjson post $post \
  '.stretch | {first_ring, last_ring, widths: $post[:80]}')
call $bo /samples/$id/correction "$fix" | jq -c '{years, unchecked}'
call $lead /samples/$id/accept '{"first_year":1750,"last_year":1899}' | jq .status
```

**The second technician's count replaces the first, even if they disagree.** So a mistake of theirs can
go unnoticed, and so can a mistake further in, or a ring that never formed.

**A lab needs two members to extend its reference** by anything but an anchor, since nobody checks a
sample that they measured first.

A withdrawal can leave other series' rings with nothing behind them, and series that were accepted
before this rule count as never reexamined. So `GET /reference` has `unchecked` too: a list of
`{sample, first_ring, last_ring}`, in order of acceptance and then from the pith. There, a series'
rings are new if they're outside every series that was accepted before it and still is. Series that
leave only when they're named, such as anchors, are never listed.

Being listed takes nothing out of the reference. To check a listed series, withdraw it (with any that
rest on it), send back its unchecked rings, and accept it again. A series remembers which rings were
reexamined until `remeasure`.

## The API

Widths are whole micrometres (1 to 100,000), from pith to bark, with `null` for a missing ring. A
series has at most 5,000, and rings count from 1. Years run from -20000, and 0 is 1 BCE.

| Route | Who | What it does |
|-|-|-|
| `POST /login` `{name, password}` | anyone | Returns a bearer `token` |
| `POST /logout`, `POST /password` `{old_password, password}` | members | |
| `POST /technicians` `{name, password}`, `GET /technicians` | lead | Adds or lists technicians |
| `DELETE /technicians/:id` | lead | Disables one |
| `POST /anchors` `{label, first_year, widths}` | lead | Accepts a series whose years are known |
| `POST /samples` `{label, estimate?: {first, last}}` | lead | Queues a sample |
| `DELETE /samples/:id` | lead | Removes an unmeasured one |
| `GET /samples?status=&limit=&from=` | members | A page. Pass its `next` as `from` |
| `GET /samples/:id` | members | One sample, with its `widths` or dated `entries` |
| `GET /samples/:id/alignment` | members | A fresh score, with each window's best fit |
| `GET /reference` | members | How many series support each run of years, and its `unchecked` rings |
| `GET /queue` | members | The first 200 samples open to you, thinnest years first |
| `POST /claims`, `POST /samples/:id/claim` | members | Claims the first (204 if none) or a chosen one |
| `DELETE /samples/:id/claim` | holder, lead | Releases it |
| `POST /samples/:id/assign` `{technician}` | lead | Hands an `unmeasured` or `reexamine` sample to a technician |
| `POST /samples/:id/widths` `{widths}` | holder | Submits a whole series |
| `POST /samples/:id/correction` `{first_ring, last_ring, widths}` | holder | Replaces the stretch, with more or fewer rings |
| `POST /samples/:id/accept` `{first_year, last_year}` | lead | Accepts the proposal, if it still has those years and no unchecked ring. That's checked last, and gets 409 `unchecked_rings` |
| `POST /samples/:id/reexamine` `{first_ring, last_ring}` | lead | Sends back any rings of a proposed or undated sample |
| `POST /samples/:id/remeasure` | lead | Discards the widths, and queues the sample again |
| `POST /samples/:id/withdraw` | lead | Takes a series out of the reference, with those that rested on it, and scores them again |

A sample's `status` is one of these:
- `unmeasured`.
- `reexamine`. Its `stretch` has the rings to look at, their `widths`, the `likeliest_ring` to follow
  the mistake, and `rings_missing`, which is negative for extra rings and absent if one side matches
  nowhere. If the lead sent it back, it has their id as `requested_by` in place of those two.
- `undated`. Its `reason` is `weak`, `nearly_tied`, `too_little_overlap`, `impossible_years`,
  `unresolved_break`, `awaiting_score` or `duplicate`.
- `proposed`, with its `years`, and the t-value and overlap of its best `fit` and the runner-up. Its
  `unchecked` has the longest runs of such rings by the current reference, from the pith outward, as
  `{first_ring, last_ring}`.
- `accepted`.

Assigning gives a technician an ordinary claim for 24 hours, or renews theirs, and ends anyone else's
at once. It gets 404 for an unknown sample, then 400 `bad_technician` unless the id is in
`GET /technicians` and isn't disabled, then 409 `not_open` for any other status, then 409
`holding_another` if they hold a different sample, even an overdue one. Last, **a stretch can't be
assigned to the technician who measured the sample first,** which gets 409 `not_open` too.

Sending rings back gets 409 `wrong_status` for any other status or a `duplicate`, then 400 `bad_rings`
if they're out of order or outside the series, then 409 `already_reexamined` if half of them or more
have been. Otherwise they're claimed, corrected and scored as any stretch is.

When a series is withdrawn, another stays only if 40 or more of its measured rings are in years
supported by series that were accepted before it, and that stay too. Anchors, and series that were
accepted before this rule, leave only when they're named. The reply's `also_withdrawn` lists the
others that left, in the order that they were accepted. They're `awaiting_score` until the background
job reaches them. **A series with 40 such rings stays, even if the withdrawn one decided its date,**
so look at the alignment reports of those that overlap it.

A series is a copy if 40 of its widths in a row, skipping missing rings, equal 40 in a row of another
sample's accepted series. Whenever it's scored, it's a `duplicate`, even if it jumps, and
`duplicate_of` has the lowest such sample's id. The alignment report says the same, and a new anchor
that's a copy gets 409 `duplicate`. Copies that were accepted before this rule stay. **Wood that's
measured afresh isn't recognized, and nor is a copy that's rounded or in other units.** Under a second
label, it's scored against itself, and can count twice.

A refusal is `{error, message}`. After a 409 `try_again`, send the same request again. A write may
carry an `Idempotency-Key`.

## What's proved, and what isn't

### Proved of the stored data, for every route and background job
Each of these is also checked on every change.
- Only the lead adds, removes or describes a sample, discards its widths, or changes the reference.
- No new label has a control or formatting character (Unicode's Cc and Cf). Two labels can still look
  the same.
- Apart from a new anchor, a series is accepted exactly as it was proposed, and never edited. The
  acceptance names the lead who made it.
- The order in which series were accepted, and which are anchors, is recorded and stays as it is.
- A sample's first widths come from its holder (or for an anchor, the lead), under their own name.
  That name stays until the lead discards the widths, and they never hold the sample meanwhile.
- After that, widths change only inside the stretch that was sent back, and only by the second
  technician who holds it.
- A stretch stays as it is until it's answered, or the lead discards the widths. Each answer leaves
  fewer rings that aren't marked as reexamined, so a sample can't circulate forever unless the lead
  starts it again.
- Unless there's a break, only the lead sends rings back, under their own name. That changes no width.
- A ring is marked as reexamined only inside a stretch, by the second technician who answers it. Every
  other mark stays with its ring, through acceptance and withdrawal, until the widths are discarded.
- Apart from a new anchor, no series is accepted while it has an unchecked ring, by the reference as it
  is at that moment.
- Until a claim runs out, only its holder or the lead can change the sample.
- Only the lead gives a sample to someone else, or renews someone else's claim.

These proofs assume that the data was saved by this program, and that the server library rightly
says who is calling and what their role is. They would also hold of a server that refused every
request, so tests show that valid ones are accepted.

### Checked on every change to the reference
A change that would break one of these saves nothing. That no route tries to is only tested.
- An accepted series is an anchor, is older than this rule, or rests on series that were accepted
  before it and still are.
- No series enters the reference if it's a copy of one that's there.

### Proved of the functions that the routes call
For all of these, it's only tested that a route gives the function the right sample, widths or series,
and then saves or shows its answer. A stored score is by the reference as it was when it was made, and
in a large lab it can take minutes to catch up. Accepting always scores the sample again.

| What's proved | What isn't |
|-|-|
| A sample is scored against every other accepted series, once each, and nothing else. Each year's value is their mean, which counts for less where they're few. A year in which none has a measured ring has no value | The arithmetic that turns widths into those values is only tested |
| Dates come only from a fit with a t-value of 6 or more over 40 rings or more. Every other position that was scored for the whole series is under 80% of that | The scores, and that no position is skipped, are tested against a plain search |
| If the matching finds a jump, the series gets no dates. Unless it's a copy, a stretch around one of its jumps is sent back, if any such stretch is under half reexamined. The search for jumps is given every window's strong, clear match | Finding a jump is only tested, and **some real ones are missed** (see "How well it matches") |
| A series is a `duplicate` just if it shares 40 measured widths in a row with another accepted series. The lowest such id is named | That a new anchor is looked at too is checked on every change |
| A correction replaces exactly its stretch, and is refused only if the series would be invalid. All its rings are marked as reexamined, and every other mark stays with its ring | Nothing compares its count with the first technician's |
| The check before accepting passes just if the lead named the proposal's first and last years, and a score against the current reference gives the same series | That the route makes this check is only tested |
| A proposal's unchecked rings are just those that are new or within 30 of a new one, and aren't reexamined. They're given in order, in runs that couldn't be longer | The list in `GET /reference` is only tested |
| The lead can send rings back just if the sample is proposed or undated and isn't a `duplicate`, and the rings are in the series and under half reexamined. Just those rings go back, and the queue keeps any proposed years | Which refusal is given is only tested |
| After a withdrawal, a series stays just if it's an anchor, is older than this rule, or has 40 measured rings in years supported by earlier series that stay | It needn't match those series |
| An accepted series is shown with one entry for each consecutive year, and just its missing rings marked. A sample shows years only if it's proposed or accepted, and a stretch shows the rings that were sent back | The alignment report is only tested |
| A member can claim a sample, for 24 hours, just if it's unmeasured or has a stretch of someone else's work, and nobody else's claim on it is running | They're also refused if they hold another sample. That nobody holds two is checked on every change |
| Assigning gives the technician such a sample for 24 hours, whoever holds it. It changes only who holds it and until when, and nothing if it refuses | The refusals for an unknown or disabled technician, or one who holds another sample, are only tested |
| The queue has just the samples that a member may claim, once each. Those whose likely years have the least support come first, by the mean of 1 / (1 + the number of series), and equals go by id. Future years don't count | That ids go oldest first, that `POST /claims` takes the first, and how `GET /reference` groups years into runs are only tested |

### Only tested
- The routes of the queue, against a plain list on generated days in the lab.
- Which series leave with a withdrawn one, and which rings the reference lists as unchecked, against a
  plain list on generated references.
- That older data still opens, that the oldest series leave only when they're named, and that an
  overhang accepted before the second look stays and is listed.
- That one sample with a ring overlooked at each place in or beside its overhang isn't accepted in the
  wrong years, and that a second look finds the right ones.
- Rescoring after the reference changes.
- That sound series make the matching better, whichever years they deepen.
- That one freak or mistyped width leaves the other rings' pattern much as it was.
- Who can use each route, and that generated requests cause no panic and break no rule.
- Simultaneous claims, assignments, corrections, acceptances, copies, withdrawals and sending rings
  back.
- That acknowledged assignments, widths, stretches, corrections, acceptances and withdrawals survive
  crashes and disk failures.
- The largest sample against the longest reference, through the built server.

### How well it matches
Matching is statistical, and has been measured only on simulated trees. This is how 1,000 trees of
150 rings fared against a 2,000-year reference that they correlate with at about 0.6. A test fails if
any row gets worse.

| Trees | Proposed rightly | Proposed wrongly | The mistake sent back | Only other rings sent back | Undated |
|-|-|-|-|-|-|
| Sound | 979 | 0 | | 17 | 4 |
| Unrelated | | 0 | | 13 | 987 |
| Unrelated, with only 60 rings | | 1 | | 7 | 992 |
| A ring overlooked in the middle | | 0 | 838 | 3 | 159 |
| A ring overlooked 30 from the pith | | 30 | 910 | 10 | 50 |
| A ring overlooked 30 from the bark | | 27 | 907 | 11 | 55 |
| A ring overlooked 10 from the pith | | 474 | 485 | 12 | 29 |
| A ring overlooked 10 from the bark | | 470 | 499 | 10 | 21 |
| A ring counted twice in the middle | | 0 | 790 | 7 | 203 |
| A ring counted twice 10 from the pith | | 287 | 637 | 43 | 33 |
| A ring counted twice 10 from the bark | | 303 | 656 | 6 | 35 |

So **a mistake near either end, or in rings that overhang the reference, can go unnoticed** by the
matching, and the rings beyond it are then a year out. Only an overhang and the rings beside it must
have a second look. A mistake that's found comes back in about 25 rings. The longest sample takes
about a second against the longest reference.

Other conditions are harder than the table's. These rates were measured once, and no test keeps them.
- **A reference of one tree.** If samples correlate with it at only 0.4, about a third of sound ones
  of 250 rings are sent back, and then stay undated until the reference is deeper.
- **Four or more rings overlooked in one place.** With four overlooked 30 rings from the bark, about
  one sample in six was proposed wrongly, and one in sixteen at 40 rings. REVIEWS.md has this as a bug.
- **Two mistakes that cancel out.** With a ring overlooked in the middle, and another counted twice 20
  rings later, 79 of 200 samples were proposed, with the rings between them a year out.
- **A short sample and a long reference.** Against 20,000 years, 7 of 1,000 unrelated samples of 45
  rings were proposed.
