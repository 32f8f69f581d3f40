# The Missing Tree Ring

An HTTP service that queues wood samples for measuring, and dates their ring widths. It slides each
series along the accepted ones in overlapping windows. Where the best alignment jumps, it sends just
that stretch to a second technician. A clean, strong match becomes a proposal for the lead scientist
to accept, and the reference grows. NOTES.md has the rules and the open questions.

## Running it

    stet build
    LEAD_NAME=lead LEAD_PASSWORD='a long password' tmp/main

It listens on 127.0.0.1:8080 and keeps its data in data/. HOST, PORT and DATA change those.

This takes a made-up sample with one overlooked ring through the lab. It needs bash, curl and jq.

```bash
call() { curl -s "127.0.0.1:${PORT:-8080}$2" -H "Authorization: Bearer $1" --json "${3:-"{}"}"; }
log_in() { call none /login "{\"name\":\"$1\",\"password\":\"a long password\"}" | jq -r .token; }
lead=$(log_in lead)
for name in ann bo; do
  call $lead /technicians "{\"name\":\"$name\",\"password\":\"a long password\"}"
done
ann=$(log_in ann) bo=$(log_in bo)

# The lead enters a tree whose years are known, and registers a sample.
tree=$(for _ in {1..200}; do echo $((500 + RANDOM % 1500)); done | jq -sc .)
call $lead /anchors "{\"label\":\"living oak\",\"first_year\":1800,\"widths\":$tree}"
call $lead /samples '{"label":"barn beam","estimate":{"first":1820,"last":1980}}'

# Ann measures it, and overlooks the ring of 1900. The reply names the stretch around it.
id=$(call $ann /claims | jq -r .id)
call $ann /samples/$id/widths "$(jq -c '{widths: (.[30:100] + .[101:170])}' <<< $tree)" | jq .stretch

# Bo is given that stretch, and finds the ring. The lead accepts the proposed dates.
fix=$(call $bo /claims | jq -c --argjson tree $tree \
  '.stretch | {first_ring, last_ring, widths: $tree[29 + .first_ring : 31 + .last_ring]}')
call $bo /samples/$id/correction "$fix" | jq '{status, years, fit}'
call $lead /samples/$id/accept '{"first_year":1830,"last_year":1969}' | jq '.entries[70]'
```

## The API

Widths are whole micrometres (1 to 100,000), from pith to bark, with `null` for a missing ring. A
series has at most 5,000, and rings count from 1. Years run from -20000, and 0 is 1 BCE.

| Route | Who | What it does |
|-|-|-|
| `POST /login` `{name, password}` | anyone | Returns a bearer `token` |
| `POST /logout`, `POST /password` `{old_password, password}` | members | |
| `POST /technicians` `{name, password}`, `GET /technicians` | lead | Adds or lists technicians |
| `DELETE /technicians/:id` | lead | Disables one |
| `POST /anchors` `{label, first_year, widths}` | lead | Accepts a series whose years are known |
| `POST /samples` `{label, estimate?: {first, last}}` | lead | Queues a sample |
| `DELETE /samples/:id` | lead | Removes an unmeasured one |
| `GET /samples?status=&limit=&from=` | members | A page. Pass its `next` as `from` |
| `GET /samples/:id` | members | One sample, with its `widths` or dated `entries` |
| `GET /samples/:id/alignment` | members | A fresh score, with each window's best fit |
| `GET /reference` | members | How many series support each run of years |
| `GET /queue` | members | The first 200 samples open to you, thinnest years first |
| `POST /claims`, `POST /samples/:id/claim` | members | Claims the first (204 if none) or a chosen one |
| `DELETE /samples/:id/claim` | holder, lead | Releases it |
| `POST /samples/:id/widths` `{widths}` | holder | Submits a whole series |
| `POST /samples/:id/correction` `{first_ring, last_ring, widths}` | holder | Replaces the stretch, with more or fewer rings |
| `POST /samples/:id/accept` `{first_year, last_year?}` | lead | Accepts the proposal, if it still has those years |
| `POST /samples/:id/remeasure` | lead | Discards the widths, and queues the sample again |
| `POST /samples/:id/withdraw` | lead | Takes a series out of the reference, and scores it again |

A sample's `status` is one of these:
- `unmeasured`.
- `reexamine`. Its `stretch` has the rings to look at, their `widths`, the `likeliest_ring` to follow
  the mistake, and `rings_missing`, which is negative for extra rings and absent if one side matches
  nowhere.
- `undated`. Its `reason` is `weak`, `nearly_tied`, `too_little_overlap`, `impossible_years` or
  `unresolved_break`.
- `proposed`, with its `years`, and the t-value and overlap of its best `fit` and the runner-up.
- `accepted`.

A refusal is `{error, message}`. After a 409 `try_again`, send the same request again. A write may
carry an `Idempotency-Key`.

## What's proved, and what isn't

Proved:
- The reference that a sample's id is scored against is never made from a series with that id. The
  series picked for it are all accepted ones.
- Dates come only from a fit that scores 6 or more, with every other scored position of the whole
  series under 80% of that. Working out the scores, and noticing a jump, are only tested.
- An accepted series lists one entry for each consecutive year, with just its missing rings marked.
- Apart from a new anchor, a series is accepted exactly as it was proposed, and never edited.
- Splicing in a correction changes no ring outside the stretch.
- Granting a claim never takes a sample from its holder early, or gives it to the one who measured it.

Checked on every change: only the lead changes the catalog or the reference, a technician holds one
sample and can't change another's, and nobody holds a sample that they measured.

Only tested: that routes pass the right sample and stretch to the above, the order of the queue,
rescoring, access to routes, simultaneous requests, and surviving crashes and disk failures.

Matching is statistical, and has been measured only on simulated trees. This is how 1,000 trees of
150 rings fared against a 2,000-year reference that they correlate with at about 0.6. A test fails if
any row gets worse.

| Trees | Proposed rightly | Proposed wrongly | The mistake sent back | Only other rings sent back | Undated |
|-|-|-|-|-|-|
| Sound | 979 | 0 | | 17 | 4 |
| Unrelated | | 0 | | 13 | 987 |
| Unrelated, with only 60 rings | | 1 | | 7 | 992 |
| A ring overlooked in the middle | | 0 | 838 | 3 | 159 |
| A ring overlooked 30 from the pith | | 30 | 910 | 10 | 50 |
| A ring overlooked 30 from the bark | | 27 | 907 | 11 | 55 |
| A ring overlooked 10 from the pith | | 474 | 485 | 12 | 29 |
| A ring overlooked 10 from the bark | | 470 | 499 | 10 | 21 |
| A ring counted twice in the middle | | 0 | 790 | 7 | 203 |
| A ring counted twice 10 from the pith | | 287 | 637 | 43 | 33 |
| A ring counted twice 10 from the bark | | 303 | 656 | 6 | 35 |

So **a mistake near either end, or in rings that overhang the reference, can go unnoticed,** and the
rings beyond it are then a year out. One that's found comes back in about 25 rings. The longest
sample takes about a second against the longest reference.
