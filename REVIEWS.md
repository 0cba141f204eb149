# Reviews
Each review describes the code as it was then. The owner has since settled every point below, and
README.md and NOTES.md say what holds today.

## 2027-01-09, after the floor was added
I found one bug, in the estimates. Decisions, weights, overruns and accounts were right in all that I
tried, from a program that imports the package:
- 16,000 generated batches against the plain version, with sizes around each block and part, repeated
  identifiers, the largest traces and factors, budgets from 0 to the largest, and policies that change
  midway. One core, four cores and AVX2 agreed, and so did no vectors, Wasm and JavaScript on 1,600.
- Batches of 100 million traces on up to 4,096 routes, which took 0.1 to 5.5 s each.
- Steady traffic of 200 to 20,000 traces a batch on 1 to 4,096 routes. It used 87 to 105% of the budget,
  apart from the thinly spread traffic that the owner has accepted.
- Ten patterns of identifier, 36 seeds against the default one, policies and settings as JSON (bad
  values too), the demo and README.md's three programs.

Unless it says otherwise, each case below starts with `Sampler.new(Policy { budget: 1_000_000 })`. A batch
has 100,000 traces. An **ordinary** one takes 20,000 µs and 2,000 bytes, has no marks and is on route 0.
A **timeout** is the same, but is an error and takes 5,000,000 µs. Traces come in the order given. An
identifier's high half is its batch's number, and its low half is its position, both from 0.

### Bug: with hundreds of traces kept, a count can be a tenth of the truth, with a small standard error
**Input.** Two ordinary batches, and then an outage: batches of 90,000 ordinary traces and 10,000 timeouts
on route 3. Ask each sample for `Estimate.count(sample.kept, _ => true)`.

**The right answer** is about 100,000, or else a standard error or a warning that shows how little is known.
SPEC.md promises honest estimates of the totals. README.md says that a standard error needs a few dozen
of the traces that you're asking about, and `standard_error` says that the truth is then within two of
them about 95% of the time. Here the question is about every trace, and hundreds were kept.

**What it did:**

| Batch | Kept | Of those, ordinary | Count | Of seeds 0 to 999, how many are over 20 standard errors out |
|-:|-:|-:|-:|-:|
| 2 | 988 | 0 | 9,882 ± 298 | 939 |
| 3 | 345 | 0 | 9,243 ± 488 | 490 |
| 4 | 400 | 0 | 9,734 ± 477 | 152 |

So for three batches, it seems that traffic fell by 90% and that every request failed. In truth traffic
didn't change, and one request in ten failed. It takes neither routes nor a surge:
- With 70,000 ordinary traces and 30,000 timeouts, all on route 0, batch 2 keeps 1,033 and counts
  31,026 ± 949. That's over 20 standard errors out, as it is for 337 of the 1,000 seeds.
- With steady traffic of 98,000 ordinary traces and 2,000 timeouts on route 3, from the first batch on,
  batch 2 keeps 511 and counts 2,060 ± 79. About 1 batch in 50 is over 20 standard errors out.
- With a budget of 100,000, and 50 mandatory traces after the 100,000 ordinary ones in every batch,
  batch 2 counts 50 ± 0. So do 72 of the first 1,000 batches.

### For the owner to decide
README.md or NOTES.md names each of these, but they could hurt a user.
1. **The floor doesn't hold in an outage,** which is when its ticket wants it. This is the open question
   in NOTES.md. With a floor of 1 in 400, batch 2 of the bug's outage still gets 3,276 parts, or 1 in
   1.3 million, and keeps no ordinary trace. The next three keep 1, 2 and 2, where the floor would keep
   about 225. The alternative is costly, though. With that floor and the limit off, the outage on route 0
   above keeps sight of its traffic, but owes 192 budgets after four batches.
2. **Debt that a floor ran up starves the batches after it.** After 1,440 ordinary batches at a floor of
   30,000,000, the debt is 572 budgets. With the floor back at 1, the next 503 batches get only the
   reserve, or about 25 traces each. At a batch a minute, a day's floor costs eight hours of poor
   estimates. The only way out is a new Sampler, which also forgets the traffic.
3. **Identifiers are trusted, and nothing warns when they're bad.** If the second half of a batch has the
   identifier 0, its count is 46,600 ± 3,045. And it took only 4.4 million tries to find 10,000
   identifiers that the default seed keeps. After one ordinary batch, a batch of 90,000 ordinary traces
   and those kept 21 budgets, in spite of the surge limit, and counted 2,091,800 ± 20,403. That matters
   where a client can send its own trace identifier.
4. **A machine that uses the announced settings has no limit.** On batch 2 of the bug's outage, `select`
   kept 21 budgets where the Sampler kept 2. It reports no overrun, as it has no budget.

## 2027-01-09, a second look at the same code
I found one more bug in the estimates, on traffic unlike the first one's. Nothing else was wrong in what
I tried, from a program that imports the package:
- Standard errors of counts, bytes and durations, on 1,000 batches each of about 20 kinds of steady traffic.
- 300 runs of 1,000 batches under ten policies, with 1 to 10,000 traces a batch on up to 500 routes, and
  other runs with up to 99% of the budget mandatory. With 1,000 traces or more, they used 84 to 104% of
  the budget, or up to 120% with a reserve of 100%, which never repays debt.
- 16 Samplers at once, in tasks and on threads, and calls that were stopped partway by a CPU limit.
- The draw against the C library's XXH32, on 100,000 identifiers and seeds.
- Selecting again under a limited sample's settings, as README.md describes, on 500 batches.
- Policies, settings, kept traces and accounts as JSON and as bytes. A whole `Sample` can't be written as
  either, since the compiler refuses its `Overrun`, but nothing promises that.
- Time and memory. With all million pairs of route and kind in use, a call took under 0.1 s, and the
  Sampler 73 MiB at its peak. High route numbers cost nothing, and mandatory traces that all come first
  at most double the time.

The cases use the Sampler, the ordinary traces and the identifiers of the review above.

### Bug: a sum can be half the truth, with a small standard error, though plenty of ordinary traces are kept
**Input.** Steady traffic, in which every batch has 100,000 ordinary traces and then 400 that are the same
but take 500,000 bytes. Ask each sample for `Estimate.total(sample.kept, summary => F64(summary.bytes))`.

**The right answer** is about 400 MB, as the same sample's account says, or else a standard error or a
warning that shows how little is known. `standard_error` says that with a few dozen traces, the truth is
within two of them about 95% of the time. README.md says that "standard errors are honest on traffic where
plenty of ordinary traces are kept", and its only exception is when favored or mandatory traces crowd
those out. Here nothing is crowded out, as every trace has the same chance. The owner has accepted that
a rare, very large trace may leave budget unused, but not that it may make a standard error wrong.

**What it did.** Batch 1 keeps 268 ordinary traces, and says **215 ± 13 MB**, which is 14 standard errors
out. Of the first 1,000 batches, 396 are over 10 out, and each of those kept over 100 traces. With other
traces in place of the 400:

| After the ordinary traces | Sum of | Truth | Batch 0 keeps | And says | Of 1,000 batches, over 10 standard errors out |
|-|-|-:|-:|-:|-:|
| 20 of 10,000,000 bytes | Bytes | 400 MB | 259 | 207 ± 13 MB | 878 |
| The same, with a floor of 1 in 400 | Bytes | 400 MB | 259 | 207 ± 13 MB | 947 |
| 20 of 2,000,000 bytes, which take 10 minutes | Durations | 14,000 s | 75 | 2,220 ± 256 s | 708 |

Adding up a few batches can make it look surer still: the first row's first ten come to 2,021 ± 40 MB, and
the truth is 4,000. Over 1,000 batches the sums are right, so it's the standard error that misleads.

It doesn't take two sharp sizes. With log-normal ones like bench/stream.stet's (a median of 2,048 bytes and
a spread of 1.6), 100,000 traces on 500 routes and a budget of 1%, every batch kept over 650. But the sum
of bytes was over 2 standard errors out in 166 of 1,000 batches, and over 4 in 33. An honest one would be
in about 46, and in none. Counts were as good as their standard errors said.

### For the owner to decide
README.md or NOTES.md names each of these, but they could hurt a user.
1. **Thinly spread traffic can overspend for good, which is more than the owner accepted.** The ticket
   accepts "the overspending that's documented", and README.md's example ends when debt holds it to the
   budget. A little way from that example, debt never does. These are 10,000 batches of ordinary traces,
   with a budget of 40,000, and each route drawn by `below(4096)` from one `random.new(1)`:

   | Traces a batch | Policy | Share of the budget used | Debt at the end, in budgets |
   |-:|-|-:|-:|
   | 200 | The default, as in README.md | 100% | 93 |
   | 100 | The default | 118% | 1,850 |
   | 50 | The default | 151% | 5,141 |
   | 200 | `reserve_percent: 10` | 155% | 5,532 |
   | 200 | `quietest: 1024`, which README.md suggests for very quiet routes | 199% | 9,986 |
   | 200 | That, and `surge_percent: none` | 384% | 28,444 |

2. **Sampling twice with the default seed gives ten times the count, and ten budgets.** Take what `select`
   keeps of 1,000,000 ordinary traces at a rate of 1 in 10, and give those 100,099 to a new Sampler, as an
   agent and then a collector would. It keeps 10 budgets, in spite of the surge limit, and counts
   1,008,397 ± 14,173. After 200 such batches it owes 90 budgets. With `seed: 1` all is well, as README.md
   says, but both seeds are 0 by default and nothing warns.
3. **Traces that are rare, slow and on a quiet route can have the lowest chance, if they're large.** Rarity
   goes by bytes, and slow traces often are large. With a budget of 100,000,000, take 100,000 ordinary
   traces and 1,000 on route 7 that take 500,000 µs and 4,000,000 bytes. An ordinary one has 1 chance
   in 9.5, and a slow one 1 in 51. SPEC.md asks to favor rare and slow traces.
