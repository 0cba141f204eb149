# Reviews

## 2027-01-09, after the floor was added
I found one bug, in the estimates. Decisions, weights, overruns and accounts were right in all that I
tried, from a program that imports the package:
- 16,000 generated batches against the plain version, with sizes around each block and part, repeated
  identifiers, the largest traces and factors, budgets from 0 to the largest, and policies that change
  midway. One core, four cores and AVX2 agreed, and so did no vectors, Wasm and JavaScript on 1,600.
- Batches of 100 million traces on up to 4,096 routes, which took 0.1 to 5.5 s each.
- Steady traffic of 200 to 20,000 traces a batch on 1 to 4,096 routes. It used 87 to 105% of the budget,
  apart from the thinly spread traffic that the owner has accepted.
- Ten patterns of identifier, 36 seeds against the default one, policies and settings as JSON (bad
  values too), the demo and README.md's three programs.

Unless it says otherwise, each case below starts with `Sampler.new(Policy { budget: 1_000_000 })`. A batch
has 100,000 traces. An **ordinary** one takes 20,000 µs and 2,000 bytes, has no marks and is on route 0.
A **timeout** is the same, but is an error and takes 5,000,000 µs. Traces come in the order given. An
identifier's high half is its batch's number, and its low half is its position, both from 0.

### Bug: with hundreds of traces kept, a count can be a tenth of the truth, with a small standard error
**Input.** Two ordinary batches, and then an outage: batches of 90,000 ordinary traces and 10,000 timeouts
on route 3. Ask each sample for `Estimate.count(sample.kept, _ => true)`.

**The right answer** is about 100,000, or else a standard error or a warning that shows how little is known.
SPEC.md promises honest estimates of the totals. README.md says that a standard error needs a few dozen
of the traces that you're asking about, and `standard_error` says that the truth is then within two of
them about 95% of the time. Here the question is about every trace, and hundreds were kept.

**What it did:**

| Batch | Kept | Of those, ordinary | Count | Of seeds 0 to 999, how many are over 20 standard errors out |
|-:|-:|-:|-:|-:|
| 2 | 988 | 0 | 9,882 ± 298 | 939 |
| 3 | 345 | 0 | 9,243 ± 488 | 490 |
| 4 | 400 | 0 | 9,734 ± 477 | 152 |

So for three batches, it seems that traffic fell by 90% and that every request failed. In truth traffic
didn't change, and one request in ten failed. It takes neither routes nor a surge:
- With 70,000 ordinary traces and 30,000 timeouts, all on route 0, batch 2 keeps 1,033 and counts
  31,026 ± 949. That's over 20 standard errors out, as it is for 337 of the 1,000 seeds.
- With steady traffic of 98,000 ordinary traces and 2,000 timeouts on route 3, from the first batch on,
  batch 2 keeps 511 and counts 2,060 ± 79. About 1 batch in 50 is over 20 standard errors out.
- With a budget of 100,000, and 50 mandatory traces after the 100,000 ordinary ones in every batch,
  batch 2 counts 50 ± 0. So do 72 of the first 1,000 batches.

### For the owner to decide
README.md or NOTES.md names each of these, but they could hurt a user.
1. **The floor doesn't hold in an outage,** which is when its ticket wants it. This is the open question
   in NOTES.md. With a floor of 1 in 400, batch 2 of the bug's outage still gets 3,276 parts, or 1 in
   1.3 million, and keeps no ordinary trace. The next three keep 1, 2 and 2, where the floor would keep
   about 225. The alternative is costly, though. With that floor and the limit off, the outage on route 0
   above keeps sight of its traffic, but owes 192 budgets after four batches.
2. **Debt that a floor ran up starves the batches after it.** After 1,440 ordinary batches at a floor of
   30,000,000, the debt is 572 budgets. With the floor back at 1, the next 503 batches get only the
   reserve, or about 25 traces each. At a batch a minute, a day's floor costs eight hours of poor
   estimates. The only way out is a new Sampler, which also forgets the traffic.
3. **Identifiers are trusted, and nothing warns when they're bad.** If the second half of a batch has the
   identifier 0, its count is 46,600 ± 3,045. And it took only 4.4 million tries to find 10,000
   identifiers that the default seed keeps. After one ordinary batch, a batch of 90,000 ordinary traces
   and those kept 21 budgets, in spite of the surge limit, and counted 2,091,800 ± 20,403. That matters
   where a client can send its own trace identifier.
4. **A machine that uses the announced settings has no limit.** On batch 2 of the bug's outage, `select`
   kept 21 budgets where the Sampler kept 2. It reports no overrun, as it has no budget.
