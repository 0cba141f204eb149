# tracesample

This Stet package decides which request traces to keep when there are more than you can store. You
give it batches of trace summaries and a budget in bytes. It favors rare traces, slow ones, errors and
quiet routes, and it gives each kept trace a weight, so that you can still estimate the original totals.

## Sampling to a budget
Add the package to your project with `stet add PATH/TO/THIS/FOLDER local/tracesample`. Then put this in
src/main.stet, and run it with `stet run src/main.stet`.

```stet
import local/tracesample { Batch, Estimate, Policy, Sampler, Summary, TraceId }

fn main() {
  // Keep about 1 MB of each batch.
  var sampler = Sampler.new(Policy { budget: 1_000_000 })

  for minute in 0..3 {
    // Each batch has 200 MB of traces, and 1,000 of them are errors.
    var batch = Batch.new()
    for n in 0..100_000 {
      id = TraceId { high: u64(minute), low: u64(n) }
      batch.add(Summary { id, micros: 20_000, bytes: 2000, is_error: n % 100 == 0 })
    }

    // Store each of sample.kept, with its weight(), even if there's a warning.
    sample = sampler.sample(batch)
    errors = Estimate.count(sample.kept, summary => summary.is_error)
    Console.print("kept {sample.kept.size}, and about {errors.value.to_fixed(0)} errors happened")

    if sample.overrun is some(overrun) { Console.print("  {overrun}") }
    if sample.warning() is some(warning) { Console.print("  {warning}") }
  }
}
```

It prints:

    kept 484, and about 926 errors happened
    kept 538, and about 1069 errors happened
      76000 bytes over the budget, with 0 bytes of mandatory traces
    kept 469, and about 1017 errors happened

The budget is a target and not a cap. The second batch went over by chance, so the third aimed lower.
The Sampler does that by adjusting the **rate**, which is the chance of a trace that nothing favors. A
trace that you mark with `is_mandatory` is always kept, and counts toward the budget.

| Call | What it does |
|-|-|
| `Batch.new()` and `add`, `Batch.of(summaries)`, `Batch.of_columns(…)` | These make a batch, and `clear()` lets you use it again. |
| `sampler.sample(batch)` | It returns the kept traces, their bytes, any overrun, an account by route and the settings that were used. |
| `sample.warning()` | It says if the estimate of the batch's traces or bytes is far out. |
| `sampler.policy` | It holds the budget and your other choices, which you can change between batches. |
| `sampler.debt` | It's the bytes of overrun that later batches haven't yet made up for. |
| `sampler.next_settings()` | It announces the next batch's settings, or none until a trace has been seen. |
| `select(batch, settings)` | It samples under fixed settings, such as `Settings { rate: Chance.one_in(100) }`. |
| `settings.keeps(summary)`, `settings.chance(summary)` | These are the plain version, which decides one trace. |
| `kept.weight()` | It says how many original traces this one stands for. |
| `Estimate.count(kept, test)`, `Estimate.total(kept, amount)` | These estimate a count or a sum, with a `standard_error()`. |
| `Estimate.count_by_route(kept, test)`, `Estimate.total_by_route(kept, amount)` | These do the same for each route. |

For a longer example, `stet build demo/main.stet -o tmp/demo && tmp/demo` takes a service through an
outage, and compares the estimates with the truth.

## What's proved, and what's only tested
These rules are proved for every input. The sections below explain their terms. A name that reads like a
sentence is in proved.stet, and the others are the functions that carry the claims.

| Rule | Where it's claimed |
|-|-|
| A batch holds exactly the summaries that it was given. | `Batch.add`, `of`, `of_columns` |
| The vector loops and threads keep just what the plain version does, in the batch's order, so a summary is decided alike in any batch. | `select`, `Sampler.sample`, `a_summary_is_decided_alike` |
| A mandatory trace is always kept. | `select_keeps_mandatory_traces`, `a_sample_keeps_mandatory_traces` |
| Lowering the rate only removes traces. | `a_lower_rate_selects_a_subset` |
| A trace's kind, and its chance and weight under given settings, are as described below. It's kept just when its draw is below its chance. | `a_kind_is_as_documented`, `a_chance_is_as_documented`, `Kept.weight`, `Settings.keeps` |
| Being slower or an error never lowers a chance, if the other factors are as high. | `favored_traces_never_lose` |
| Every overrun is reported exactly, and the debt and the account are exact. | `Sampler.sample` |
| The announced rate is the highest that fits the room, or the floor. The room is at least the reserve, and only debt makes it less than what mandatory traces leave. | `Sampler.next_settings`, `room_beside` |
| A kind or a route with fewer recent bytes never has a lower factor, and none is over its cap. | `Sampler.next_settings` |
| With the surge limit on, a batch's expected bytes are within it, unless its rate is the lowest. In deep debt they're within its allowance, unless its rate is no higher than the floor. | `the_surge_limit_holds`, `the_allowance_holds` |
| Those limits only remove traces, and lower the rate no more than they have to. | `the_limits_only_remove`, `Sampler.sample` |
| Only the surge limit goes below the floor, and raising the floor never removes a trace from the next sample. | `only_the_surge_limit_goes_below_the_floor`, `raising_the_floor_never_removes` |
| A warning names just the totals that are over four standard errors out, going by `Estimate`'s figures, unless every chance was certain. | `a_sample_warns_of_what_is_far_out` |

`stet prove --list-claims` lists every claim. The proofs are about the source code, and about calls that
return. They trust Stet's compiler and standard library, and that threads give a plain loop's result.
Indexes and overflow are checked at run time wherever they aren't proved safe. A count of bytes can
overflow only if a batch or the debt reaches 2^63 of them, and the call then panics.

These are only tested:
- What's really kept comes close to the budget.
- The draw is XXH32 and is evenly spread, so weights are right on average.
- `Estimate` adds up the weights and their standard errors correctly, by route too.
- Builds for x86-64 (with AVX-512, AVX2 and no vectors), Wasm and JavaScript give the same answers, and so
  do one, two and four cores. ARM hasn't been tried.
- The factors for rarity and routes are square roots, and a debt that isn't deep lowers the rate. Whole
  runs are also compared with an independent model.
- Traffic on one route is sampled as it would be without routes.
- The defaults, the printed messages and the memory that's used are as described here.

## How the budget is approached
A batch's **expected bytes** are the sum of each trace's size times its chance, leaving out mandatory
traces. Its **room** is what mandatory traces and repayments of debt leave of the budget. After each
batch, the Sampler announces the highest rate at which the expected bytes would have fit the room, both
for that batch and for a running average.

The room is never less than the **reserve**, which is `policy.reserve_percent` of the budget, or 5% by
default. A larger reserve gives better estimates after an overrun, but repays it more slowly, or never.
With a reserve of 0, the estimates may leave out whole batches.

Each overrun is measured from the budget, is reported and becomes **debt**, and later batches aim lower
until it's repaid. Unused budget isn't saved up. Debt never expires, so after a very large overrun, the
budget comes before the estimates unless you set a floor. To forgive a debt, make a new Sampler, as in
`sampler = Sampler.new(sampler.policy)`.

### The surge limit and the allowance
A batch that's unlike the last few could go far over at the announced rate. That happens in a surge, after
a very small first batch, and when traffic moves to a quiet route or a rare kind, as in an outage. So a
batch's expected bytes have two limits. If they'd be over either, it gets the highest rate at which they
aren't, or the lowest rate if there's none. Its other settings stay as announced, and its weights follow
the real rate.
- The **surge limit** is `policy.surge_percent` of the budget, rounded down to a byte. It's 200 by default,
  and can be 100 or more. Mandatory traces come on top of it, and debt doesn't move it.
- The **allowance** applies to a batch that starts in **deep debt**, which is 100 budgets or more. It's the
  budget less the batch's own mandatory bytes, or the reserve if that's more. From there, only mandatory
  traces, the reserve or the floor can be expected to add to the debt.

`surge_percent: none` switches both off. Neither caps the bytes that are really kept, as chance can take
a batch past them. Even a trace that's larger than the limit has some chance, and is then kept whole.

### A floor under the rate
If you'd rather pay for storage than lose sight of your traffic, set a floor, as in
`Policy { budget: 1_000_000, floor: Chance.one_in(400) }`. A planned rate that would have been lower is
the floor instead, for the first batch too, and `next_settings()` shows a new floor at once. The factors
are chosen as usual. The default is the lowest rate, `Chance { parts: 1 }`, which changes nothing.
- **A floor may slow the repayment of debt, or keep even steady traffic over budget.** The debt can grow
  for as long as the floor stays, and later batches repay it once you lower the floor.
- **The surge limit can take a batch below the floor,** though the allowance can't. That can happen in an
  outage, whose errors are favored, and to every batch if the floor is high enough. To have the floor hold
  whatever it costs, switch the limit off.

## How a trace is decided
A trace's **draw** is XXH32 of its 128-bit identifier, least significant byte first, with the settings'
seed. It's kept if the draw is below its **chance**, which is a whole number of parts in 2^32, and never
zero. Its weight is one over that chance. A mandatory trace's chance is 1. Any other's is the rate times
four factors, up to 1:

| Factor | What it is | By default |
|-|-|-|
| Error | It's `favors.error` for an error, and otherwise 1. | 8 |
| Slowness | It's 1 + the longest duration in its band / `favors.slow_micros`, rounded down, up to `favors.slowest`. | 250 ms, up to 16 |
| Rarity | It's `rarity[kind]`, which a Sampler sets to √(the commonest kind's recent bytes / this kind's), rounded down, up to `policy.rarest`. | Up to 16 |
| Route | It's `route_factor(route)`, which a Sampler sets to √(the busiest route's recent bytes / this route's), rounded down, up to `policy.quietest`. | Up to 64 |

There are 256 **kinds**. A trace's kind is its duration band, plus 32 times its size band, plus 128 for an
error. The duration band is the number of bits in the microseconds, up to 31. Size bands 1, 2 and 3 start
at 4 KiB, 64 KiB and 1 MiB.

**Recent bytes** are a running average that leaves out mandatory traces. Rarity goes by bytes, and not by
the number of traces, so large, slow traces can have a lower chance than ordinary ones, even if they're few.

A trace has to be under 4 GiB, and each factor is from 1 to 1,024. Identifiers are trusted to be distinct,
and not chosen by their draws. XXH32 isn't cryptographic, so someone who chooses identifiers may be able
to get their traces kept or dropped. With the default seed, that's easy.

### Routes
A summary's `route` is your own number for its endpoint, from 0 to 4,095. It's 0 by default, and plays no
part in the draw or the kind. `Route.of(n)` converts any number, and returns none if it's out of range.
`Batch.of_columns` takes the routes as an optional last column.

`sample.account` has a line for each route in the batch, in order, with its exact `traces`, `bytes`,
`kept_traces` and `kept_bytes`. These include mandatory traces and those of no bytes. A route that had
nothing kept is in the account, but has no estimate.

A route with no recent bytes gets the factor `policy.quietest`, unless no route has any, when all get 1.
In fixed settings, every route's factor is 1. Change one with `settings.route_factors[9] = 5`, or all that
aren't listed there with `settings.unlisted_route_factor`.

### Sending settings to other machines
Settings are plain data, which you can send anywhere. But `select` and `keeps` have no limits, floor or
warning. So in a surge, a machine that uses the announced settings keeps all that the Sampler would, and
more. Its estimates are still honest, but nothing holds its bytes down. To get the same decisions
everywhere, do one of these:
- Send `sample.settings` once the batch has been sampled. A machine that has already selected under the
  announced settings can select again from just what it kept, and use the new weights.
- Switch the surge limit off, so that every batch gets exactly the announced settings.

## When an estimate is far out
A standard error comes from the kept traces, and they can't show what's missing. So **an estimate can be
far out and still have a small standard error, even with hundreds of traces kept.** If none were kept,
the estimate is 0 with a standard error of 0.

A sample does know its batch's exact number of traces, and their bytes, including mandatory ones.
`sample.warning()` returns a `Warning` when the estimate of either is more than four standard errors too
high or too low. An empty batch has none, and nor has one whose every chance was certain. It prints as:

    estimated 215369179 bytes with a standard error of 13139386, but there were 400000000

Its `count` and `bytes` are each none if that total isn't out, and otherwise have the `estimate` and the
`exact` figure.
- **Only those two totals are checked.** Other estimates, such as durations, can be far out with no warning.
  When there is one, distrust them too.
- **Store a sample that has a warning,** like any other. Dropping it would bias later totals, since it takes
  the high samples and the low ones together to be right on average.

| Usual cause | What's out | What to do |
|-|-|-|
| Favored traces crowd out the ordinary ones, as in an outage. | Both, too low | Lower `policy.favors`, `rarest` and `quietest`. Or set a floor and switch the surge limit off, which can cost many budgets. |
| Mandatory traces or debt leave the others little room. | Both, too low | Raise the budget or the reserve, set a floor, or mark fewer traces as mandatory. |
| A few large traces have much of the bytes, and none was kept. | The bytes, too low | Raise the budget until several are kept in each batch. Or mark them as mandatory, if the budget has room for them all. |
| The traces were already sampled with the same seed. | Both, too high | Give each stage its own `seed`. |
| Many traces share an identifier, such as zero. | Both, either way | Give each its own random identifier. |
| Only a few traces were kept. | Either or both, too low | Raise the budget. Even with plenty kept, chance alone gives a rare warning. |

## Measurements
### How much of the budget is used
These are from trials of 100 batches or more, with no routes or floor. The budget is 400 to 1,000 traces,
unless a row says otherwise.

| Traffic | Share of the budget used | With the limit off | Largest batch, in budgets | With the limit off |
|-|-:|-:|-:|-:|
| Steady | 98 to 99% | 98 to 99% | 1.2 | 1.2 |
| Steady, with a budget of about ten traces | 86 to 93% | 86 to 93% | 6.7 | 7.5 |
| Batch sizes vary by 80% either way | 87% | 87% | 2.1 | 2.9 |
| A first batch of 50, and then 40,000 each | 97% | 99% | 2.1 | 100 |
| A move from 16 to 17 ms, which crosses a band | 97% | 99% | 2.0 | 16 |
| An outage of five batches, with 30% errors | 91% | 98% | 1.9 | 18 |
| A few traces take a budget each | 94% | 94% | 4.0 | 4.0 |
| A budget of 20 traces, and 1 trace in 500 takes 5 budgets | 60% | 86% | 10 | 16 |
| A budget of 2 traces, and 1 trace in 500 takes 50 budgets | 60% | 100% | 51 | 150 |

After a surge, the next few batches leave room for another, even with no debt. That's why **much of the
budget goes unused if very large traces keep surprising the Sampler.** A lower limit leaves more unused.
At 100%, the batches of varying size used 74%.

Steady traffic on 500 routes used 97 to 98%. But **traffic that's spread over many more routes than a batch
has traces can overspend until the debt is deep, or for good with the limit off.** Most of each batch is
then on routes that look quiet, so each is a surge. Use larger batches or a lower `quietest` for it.
- With 200 traces a batch over 4,096 routes, the first 100 batches took 186% of the budget. With
  `quietest: 4`, they took 101%.
- With 50 traces a batch, 10,000 batches took 101%, or 151% with the limit off. They left a debt of 126
  budgets, since the allowance may leave nothing to repay it with, and chance still moves it.

### What favoring quiet routes costs
Busy routes give up space, so **the default cap about doubles the standard errors of the totals.** These
are from ten batches of 200,000 traces over 500 routes, with a budget of 4 MB, which is under 1% of the
bytes. The nth busiest route has 1/n^1.5 of the busiest one's traffic.

| `policy.quietest` | Routes with nothing kept | Standard error of the total count | Of the total bytes | Of the count of errors |
|-:|-:|-:|-:|-:|
| 1, which favors none | 103 | 1.0% | 1.6% | 1.3% |
| 4 | 47 | 1.2% | 2.0% | 1.9% |
| 16 | 12 | 1.6% | 2.7% | 2.8% |
| 64, the default | 0 | 1.9% | 3.3% | 3.5% |

If your quietest routes are quieter still, raise the cap. At 1/n^2, the default left 71 routes with nothing
kept, and 1,024 left none, for a tenth more error.

### Speed
These are seconds for a stream of a billion summaries without routes, in batches of 2,000 to 1,000,000, on a
shared Intel Xeon with AVX-512. Times there drift by a quarter or more with the machine's load.

| Budget | `add`, for half of them | `sample` on four cores | `sample` on one | Reading and two estimates |
|-:|-:|-:|-:|-:|
| 1% of the bytes | 1.8 | 1.0 | 1.7 | 0.05 |
| 10% | 2.2 | 2.2 | 3.0 | 0.7 |

These are the times of `sample` on one core of a shared AMD EPYC with AVX-512, at a budget of 1%. The nth
busiest route has 1/n of the busiest one's traffic.

| Traces | No routes | 10 routes | 500 routes | 4,096 routes |
|-|-:|-:|-:|-:|
| A batch of 2,000 | 6 µs | 17 µs | 66 µs | 100 µs |
| A batch of 200,000 | 0.33 ms | 1.1 ms | 1.4 ms | 2.8 ms |
| A batch of 4,000,000 | 7 ms | 22 ms | 25 ms | 38 ms |
| The stream above, which has more kinds | 2.3 s | 6.7 s | 13 s | 38 s |

- Filling a batch takes longer than sampling it. Use `Batch.of_columns` if your data is already in columns,
  and otherwise `clear()` a batch and use it again.
- A batch of about 70,000 traces or more is shared among idle cores, unless it looks as if over a quarter
  will be kept. `STET_CORES=1` keeps it on one.
- Without AVX-512, `sample` takes about twice as long. Wasm and JavaScript are much slower.
- With routes, `select` takes about a third longer, and `add` a tenth. A Sampler pays only for the routes
  that have recent bytes, whatever their numbers, and forgets one a few dozen batches after it stops.
- A call costs about 2 µs besides, of which checking the surge limit is about 0.2. A limited batch is
  scanned at the announced rate and then again, so a floor that's far above what the limit allows costs
  time and memory in every batch.
- `sample.warning()` reads the kept traces on each call, and costs nothing if you never call it.

To time your own machine on that stream at a budget of 1%, or on each call with one size of batch, run one
of these. For 500 routes, add `--routes 500` to the first, or `500` to the second.

    stet build bench/stream.stet -o tmp/stream && tmp/stream 1 1000000000
    stet build bench/main.stet -o tmp/bench && tmp/bench 4000000

### Memory
- A batch takes 30 bytes a trace, or 32 with routes, and a kept trace takes 48. A list may have twice as
  much again to spare, though a limited sample's has none. While a call runs, it may set aside room to keep
  the whole batch.
- A sample takes 40 bytes for each line of its account, and a few dozen for each route with recent bytes.
- A Sampler takes 32 to 48 bytes for each pair of a route and a kind that has recent bytes, and about twice
  that during a call. With nearly all of the million pairs in use, it took under 100 MB.
