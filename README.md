# tracesample

A Stet package that decides which request traces to keep within a storage budget. It favors rare
traces, slow ones, errors and quiet routes, and gives each kept trace a weight, so that you can still
estimate the original counts.

Add it to your project with `stet add PATH/TO/THIS/FOLDER local/tracesample`.

```stet
import local/tracesample { Batch, Estimate, Policy, Sampler, Summary, TraceId }

fn main() {
  // Keep about 1 MB of each batch.
  var sampler = Sampler.new(Policy { budget: 1_000_000 })

  for minute in 0..3 {
    var batch = Batch.new()
    for n in 0..100_000 {
      id = TraceId { high: u64(minute), low: u64(n) }
      batch.add(Summary { id, micros: 20_000, bytes: 2000, is_error: n % 100 == 0 })
    }

    sample = sampler.sample(batch)
    if sample.overrun is some(overrun) { Log.line("minute {minute}: {overrun}") }
    if sample.warning() is some(warning) { Log.line("minute {minute}: {warning}") }

    // Store each of sample.kept, with its weight(), even if there was a warning.
    errors = Estimate.count(sample.kept, summary => summary.is_error)
    Console.print("kept {sample.kept.size}, and about {errors.value.to_fixed(0)} errors happened")
  }
}
```

The demo takes a service through an outage, and compares the estimates with the truth, for a quiet
route too:

    stet build demo/main.stet -o tmp/demo && tmp/demo

| Call | What it does |
|-|-|
| `Batch.new()` and `add`, `Batch.of(summaries)`, `Batch.of_columns(…)` | Make a batch. `clear()` lets you use it again. |
| `sampler.sample(batch)` | Returns the kept traces, their bytes, any overrun, an account by route and the settings that were used, and adjusts the settings for the next batch. |
| `sample.warning()` | Says if the estimate of the batch's traces or bytes is more than four standard errors out. |
| `sampler.policy` | The budget, the surge limit, the floor, the favors and the caps on factors, which you can change between batches. |
| `sampler.debt` | The bytes of overrun that later batches haven't yet made up for. |
| `sampler.next_settings()` | The settings for the next batch, whose rate is the most that it will get. They're plain data, to send to other machines. |
| `select(batch, settings)` | Samples under fixed settings, such as `Settings { rate: Chance.one_in(100) }`. |
| `settings.keeps(summary)`, `settings.chance(summary)` | The plain version, for one trace. |
| `kept.weight()` | How many original traces this one stands for. |
| `Estimate.count(kept, test)`, `Estimate.total(kept, amount)` | Estimate a count or a sum, with a `standard_error()`. |
| `Estimate.count_by_route(kept, test)`, `Estimate.total_by_route(kept, amount)` | The same, for each route in the list. |

## How a trace is decided
Its **draw** is XXH32 of its 128-bit identifier, least significant byte first, with the settings'
seed. It's kept if the draw is below its **chance**, which is a whole number of parts in 2^32. Its
weight is one over that chance. A mandatory trace's chance is 1. Any other's is the rate times four
factors, up to 1:

| Factor | What it is | By default |
|-|-|-|
| Error | `favors.error` for an error, and otherwise 1 | 8 |
| Slowness | 1 + the longest duration in its band / `favors.slow_micros`, rounded down, up to `favors.slowest` | 250 ms, up to 16 |
| Rarity | `rarity[kind]`. A Sampler sets it to √(the commonest kind's recent bytes / this kind's), rounded down, up to `policy.rarest` | Up to 16 |
| Route | `settings.route_factor(route)`. A Sampler sets it to √(the busiest route's recent bytes / this route's), rounded down, up to `policy.quietest` | Up to 64 |

There are 256 **kinds**: the duration band, plus 32 times the size band, plus 128 for an error. The
duration band is the number of bits in the microseconds, up to 31. Size bands 1, 2 and 3 start at
4 KiB, 64 KiB and 1 MiB.

Rarity goes by bytes, and not by the number of traces. So large, slow traces can have a lower chance
than ordinary ones, even if there are few of them.

Estimates assume that identifiers are distinct, and weren't chosen by their draws. They're trusted,
and where that isn't so, an estimate can be far outside its standard error.
- Give a trace that has no identifier a random one, and not zero.
- If traces were already sampled by this package, and you want to sample them independently, use
  another seed.
- XXH32 isn't cryptographic, so someone who chooses identifiers may be able to get their traces kept
  or dropped. With the default seed, that's easy.

## When an estimate is far out
A standard error comes from the kept traces, and they can't show what's missing. So **an estimate can be
far out and still have a small standard error, even with hundreds of traces kept.** If none were kept,
the estimate is 0 with a standard error of 0, however many there were.

A sample does know two totals exactly: its batch's number of traces, and their bytes. Both include
mandatory traces. `sample.warning()` returns a `Warning` exactly when the estimate of either is more than
four standard errors too high or too low. An empty batch has none, and nor has one whose every chance
was certain. You can print it:

    estimated 215369179 bytes with a standard error of 13139386, but there were 400000000

Or read its `count` and `bytes`. Each is none if that total isn't out, and otherwise has the `estimate`,
with its `standard_error()`, and the `exact` figure. Each call reads the kept traces again, and a program
that never calls it pays nothing.

When there's a warning, distrust that sample's other estimates too. `sample.account` still has each
route's exact traces and bytes.

| Usual cause | What's out | What to do |
|-|-|-|
| Favored traces crowd out the ordinary ones, as in an outage | Both, too low | Lower `policy.favors`, `rarest` and `quietest`. Or set a floor and switch the surge limit off, which can cost many budgets. |
| Mandatory traces or debt leave the others little room | Both, too low | Raise the budget or `reserve_percent`, set a floor, or mark fewer traces as mandatory. |
| A few large traces have much of the bytes, and none was kept | The bytes, too low | Raise the budget until several are kept in each batch. Or mark them as mandatory, if the budget has room for them all. |
| The traces were already sampled with the same seed | Both, too high | Give each stage its own `seed`. |
| Many traces share an identifier, such as zero | Both, either way | Give each its own random identifier. |
| Only a few traces were kept | Either or both, too low | Raise the budget. Even with plenty kept, chance alone gives a rare warning. |

- **Only those two totals are checked.** Other estimates, such as durations, can be far out with no warning.
- **Fixed settings give no warning,** as `select` returns just the kept traces.
- **Store a sample that has a warning,** like any other. Dropping it would bias later totals, since it
  takes the high samples and the low ones together to be right on average.

## Routes
Give each summary a **route**, your own number from 0 to 4,095 for its endpoint, and quiet endpoints
get their share of the sample. It's 0 by default, and plays no part in the draw or the kind.

```stet
import local/tracesample { Batch, Estimate, Policy, Route, Sampler, Summary, TraceId }

fn main() {
  var batch = Batch.new()
  for n in 0..100_000 {
    route: Route = if n < 99_900 { 0 } else { 7 }
    batch.add(Summary { id: TraceId { low: u64(n) }, micros: 20_000, bytes: 2000, route })
  }

  var sampler = Sampler.new(Policy { budget: 1_000_000 })
  sample = sampler.sample(batch)

  // Route 7 has 12 of its 100 traces kept. With `quietest: 1` in the policy, it would have none.
  for line in sample.account {
    Console.print("route {line.route}: kept {line.kept_traces} of {line.traces}")
  }

  for found in Estimate.total_by_route(sample.kept, summary => F64(summary.micros)) {
    Console.print("route {found.route}: about {found.estimate.value.to_fixed(0)} µs in all")
  }
}
```

- A `Route` is a u16. `Route.of(n)` converts any number, and returns none if it's out of range.
  `Batch.of_columns` takes a list of routes as an optional last column.
- `sample.account` has a line for each route in the batch, in order, with its `traces`, `bytes`,
  `kept_traces` and `kept_bytes`. These are exact, and include mandatory traces and those of no bytes.
  A route that had nothing kept is in the account, but has no estimate.
- A Sampler has a running average for each kind within each route, leaving out mandatory traces. A
  route's **recent bytes** are its sum over the kinds, and a kind's are its sum over the routes. A route
  with none gets the cap, `policy.quietest`, unless no route has any, when all get 1.
- In fixed settings, every route's factor is 1. Change one with `settings.route_factors[9] = 5`, or
  all that aren't listed there with `settings.unlisted_route_factor`.

**Favoring quiet routes makes the totals less exact,** since busy routes give up space. These are from
ten batches of 200,000 traces over 500 routes, with a budget of 4 MB, which is under 1% of the bytes.
The nth busiest route has 1/n^1.5 of the busiest one's traffic.

| `policy.quietest` | Routes with nothing kept | Standard error of the total count | Of the total bytes | Of the count of errors |
|-:|-:|-:|-:|-:|
| 1, which favors none | 103 | 1.0% | 1.6% | 1.3% |
| 4 | 47 | 1.2% | 2.0% | 1.9% |
| 16 | 12 | 1.6% | 2.7% | 2.8% |
| 64, the default | 0 | 1.9% | 3.3% | 3.5% |

So the default cap about doubles them. If the quietest routes are quieter still, raise it. At 1/n^2,
it left 71 routes with nothing kept, and a cap of 1,024 left none, for a tenth more error.

## How the budget is approached
The budget is a target for each batch, mandatory traces included, and not a cap. After each batch, the
Sampler announces the highest rate that would have fit both that batch and a running average, or your
floor if that's higher. Chance alone then takes some batches a little over.

A batch that's unlike the last few could go far over at that rate. That happens in a surge, after a
very small first batch, and when traffic moves to a route that was quiet, or to a kind that was rare,
as in an outage. So there's a **surge limit**, `policy.surge_percent` of the budget, rounded down to a
byte. It's 200 by default, can be 100 or more, and is off if it's `none`.
- A batch's **expected bytes** are the sum of each trace's size times its chance, leaving out mandatory
  traces. If they'd be over the limit, the batch gets the highest rate at which they aren't, or the
  lowest rate if there's none. The other settings stay as announced, and weights follow the real rate.
- Mandatory traces come on top of the limit.
- Chance can still take a batch somewhat past it. A trace that's larger than the limit still has
  some chance, and if it's kept, it's kept whole.

With the limit on, **a batch that starts with a debt of 100 budgets or more is held tighter.** Its
**allowance** is the budget less its own mandatory bytes, or the reserve (below) if that's more. It gets
the highest rate, up to the one that the limit leaves it, at which its expected bytes fit the allowance,
or the lowest rate if there's none. But this never lowers a rate to below your floor. It's like any
limited batch otherwise, and the announced settings stay as they are.

Each overrun is measured from the budget, is reported and becomes debt, and later batches aim lower
until it's repaid. Unused budget isn't saved up, so the total is usually low. These are from trials of
100 batches or more with no routes or floor, and a budget of 400 to 1,000 traces unless it says otherwise:

| Traffic | Share of the budget used | With the limit off | Largest batch, in budgets | With the limit off |
|-|-:|-:|-:|-:|
| Steady | 98 to 99% | 98 to 99% | 1.2 | 1.2 |
| Steady, with a budget of about ten traces | 86 to 93% | 86 to 93% | 6.7 | 7.5 |
| Batch sizes vary by 80% either way | 87% | 87% | 2.1 | 2.9 |
| A first batch of 50, and then 40,000 each | 97% | 99% | 2.1 | 100 |
| A move from 16 to 17 ms, which crosses a band | 97% | 99% | 2.0 | 16 |
| An outage of five batches, with 30% errors | 91% | 98% | 1.9 | 18 |
| A few traces take a budget each | 94% | 94% | 4.0 | 4.0 |
| A budget of 20 traces, and 1 trace in 500 takes 5 budgets | 60% | 86% | 10 | 16 |
| A budget of 2 traces, and 1 trace in 500 takes 50 budgets | 60% | 100% | 51 | 150 |

The Sampler learns from the whole of a surge, so the next few batches leave room for another, even
with no debt. That's why much of the budget goes unused if very large traces keep surprising it. A
lower limit leaves more unused: at 100%, the batches of varying size used 74%.

Steady traffic on 500 routes used 97 to 98% of the budget. But **if traffic is spread over many more
routes than a batch has traces,** most of each batch is on routes that look quiet, so each is a surge.
With 200 traces a batch over 4,096 routes, the first 100 batches took 186% of the budget, before debt
held them to it. Use larger batches or a lower cap for such traffic. With `quietest: 4`, it took 101%.

Thinner traffic overspends until the debt is 100 budgets, and its allowance then holds it to the budget.
That may leave nothing to repay the debt with, and chance still moves it either way. With 50 traces a
batch, 10,000 batches took 101% of the budget, and left a debt of 126 budgets. **With the limit off, such
traffic can overspend for good.** The same batches took 151%, and the debt was still growing.

Debt never expires, and after a very large overrun the budget comes before the estimates, unless you
set a floor. Mandatory traces or a very large one can still cause that, and so can a surge with the
limit off. If such overruns keep coming, the total can run 100 budgets or more ahead. From there, with
the limit on, only mandatory traces, the reserve or the floor can be expected to add to the debt. To
forgive it, make a new Sampler, as in `sampler = Sampler.new(sampler.policy)`.

Mandatory traces and repayments come out of the budget first. If they leave less than
`policy.reserve_percent` of it (5 by default), the other traces get that much anyway, so that they
can still be estimated. A larger reserve gives better estimates after an overrun, but repays it more
slowly, or never. With a reserve of 0, the estimates may leave out whole batches.

## A floor under the rate
If you'd rather pay for storage than lose sight of your traffic, set `policy.floor`. A rate that would
have been lower is the floor instead, for the first batch too. The factors are chosen as usual and
multiply it, and weights follow the real chance.

```stet
import local/tracesample { Batch, Chance, Policy, Sampler, Summary, TraceId }

fn main() {
  var sampler = Sampler.new(Policy { budget: 1_000_000, floor: Chance.one_in(400) })

  for minute in 0..4 {
    // The second batch ends with a flood of mandatory traces.
    size = if minute == 1 { 102_000 } else { 100_000 }
    var batch = Batch.new()
    for n in 0..size {
      id = TraceId { high: u64(minute), low: u64(n) }
      batch.add(Summary { id, micros: 20_000, bytes: 2000, is_mandatory: n >= 100_000 })
    }

    // The last two keep 237 each. With no floor, they'd keep 23 and 64.
    sample = sampler.sample(batch)
    Console.print("kept {sample.kept.size}, with a debt of {sampler.debt} bytes")
  }

  // You can change it between batches. This is the default, which changes nothing.
  sampler.policy.floor = Chance { parts: 1 }
}
```

- **A floor may slow the repayment of debt, or keep even steady traffic over budget.** Each overrun is
  reported and becomes debt as usual. That debt can grow for as long as the floor stays, and later
  batches repay it once you lower the floor.
- **The surge limit still holds, and can take a batch below the floor.** If a batch would be expected
  to take more than the limit at the floor, it gets the highest rate that's within the limit. That can
  happen in an outage, whose errors are favored, and to every batch if the floor is high enough. To have
  the floor hold whatever it costs, set `surge_percent: none`.
- `next_settings()` shows a new floor at once. Fixed settings, as `select` takes, have no floor.

## Sending settings to other machines
The rate that `next_settings()` announces is the most that the next batch will get. `select` and
`keeps` have no limit, so in a surge, a machine that uses those settings keeps all that the Sampler
would of the same traces, and more, with lower weights. Its estimates are still honest, but nothing
holds its bytes down. To get the same decisions everywhere, do one of these:
- Send `sample.settings` once the batch has been sampled. A machine that has already selected under
  the announced settings can select again from just what it kept, and use the new weights.
- Set `surge_percent: none`. Every batch then gets exactly the announced settings.

## Speed
These are seconds for a billion summaries without routes, in batches of 2,000 to 1,000,000, on a shared
Intel Xeon with AVX-512. Half of the batches are filled with `add`, and the rest come as columns. Times
there drift by a quarter or more with the machine's load.

| Budget | `add`, for half of them | `sample` on four cores | `sample` on one | Reading and two estimates |
|-:|-:|-:|-:|-:|
| 1% of the bytes | 1.8 | 1.0 | 1.7 | 0.05 |
| 10% | 2.2 | 2.2 | 3.0 | 0.7 |

- Filling a batch takes longer than sampling it. Use `Batch.of_columns` if your data is already in
  columns, and otherwise `clear()` a batch and use it again.
- A batch of about 70,000 traces or more is shared among idle cores, unless it looks as if over a
  quarter will be kept. That never changes an answer. `STET_CORES=1` keeps it on one.
- Without AVX-512, `sample` takes about twice as long. Wasm and JavaScript are much slower.
- A call costs about 2 µs besides, of which checking the surge limit is about 0.2. A batch that's
  limited is scanned a second time. Its first scan is at the announced rate, so a floor that's far
  above what the limit allows costs time and memory in every batch.
- A batch takes 30 bytes a trace, and a kept trace takes 48. A list may have twice as much again to
  spare, and while a call runs, it may set aside room to keep the whole batch. A limited sample's
  list has nothing to spare.

With routes, `select` takes about a third longer, and `add` a tenth. `sample` also counts each trace
under its route, and then plans for each pair of a route and a kind that has recent bytes. These are
its times on one core of a shared AMD EPYC with AVX-512, at a budget of 1%. The nth busiest route has
1/n of the busiest one's traffic.

| Traces | No routes | 10 routes | 500 routes | 4,096 routes |
|-|-:|-:|-:|-:|
| A batch of 2,000 | 6 µs | 17 µs | 66 µs | 100 µs |
| A batch of 200,000 | 0.33 ms | 1.1 ms | 1.4 ms | 2.8 ms |
| A batch of 4,000,000 | 7 ms | 22 ms | 25 ms | 38 ms |
| The stream above, which has more kinds, for a billion | 2.3 s | 6.7 s | 13 s | 38 s |

- Idle cores share the counting of a large batch, which can halve its time, but not the planning.
- A batch of 100 takes 4 µs on three routes, whatever their numbers, and 3 µs without routes. A route
  that has stopped costs a little until its averages reach zero, a few dozen batches later.
- A batch with routes takes 32 bytes a trace. A kept trace still takes 48.
- A sample takes 40 bytes for each line of its account, and a few dozen for each route with recent bytes.
- A Sampler takes 32 to 48 bytes for each pair with recent bytes, and about twice that during a call.
  The stream's peak was 10 MB higher on 500 routes, and 18 MB on 4,096. With nearly all of the million
  pairs in use, it was under 100 MB.

To time your own machine on that stream at a budget of 1%, or on each call with one size of batch:

    stet build bench/stream.stet -o tmp/stream && tmp/stream 1 1000000000
    stet build bench/main.stet -o tmp/bench && tmp/bench 4000000

For 500 routes, add `--routes 500` to the first, or `500` to the second.

## What's proved, and what's only tested
`stet prove --list-claims` lists the claims. The words that they use are in sampling/answer.stet,
or beside the code that they're about.

These are proved of the plain version, `settings.keeps` and `settings.chance`, for all settings and
summaries:
- A trace's kind, chance and weight are as given above.
- A mandatory trace is always kept, and so is every trace at the full rate.
- Lowering the rate, with the other settings unchanged, only ever removes traces.
- A trace is kept exactly when its draw is below its chance. That chance is never zero, and doesn't
  depend on the identifier.
- A trace's chance is never lower than another's if it's at least as slow, has at least the same
  rarity and route factors, and has every mark that the other has.

These are proved of `select` and `Sampler.sample`, with their vector loops and threads:
- A batch holds exactly the summaries that it was given, by `add`, `of` or `of_columns`.
- The list has exactly the traces that the plain version keeps under the settings, once each, in the
  batch's order, and each with its plain chance.
- So mandatory traces are kept, a lower rate selects a subset, and a summary is decided alike in any
  batch. `select` with a sample's settings gives that sample's list.
- The vector loops count the same bytes as a plain loop would, and don't panic unless it would.

These are proved of a `Sampler`:
- It reports an overrun exactly when the traces that it returns take more than the budget, with the
  exact excess and the batch's exact mandatory bytes.
- The account is exact. It has a line for each of the batch's routes and no others, in order. Each
  counts just its own route's traces and bytes, in the batch and in the list, and the lines add up to
  the batch's and the sample's.
- The debt goes up or down by exactly what the batch was over or under, stopping at zero.
- A batch gets the settings that `next_settings()` announced, if it announced any, except that the
  rate may be lower. They have the policy's seed and favors.

These are proved of a sample's warning. They take the two estimates and their standard errors as
`Estimate` gives them, which is only tested.
- There's none if the batch is empty, or every chance was certain. Otherwise it names exactly the totals
  that are more than four standard errors from the batch's own, each with its estimate and exact figure,
  and there's none if neither is.
- If a batch has traces and none is kept, there's a warning of the count.

These are proved of how it plans. The **latest batch** is the last one that wasn't empty. A plan's
**room** is the bytes that it aims to keep of the traces that aren't mandatory.
- The announced rate is the highest whose expected bytes would fit the room, both for the latest batch
  and for the running average. If none would, or that's below the floor, it's the floor. The first batch
  is planned in the same way, from its own traffic.
- With no debt, the room is the budget less the mandatory bytes of the latest batch, or of the average.
  But it's never less than the reserve.
- Debt takes at most half of the room, or a hundredth of the debt if that's more. A debt of 100 budgets
  leaves just the reserve. That a smaller debt lowers the rate at all is only tested.
- Each route's running average of each kind moves a quarter of the way toward each batch that isn't
  empty.
- A kind or a route with fewer recent bytes never has a lower factor than one with more, and no factor
  is above its cap, `policy.rarest` or `policy.quietest`. A route with no recent bytes has the cap, unless
  no route has any, when all have 1. That fewer bytes otherwise earn a higher factor, and not just an
  equal one, is only tested.

These are proved of the surge limit, the allowance and the floor:
- With the limit on, a batch's expected bytes are no more than it, unless the rate is 1 in 2^32. That
  doesn't cap the bytes that are really kept.
- With the limit on, a batch that starts 100 budgets in debt has expected bytes within its allowance,
  unless its rate is no higher than the floor. That doesn't cap the debt, which goes by what's really kept.
- The limit and the allowance only remove traces, and no more than they have to. Every higher rate, up to
  the announced one, would be over the limit, or else above the floor and over the allowance of a batch
  that's 100 budgets in debt. So a batch gets exactly the announced settings if neither rules them out,
  or the limit is off.
- A batch that's like the latest is never limited, unless its announced rate is the floor. It has to
  have the same bytes of each kind on each route, and the same mandatory bytes.
- No batch gets a rate below the floor, unless it would be over the surge limit at the floor.
- Raising the floor, with nothing else changed, never removes a trace from the next sample, even a
  first or a limited one. It changes nothing that's announced but the rate, and that only if it was lower.

The proofs are about the source code, and about calls that return. They trust Stet's compiler and
standard library, and that threads give a plain loop's result.

These are only tested:
- Builds for x86-64 (with AVX-512, AVX2 and no vectors), Wasm and JavaScript give the same decisions,
  weights, rates and accounts, and so do one, two and four cores. ARM hasn't been tried.
- The draw is XXH32, and is evenly spread. So it's only tested that weights are right on average.
- `Estimate` adds the weights up correctly. Estimates by route are exactly those of each route alone.
- Estimates that are added up over many samples of mild traffic are within three standard errors of the
  truth. Nothing promises that of any one sample.
- How a warning is printed.
- That rarity and a route's factor are square roots, and that a batch repays a quarter of the debt.
  Each has its own test, and whole runs are compared with an independent model.
- What's really kept comes close to the budget.
- That traffic on one route gets the same rates, lists and weights as it would without routes.
- That the limit is 200% by default, the cap on route factors 64, and the floor 1 part.
- That programs with no floor get the same answers as before there was one.
- How much memory batches and samples take.

Indexes and overflow are checked at run time wherever they aren't proved safe. A count of bytes can
overflow only if a batch or the debt reaches 2^63 of them, and the call then panics.
