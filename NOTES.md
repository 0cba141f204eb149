# Notes

## Open questions about the spec
None.

## Rules that must always hold
1. A trace that I mark as mandatory is always kept.
2. Under the same settings, a trace gets the same decision on any machine, in any batch, and in the
   plain version.
3. Lowering the rate only ever removes traces.
4. The weights are honest: every trace has some chance, and its weight is one over that chance.
5. If a batch goes over my budget, I'm told, and by exactly how much.
6. On steady traffic, what's kept comes close to my budget, unless my floor keeps it over.
7. Being slower, rarer or an error never counts against a trace, other things being equal.
8. With the surge limit on, the traces that aren't mandatory are never expected to take more than it
   in any batch, unless the rate is already the lowest.
9. The limit only ever removes traces, never a mandatory one, and no more than it or rule 17 has to.
10. Weights stay honest in a limited batch: each is one over the chance that the trace really had.
11. A route with fewer recent bytes never gets a lower factor than one with more.
12. The account is exact: every trace of the batch is counted once, under its own route, and the
    lines add up to the sample's traces and bytes.
13. Raising the floor, with nothing else changed, never removes a trace from the next sample.
14. At the floor too, each weight is one over the chance that the trace really had.
15. Programs that set no floor get the same answers and speed as if there were no such thing.
16. I'm warned exactly when a sample's count or bytes are more than four standard errors from the truth.
17. With the limit on, a batch that starts 100 budgets in debt is never expected to add to it, unless the
    reserve or the floor requires that, or its mandatory traces alone do.
18. The surge limit wins over the floor. With the limit off, the floor always holds.

## Other rules
- Traffic with a rare, very large trace isn't steady, in rule 6. It may leave budget unused, and the
  owner accepts that.
- Nor is traffic that's spread over many more routes than a batch has traces. It may overspend until
  the debt is 100 budgets, or for good with the surge limit off, and the owner accepts that.
- The budget is a target for each batch, mandatory traces included.
- The floor is a chance, from 1 part in 2^32 to certain, and 1 part by default. It can be changed between
  batches, and the announced settings show that at once. A planned rate that's below it is raised to
  it, for the first batch too, and any other stays as it is. It plays no part in choosing the factors.
  Fixed settings have no floor.
- A floor may slow the repayment of debt, or keep steady traffic over budget. Each overrun is reported
  and becomes debt as usual, which has to be repaid like any other.
- The surge limit is a whole percent of the budget, 100 or more, and 200 by default. In bytes it's
  rounded down. It can be switched off, or changed between batches. Debt and mandatory bytes don't
  move the limit itself.
- A batch's expected bytes are the sum of each trace's size times its chance, leaving out mandatory
  traces. If they're over the limit under the announced settings, the batch gets the highest rate at
  which they aren't, or the lowest rate if there's none. That may be below the floor, and nothing else
  takes a rate below it. Its other settings stay as announced. Identifiers and draws play no part, so
  chance can still take a batch past the limit.
- With the limit on, a batch that starts with a debt of 100 budgets or more also has an allowance: the
  budget less its own mandatory bytes, or the reserve if that's more. It gets the highest rate, up to the
  one that the limit leaves it, at which its expected bytes fit that, or the lowest rate if there's none.
  But this never lowers a rate to below the floor. It's like any limited batch otherwise, and announced
  settings aren't affected.
- A sample's settings are those that were really used, and its list, weights, bytes, overrun and the
  debt follow from them. An overrun is measured from the budget, and not from the limit.
- A limited batch is learned from in whole, like any other. Its sample holds memory only for what it
  keeps, and a batch within the limit takes no noticeably longer than with the limit off.
- After a very large overrun, the budget comes before the estimates, down to the floor. Only a new
  Sampler forgives debt.
- Identifiers are trusted, within the limits that README.md gives.
- The rate is never zero. The lowest is 1 in 2^32.
- A Sampler's first batch is measured before it's sampled, as there's no earlier one to go by.
- An empty batch repays debt, but is left out of what the Sampler knows of the traffic.
- There's a running average for each kind within each route, and one for mandatory traces. Each moves
  a quarter of the way toward each batch, rounded up to a whole byte. A kind's recent bytes are its
  sum over the routes, and a route's are its sum over the kinds. Mandatory traces count toward neither.
- A batch aims to repay a quarter of the debt, or half of the room that mandatory traces leave if
  that's less. But it repays at least a hundredth of the debt, as far as the reserve and the
  floor allow. Debt never expires, and unused budget isn't saved up.
- The reserve is rounded up to a whole byte.
- Rarity goes by the recent bytes of a trace's kind, and may outweigh an error or slowness. A kind that
  hasn't been seen counts as the rarest.
- A route is from 0 to 4,095, and 0 by default. It plays no part in the draw or the kind, and its factor
  multiplies the chance. A column of routes is optional, but if it's given, even an empty one has to be
  as long as the others.
- A route's factor is the square root of the busiest route's recent bytes over its own, rounded down,
  up to the policy's cap, which is 64 by default. A route with no recent bytes gets the cap, unless no
  route has any, when all get 1. Planning and the surge limit go by each trace's whole chance.
- The account has a line for each route in the batch, in order of route. It includes mandatory traces
  and those of no bytes.
- Estimates by route cover each route in the list of kept traces, in order of route, even one where
  nothing matches. Each is exactly what asking about that route alone would give.
- A batch without routes pays next to nothing for them, and one on a few routes doesn't pay for all
  4,096. A Sampler does pay for each route that still has recent bytes.
- A warning goes by the figures that `Estimate` gives, rounding and all, unless every chance was certain.
  It changes no decision, weight or later rate, and a program that never asks for it doesn't pay for it.
- Kept traces come back in the batch's order. A summary that's given twice is decided twice, alike.
- A summary's size is a u32, so a trace is under 4 GiB. Each factor is from 1 to 1,024.
