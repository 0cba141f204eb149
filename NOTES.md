# Notes

## Open questions about the spec
- **Is traffic with a rare, very large trace "steady", in rule 6?** It's taken not to be, since each
  such trace is a surge. The limit cuts it, later batches still leave room for another, and unused
  budget isn't saved up. In trials where 1 trace in 500 took 5 or 50 budgets, about 60% of the budget
  was used. With the limit off it was 86 to 106%, but one batch took up to 150 budgets. The
  alternative is to plan from less than the whole of a limited batch, or to save up unused budget.

## Rules that must always hold
1. A trace that I mark as mandatory is always kept.
2. Under the same settings, a trace gets the same decision on any machine, in any batch, and in the
   plain version.
3. Lowering the rate only ever removes traces.
4. The weights are honest: every trace has some chance, and its weight is one over that chance.
5. If a batch goes over my budget, I'm told, and by exactly how much.
6. On steady traffic, what's kept comes close to my budget.
7. Being slower, rarer or an error never counts against a trace, other things being equal.
8. With the surge limit on, the traces that aren't mandatory are never expected to take more than it
   in any batch, unless the rate is already the lowest.
9. The limit only ever removes traces, never a mandatory one, and no more than it has to.
10. Weights stay honest in a limited batch: each is one over the chance that the trace really had.

## Other rules
- The budget is a target for each batch, mandatory traces included.
- The surge limit is a whole percent of the budget, 100 or more, and 200 by default. In bytes it's
  rounded down. It can be switched off, or changed between batches. Debt and mandatory bytes don't
  move it.
- A batch's expected bytes are the sum of each trace's size times its chance, leaving out mandatory
  traces. If they're over the limit under the announced settings, the batch gets the highest rate at
  which they aren't, or the lowest rate if there's none. Its other settings stay as announced.
  Identifiers and draws play no part, so chance can still take a batch past the limit.
- A sample's settings are those that were really used, and its list, weights, bytes, overrun and the
  debt follow from them. An overrun is measured from the budget, and not from the limit.
- A limited batch is learned from in whole, like any other. Its sample holds memory only for what it
  keeps, and a batch within the limit takes no noticeably longer than with the limit off.
- After a very large overrun, the budget comes before the estimates. Only a new Sampler forgives debt.
- Identifiers are trusted, within the limits that README.md gives.
- The rate is never zero. The lowest is 1 in 2^32.
- A Sampler's first batch is measured before it's sampled, as there's no earlier one to go by.
- An empty batch repays debt, but is left out of what the Sampler knows of the traffic.
- The running average moves a quarter of the way toward each batch, rounded up to a whole byte.
- A batch aims to repay a quarter of the debt, or half of the room that mandatory traces leave if
  that's less. But it repays at least a hundredth of the debt, as far as the reserve allows. Debt
  never expires, and unused budget isn't saved up.
- The reserve is rounded up to a whole byte.
- Rarity goes by the recent bytes of a trace's kind, in the running average, and may outweigh an error
  or slowness. A kind that hasn't been seen counts as the rarest. Mandatory traces don't count toward
  rarity.
- Kept traces come back in the batch's order. A summary that's given twice is decided twice, alike.
- A summary's size is a u32, so a trace is under 4 GiB. Each factor is from 1 to 1,024.
