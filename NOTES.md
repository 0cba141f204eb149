# Notes

## Open questions about the spec
- **What is "rare"?** A summary has no route or service name. So a trace is rare if traces with
  about its duration, about its size and its error mark were a small share of recent bytes. Going
  by counts would also favor traces that are few but large, which now may get no favor at all.
- **May rarity outweigh an error or slowness?** It may. When nearly every trace is an error, one
  that isn't has twice an error's chance. The alternative is to raise the errors' factor to match.
- **What does the budget cover?** It's taken to be bytes for each batch, mandatory traces included.
  It's a target and not a cap, since dropping what goes over would spoil the estimates.
- **May one batch go far over?** It may, since its settings come from earlier batches. In trials, a
  move from 16 to 17 ms, which crosses a band, kept 16 budgets in one batch. An outage kept the whole
  batch, and so did a first batch that was tiny or all mandatory. Measuring each batch before it's
  sampled would stop that, but takes a second scan, and settings couldn't be announced ahead.
- **After a very large overrun, does the budget come first, or the estimates?** The budget does.
  Past a debt of 50 budgets, other traces get under half of their room, and by 100 only the reserve.
  Debt never expires, so a long flood of mandatory traces is followed by a longer lean spell. The
  alternative is to forgive old debt, and let the total stay over.
- **May identifiers be trusted?** They are. In trials, giving a tenth of the traces an identifier of
  zero made a count 10% low, and choosing 2% of them to win made it five times too high. Catching
  repeats or using a keyed hash would be slower.
- **May the rate be zero?** No. A trace with no chance can't be estimated, so the lowest rate is
  1 in 2^32.

## Rules that must always hold
1. A trace that I mark as mandatory is always kept.
2. Under the same settings, a trace gets the same decision on any machine, in any batch, and in the
   plain version.
3. Lowering the rate only ever removes traces.
4. The weights are honest: every trace has some chance, and its weight is one over that chance.
5. If a batch goes over my budget, I'm told, and by exactly how much.
6. On steady traffic, what's kept comes close to my budget.
7. Being slower, rarer or an error never counts against a trace, other things being equal.

## Other rules
- A Sampler's first batch is measured before it's sampled, as there's no earlier one to go by.
- An empty batch repays debt, but is left out of what the Sampler knows of the traffic.
- The running average moves a quarter of the way toward each batch, rounded up to a whole byte.
- A batch aims to repay a quarter of the debt, or half of the room that mandatory traces leave if
  that's less. But it repays at least a hundredth of the debt, as far as the reserve allows. Debt
  never expires, and unused budget isn't saved up.
- The reserve is rounded up to a whole byte.
- Rarity goes by the running average. A kind that hasn't been seen counts as the rarest.
  Mandatory traces don't count toward rarity.
- Kept traces come back in the batch's order. A summary that's given twice is decided twice, alike.
- A summary's size is a u32, so a trace is under 4 GiB. Each factor is from 1 to 1,024.
