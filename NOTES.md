# Notes

## Open questions about the spec
None.

## Rules that must always hold
1. A trace that I mark as mandatory is always kept.
2. Under the same settings, a trace gets the same decision on any machine, in any batch, and in the
   plain version.
3. Lowering the rate only ever removes traces.
4. The weights are honest. Every trace has some chance, and its weight is one over the chance that it
   really had, in a limited batch and at the floor too.
5. Being slower, rarer or an error never counts against a trace, other things being equal. A route with
   fewer recent bytes never gets a lower factor than one with more.
6. If a batch goes over my budget, I'm told, and by exactly how much.
7. The account is exact. Every trace of the batch is counted once, under its own route, and the lines
   add up to the sample's traces and bytes.
8. I'm warned exactly when a sample's count or bytes are more than four standard errors from the truth.
9. On steady traffic, what's kept comes close to my budget, unless my floor keeps it over. I accept that
   traffic isn't steady if it has a rare, very large trace, or is spread over many more routes than a
   batch has traces.
10. With the surge limit on, the traces that aren't mandatory are never expected to take more than it in
    any batch, unless the rate is already the lowest.
11. With the surge limit on, a batch that starts 100 budgets in debt is never expected to add to the
    debt, unless the reserve or the floor requires that, or its mandatory traces alone do.
12. Those two limits only ever remove traces, never a mandatory one, and no more than they have to.
13. Only the surge limit takes a rate below the floor, so with it off, the floor always holds. Raising
    the floor, with nothing else changed, never removes a trace from the next sample.

## Other rules
README.md gives most of the rules. These are the ones that it leaves out.
- A Sampler's first batch is measured before it's sampled, as there's no earlier one to go by.
- A batch with the same bytes of each kind on each route as the latest one, and the same mandatory bytes,
  is never limited, unless its announced rate is the floor.
- A limited batch is learned from in whole, like any other. An empty batch repays debt, but isn't
  learned from.
- There's a running average for each kind within each route, and one for mandatory traces. Each moves a
  quarter of the way toward each batch, by a step that's rounded up to a whole byte. A kind's recent
  bytes are its sum over the routes, and a route's are its sum over the kinds.
- A kind with no recent bytes counts as the rarest.
- A batch aims to repay a quarter of the debt, or half of the room that mandatory traces leave if that's
  less. But it repays at least a hundredth of the debt, as far as the reserve and the floor allow.
- The reserve is rounded up to a whole byte.
- Planning and both limits go by each trace's whole chance, with its route's factor. Identifiers and
  draws play no part in them.
- If a column of routes is given, even an empty one has to be as long as the others.
- Estimates by route cover each route in the list of kept traces, in order of route, even one where
  nothing matches. Each is exactly what asking about that route alone would give.
- A warning goes by the figures that `Estimate` gives, rounding and all, unless every chance was certain.
  It changes no decision, weight or later rate.
- A summary that's given twice is decided twice, alike, and the account counts both.
