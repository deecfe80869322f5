# Notes

## Open questions
SPEC.md is silent on these. Each says what the service does for now.
- **Do a company's holdings in itself still vote?** They stay in its total, so they make it harder to control. To treat them as suspended, leave them out of both the holdings and the total.
- **Who heads a group whose top companies control each other?** They form one group, which is named after whichever of them has the first id in byte order.
- **Do sales have a period or a currency?** Neither. Amounts are whole numbers of one unit, and a period can go in a market's id, as in `cement-2026`.
- **May senior analysts commit their own uploads?** Yes. The filing records who staged it and who decided on it.
- **Are several uploads ever reviewed together?** No. One filing holds any number of companies and sales returns, and is previewed and committed by itself.

## Rules that must always hold
1. The holdings in a company never add up to more than its total votes.
2. A company controls another exactly when it and the companies that it already controls hold more than half of the votes. Exactly half never gives control, and a circle of holdings can't be its own evidence.
3. Every finding of control lists the holdings that establish it.
4. Each outside sale counts toward exactly one group, and a sale within a group counts toward none.
5. Only a senior analyst's commit changes the register. Staging, previewing and keeping a scenario never do.
6. What's committed is what was reviewed: the whole filing, once, on the version of the register that the preview used.
7. What has been committed is never lost or rewritten.
