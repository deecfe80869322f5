# Notes

## Open questions
SPEC.md is silent on these. Each says what the service does for now.
- **Do a company's holdings in itself still vote?** They stay in its total, so they make it harder to control. To treat them as suspended, leave them out of both the holdings and the total.
- **Who heads a group whose top companies control each other?** They form one group, which is named after whichever of them has the first id in byte order.
- **Do sales have a period or a currency?** Neither. Amounts are whole numbers of one unit, and a period can go in a market's id, as in `cement-2026`.
- **May senior analysts commit their own uploads?** Yes. The filing records who staged it and who decided on it.
- **Are several uploads ever reviewed together?** No. One filing holds any number of companies and sales returns, and is previewed and committed by itself.
- **Should an older upload be able to undo a newer one?** It can. A filing replaces companies and returns as they stand when it's committed, even if they've changed since it was staged, and its preview is empty unless a group or a figure moves. The preview could list what's replaced, or the commit could be refused.
- **Should old companies and markets ever be retired?** None leaves the register, and even a cleared return counts toward its quota. So a market for each year fills it in the end, and only a release with a higher quota makes room.
- **How much may one member store?** Up to 100 staged filings, which can take 1.1 GB of memory. Scenarios and history have no limit. Once memory is full, uploads and commits get 507. A quota in bytes would bound that.
- **Who removes an admin?** Nobody can, since an admin can't demote or remove an admin. One who leaves keeps their access. A higher role for the first admin would allow it.

## Rules that must always hold
1. The holdings in a company never add up to more than its total votes.
2. A company controls another exactly when it and the companies that it already controls hold more than half of the votes. Exactly half never gives control, and a circle of holdings can't be its own evidence.
3. Every finding of control lists the holdings that establish it.
4. A company is in the same group as each company that it controls, and a group's head controls all of its other members.
5. Each outside sale counts toward exactly one group, and a sale within a group counts toward none.
6. Only a senior analyst's commit changes the register. Staging, previewing and keeping a scenario never do.
7. What's committed is what was reviewed: the whole filing and nothing else, once, on the version of the register that the preview used.
8. What has been committed is never lost or rewritten.
9. A filing's record says who staged, kept and committed it, and when, and is never rewritten. An analyst withdraws only their own staged filings.

## Other rules
- To clear a company's holders or a seller's sales, file an empty list.
- Votes that no holding accounts for belong to small shareholders, who control nothing.
- Nobody is found to control itself, even in a circle, and a company's sales to itself are within its group.
- A finding lists the holdings of those found so far, so it may leave out a group's holdings that the majority didn't need.
- A preview calls a company regrouped if it's new or its group's head changes, and not if it moves within its group.
- Figures are worked out from exact sales and rounded half up to two places, so percentages may not add up to 100. `hhi_change` is the difference of the two rounded figures.
- A group with no outside sales has no share, and a market with none has a null `hhi` and `cr4`.
- Every member may read every filing. A removed member's filings stay, with their name.
- Ids have 1 to 64 of a-z, 0-9, - and _. Names and titles have up to 400 bytes, votes go from 1 to 10^15, and amounts and totals from 0 to 10^13.
- A filing has at most 4 MiB, and 10,000 companies and returns together. A member has at most 100 staged filings.
- The register's latest version has at most 200,000 companies, holdings, returns and sales together. A commit past that gets 409.
