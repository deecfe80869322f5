# Notes

## Open questions
None.

## Rules that must always hold
1. The holdings in a company never add up to more than its total votes.
2. A company controls another exactly when it and the companies that it already controls hold more than half of the votes. Exactly half never gives control, and a circle of holdings can't be its own evidence.
3. Every finding of control lists the holdings that establish it.
4. A company is in the same group as each company that it controls, and a group's head controls all of its other members.
5. Each outside sale counts toward exactly one group, and a sale within a group counts toward none.
6. Only a senior analyst's commit changes the register. Staging, correcting, previewing and keeping a scenario never do.
7. What's committed is what was reviewed: the whole filing and nothing else, once, with just the corrections that the preview showed, on the version of the register that it used. The same goes for what's kept as a scenario.
8. What has been committed is never lost or rewritten.
9. A filing's record says who staged, corrected, kept and committed it, and when. It's never rewritten, except that a correction replaces its title. An analyst corrects or withdraws only their own staged filings.
10. A commit never replaces something committed since its filing was staged, or transfers votes on top of a list of holders committed since then, unless the preview listed it and the senior analyst chose to overwrite.
11. At least one admin always remains, even if two try to remove or demote each other at once.
12. A filing's id never comes to mean another filing.
13. A transfer moves exactly its votes, and nobody gives up votes that they don't have. It changes no other holding, and no company's total.
14. A filing's transfers take effect all together and once, or not at all.
15. Previewing filings together changes nothing, and shows the holdings, groups and figures that committing them in that order gives.
16. A correction replaces the whole filing or changes nothing. A filing changes in no other way, and never once it's kept or committed.
17. A preview shows every change that its commit makes to a company's name, its total or any holder's votes.
18. No commit repeats a transfer committed since its staging, unless the senior analyst chose to overwrite.
19. No correction replaces another member's, unless its sender says that they've seen it.

## Other rules
- A company's holdings in itself stay in its total, so they make it harder to control.
- Top companies that control each other form one group, which is named after the one with the first id in byte order.
- Sales have no period or currency. Amounts are whole numbers of one unit, and a period can go in a market's id, as in `cement-2026`.
- Senior analysts may commit their own uploads.
- A correction is checked against the latest register, so it may name companies that were committed after the staging.
- A correction that sends the same contents still calls for a new review.
- A member who's removed and added again is a new member, so their earlier filings and corrections aren't their own.
- Filings may be previewed together, but each is kept and committed by itself.
- A holder whose votes fall to zero, and who then gets some back, is a new holder and goes last, even within one filing.
- A company may give or receive its own votes, like any other holder.
- Transfers that cancel out still overtake a filing that lists their company, though they change no holding.
- Filings that are previewed together get no warning that they have the same transfer. The second is overtaken once the first is committed.
- A filing's contents have `transfers` only if it was sent with that list.
- The register's quota doesn't stop a filing from being previewed by itself, or kept.
- A commit that's both overtaken and past the register's quota is refused for the quota.
- To clear a company's holders or a seller's sales, file an empty list.
- Votes that no holding accounts for belong to small shareholders, who control nothing.
- Nobody is found to control itself, even in a circle, and a company's sales to itself are within its group.
- A finding lists the holdings of those found so far, so it may leave out a group's holdings that the majority didn't need.
- A preview calls a company regrouped if it's new or its group's head changes, and not if it moves within its group.
- A preview shows neither new control within a group, nor a change of buyer that changes no figure.
- Figures are worked out from exact sales and rounded half up to two places, so percentages may not add up to 100. `hhi_change` is the difference of the two rounded figures.
- A group with no outside sales has no share, and a market with none has a null `hhi` and `cr4`.
- Every member may read every filing. A removed member's filings stay, with their name.
- Withdrawing a filing erases its record, and its scenario if it has one.
- Ids have 1 to 64 of a-z, 0-9, - and _. Names and titles have up to 400 bytes, votes go from 1 to 10^15, and amounts and totals from 0 to 10^13.
- No company or market is retired, cleared returns count toward the register's quota, and there's no quota in bytes. README.md gives the limits.
