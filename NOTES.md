# Notes

## Open questions
None.

## Rules that must always hold
1. The holdings in a company never add up to more than its total votes.
2. A company controls another exactly when it and the companies that it already controls hold more than half of the votes. Exactly half never gives control, and a circle of holdings can't be its own evidence.
3. Every finding of control lists the holdings that establish it.
4. A company is in the same group as each company that it controls, and a group's head controls all of its other members.
5. Each outside sale counts toward exactly one group, and a sale within a group counts toward none.
6. A filing's transfers take effect all together and once, or not at all. Each moves exactly its votes, and changes no other holding and no company's total. Nobody gives up votes that they don't have.
7. Only a senior analyst's commit changes the register, and what has been committed is never lost or rewritten.
8. A preview changes nothing, and shows every change that its commit makes to a company's name, its total or any holder's votes. A preview of several filings shows the holdings, groups and figures that committing them in that order gives.
9. What's committed, or kept as a scenario, is what was reviewed: the whole filing and nothing else, once, with just the corrections that the preview showed, on the version of the register that it used.
10. A commit never replaces something that was committed since its filing was staged, transfers votes on top of a list of holders committed since then, or repeats a transfer committed since then, unless the preview listed it and the senior analyst chose to overwrite.
11. A filing changes only by a correction, which replaces all of it or nothing, and never once it's kept or committed. Its record says who staged, corrected, kept and committed it, and when, and only the title there is ever replaced.
12. An analyst corrects or withdraws only their own staged filings. No correction replaces another member's, unless its sender says that they've seen it.
13. A filing's id never comes to mean another filing.
14. At least one admin always remains, even if two try to remove or demote each other at once.

## Other rules

**Companies and markets**
- A company may hold, give or receive its own votes. Those that it holds stay in its total, so they make it harder to control.
- A finding lists the holdings of those found so far, so it may leave out a group's holdings that the majority didn't need.
- Sales have no period or currency. Amounts are whole numbers of one unit, and a period can go in a market's id, as in `cement-2026`.
- A company's sales to itself are within its group.
- A group with no outside sales has no share, and a market with none has a null `hhi` and `cr4`.
- Each share is rounded by itself, so percentages may not add up to 100.

**Filings**
- To clear a company's holders or a seller's sales, file an empty list.
- A filing's contents have `transfers` only if it was sent with that list.
- A holder whose votes fall to zero, and who then gets some back, is a new holder and goes last, even within one filing.
- A correction is checked against the latest register, so it may name companies that were committed after the staging.
- A removed member's filings stay, with their name. If the name is added again, those filings and corrections aren't the new member's own.

**Previews and decisions**
- A preview shows neither new control within a group, nor a change of buyer that changes no figure.
- Transfers that cancel out still overtake a filing that lists their company, though they change no holding.
- Filings that are previewed together get no warning that they have the same transfer.
- A correction that sends the same contents still calls for a new review.
- Senior analysts may commit their own uploads.
- The register's quota doesn't stop a filing from being previewed by itself, or kept. A commit that's both overtaken and past the quota is refused for the quota.
