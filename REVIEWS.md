# Reviews

## 2027-01-08, at 081e0cc

I found one bug, in regaining access. I found none in control, groups, figures, transfers or corrections.

### Bug: a removed member's name can come back as an admin
- **Input:** Start with `ADMIN_NAME=root`. Add the admin `second` by `POST /members`, and remove them by `DELETE /members/:id`. Their login now gets 401. Restart on the same `DATA`, with `ADMIN_NAME=second` and their old password as `ADMIN_PASSWORD`.
- **Right answer:** Their login still gets 401. README.md asks for a name "that no member has ever had", and says that "a name that's been used does nothing: it doesn't reset a password, restore a role or bring back a removed admin".
- **What it did:** `second` signed in as an admin, with a new member id, and committed a filing. The same happened with another password, and with the name of a removed analyst.
- **How far it goes:** It takes someone who can set the server's environment. The promise held for a current member's name, and for one that had been `ADMIN_NAME` at an earlier start.

### For the owner to decide
These fit the rules as they're written, but could hurt a user.
1. **A preview doesn't show a change to a company's total votes.** d has 100 votes, of which a and b hold 30 each. A filing that lists d with the same holders and a mistyped total of 1,000 has an empty preview. Once such a total is committed, a deal that takes a past 50 votes gives no control. A new name, or a sale's new buyer outside the group, doesn't show either. They're only in the contents, which have no count of corrections. So a senior analyst who read the contents just before a correction, and the preview just after it, committed a total that they never saw. Should a preview list these?
2. **A deal that's uploaded twice is made twice, with no warning.** In that company, two filings each transferred 12 votes from b to a. Nothing was listed as overtaken, both were committed, and a took control with 54. A retried upload can cause this, and README.md doesn't mention the `idempotency-key` header that prevents it. Should a preview point out a transfer that matches one committed since its staging?
3. **Withdrawing a filing erases its record,** even if it was kept as a scenario. The record and the scenario then get 404, and only the server's log says who withdrew it. Should the record stay?
4. **An earlier release's filing can miss that it's overtaken** if the clock was set back, as README.md says. I saw this only through the last test in src/state.tests. It matters only if such a filing is still open.

The owner has already settled that a full register stays full, that there's no quota in bytes, and that self-held votes stay in the total. Each worked as described. With `STET_MEMORY=512M`, one analyst's 31 uploads filled the memory.

### What I tried
All of this was on the built server.
- **Answers:** 20,000 random steps, against a model of my own, with no difference. They covered uploads, corrections, withdrawals, scenarios, commits, previews alone and together, earlier versions and paging, with circles, exact halves, ids that begin alike, and kills.
- **Input:** sums that would overflow, repeated and misspelled fields, nulls, odd numbers and text, long ids, and over a million bad rows.
- **Callers:** strangers, repeats, a member who's demoted or removed in the middle of a request, and a new member with a removed author's name. Corrections raced commits through ten kills, and each of the 676 acknowledged commits matched its reviewed preview. Of 60 large corrections at once, exactly 50 were accepted.
- **Stored data:** with its journal cut short, altered or missing, the server refused to start, as did a second server on the same folder. A folder that was replaced while in use stopped writes, and a linked one worked.
- **Size:** full registers of 200,000 entries. Two things differ from README.md's Limits, and I count neither as a bug. Ten filings together that rewire a circle of 100,000 companies took 15 s, where its costliest preview takes 8 s. A 4 MiB upload with memory nearly full got 503, and not 507.

### What's called proved
In a copy, I made three slips at once: an upload dropped its sales returns, the commit route ignored the `reviewed_version` that it was sent, and a filing could have 500 corrections. All 157 claims were still proved, and a test caught each slip. README.md now says that those three are only tested.
