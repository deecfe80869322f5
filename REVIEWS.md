# Reviews

## 2027-01-08, at 081e0cc

I found one bug, in regaining access. I found none in control, groups, figures, transfers or corrections.

### Bug: a removed member's name can come back as an admin
- **Input:** Start with `ADMIN_NAME=root`. Add the admin `second` by `POST /members`, and remove them by `DELETE /members/:id`. Their login now gets 401. Restart on the same `DATA`, with `ADMIN_NAME=second` and their old password as `ADMIN_PASSWORD`.
- **Right answer:** Their login still gets 401. README.md asks for a name "that no member has ever had", and says that "a name that's been used does nothing: it doesn't reset a password, restore a role or bring back a removed admin".
- **What it did:** `second` signed in as an admin, with a new member id, and committed a filing. The same happened with another password, and with the name of a removed analyst.
- **How far it goes:** It takes someone who can set the server's environment. The promise held for a current member's name, and for one that had been `ADMIN_NAME` at an earlier start.

### For the owner to decide
These fit the rules as they're written, but could hurt a user.
1. **A preview doesn't show a change to a company's total votes.** d has 100 votes, of which a and b hold 30 each. A filing that lists d with the same holders and a mistyped total of 1,000 has an empty preview. Once such a total is committed, a deal that takes a past 50 votes gives no control. A new name, or a sale's new buyer outside the group, doesn't show either. They're only in the contents, which have no count of corrections. So a senior analyst who read the contents just before a correction, and the preview just after it, committed a total that they never saw. Should a preview list these?
2. **A deal that's uploaded twice is made twice, with no warning.** In that company, two filings each transferred 12 votes from b to a. Nothing was listed as overtaken, both were committed, and a took control with 54. A retried upload can cause this, and README.md doesn't mention the `idempotency-key` header that prevents it. Should a preview point out a transfer that matches one committed since its staging?
3. **Withdrawing a filing erases its record,** even if it was kept as a scenario. The record and the scenario then get 404, and only the server's log says who withdrew it. Should the record stay?
4. **An earlier release's filing can miss that it's overtaken** if the clock was set back, as README.md says. I saw this only through the last test in src/state.tests. It matters only if such a filing is still open.

The owner has already settled that a full register stays full, that there's no quota in bytes, and that self-held votes stay in the total. Each worked as described. With `STET_MEMORY=512M`, one analyst's 31 uploads filled the memory.

### What I tried
All of this was on the built server.
- **Answers:** 20,000 random steps, against a model of my own, with no difference. They covered uploads, corrections, withdrawals, scenarios, commits, previews alone and together, earlier versions and paging, with circles, exact halves, ids that begin alike, and kills.
- **Input:** sums that would overflow, repeated and misspelled fields, nulls, odd numbers and text, long ids, and over a million bad rows.
- **Callers:** strangers, repeats, a member who's demoted or removed in the middle of a request, and a new member with a removed author's name. Corrections raced commits through ten kills, and each of the 676 acknowledged commits matched its reviewed preview. Of 60 large corrections at once, exactly 50 were accepted.
- **Stored data:** with its journal cut short, altered or missing, the server refused to start, as did a second server on the same folder. A folder that was replaced while in use stopped writes, and a linked one worked.
- **Size:** full registers of 200,000 entries. Two things differ from README.md's Limits, and I count neither as a bug. Ten filings together that rewire a circle of 100,000 companies took 15 s, where its costliest preview takes 8 s. A 4 MiB upload with memory nearly full got 503, and not 507.

### What's called proved
In a copy, I made three slips at once: an upload dropped its sales returns, the commit route ignored the `reviewed_version` that it was sent, and a filing could have 500 corrections. All 157 claims were still proved, and a test caught each slip. README.md now says that those three are only tested.

## 2027-01-08, a second review, at a1a0168

I looked where the review above didn't, and found no new bug. The code hasn't changed since then, so its bug and its questions are still open.

### For the owner to decide
These fit the rules as they're written, but could hurt a user.
1. **One correction can undo another, with no warning.** ann read her filing's contents, with a transfer of 12 votes. sue corrected that to 21. ann then sent back her copy with a new title, and got 200. The transfer was 12 again, and sue's contents were gone, though the record still names her. Likewise, a correction with only a `title` empties the filing for good. Should a correction say which one it builds on, or should earlier contents be kept?
2. **After a restart with memory full, analysts may not be able to sign in, or anyone to withdraw a large filing.** With `STET_MEMORY=512M`, analysts staged filings of 10,000 companies (2.9 MB) until one was refused, and then filings of 1,000. After a restart with the same setting, the data took about a tenth more memory. An analyst's login got 507, and so did withdrawing a large filing, even for an admin. Withdrawing the small ones first cured it, as did more memory, and nothing was lost. With 2G, only the login was refused, and with other shapes of filing neither was. README.md says to keep the data under half of the memory, but nothing enforces that, and the only writes that it says get 507 are uploads and commits. Should it give the way out?
3. **A forgotten password can't be reset.** An admin can only remove the member and add the name again, which makes another member. After that, ann got 403 for correcting the filing that she had staged. Should an admin be able to set a password?
4. **A preview doesn't show new control within a group.** a holds 60 of d's 100 votes, and a filing gives d 51 of a's, so each would control the other. The preview has the changed holding, but no finding of control, since the group's head is still a. Should it list such a finding?

### What I tried
All of this was on the built server, and went as it should, apart from the above.
- **Upgrades:** I built four earlier releases (a1310b5, a653063, 142d8ad and 254fce1), and carried 12 random histories through them to this one, sometimes skipping releases. About 18,000 answers kept their earlier fields' values, 3,000 previews listed just what was overtaken, and old filings could be corrected. Each earlier release refused the newer data, and left it readable.
- **Accounts:** odd names and passwords, wrong guesses, and old tokens after a logout, a new password and a restart. Names that only look alike, such as `ann` with a Cyrillic first letter, are different members.
- **Repeats with an `idempotency-key`:** from another member, with another body, after a restart or a demotion, and 20 of one commit at once, which moved its votes once.
- **Requests:** odd queries, paths, cursors and values of `overwrite`, 100 corrections whose bodies stalled and were cut off, and README.md's example. A misspelled `?verison=1` is ignored, and the reply says that it's of the latest version.
- **Stored data:** a journal that couldn't grow gave 507 and saved nothing, and writes went on once it could. Each filing stayed whole, and matched its record, through 1,100 large corrections and 16 stops or kills.
- **Size:** 30,000 versions, 322,000 sales in a return, 99,999 holders of a company, a deal that changes 99,998 markets, 2 GB of history through a restart, and 20 large previews at once in 1 GB. One filing's preview of a chain of 100,000 companies took 9 s, a little over README.md's costliest.
