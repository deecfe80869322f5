# Ownership filings and market shares

An HTTP service that stages company ownership filings, works out who controls whom, and previews how a market's concentration would change.

Analysts upload *filings*, and may correct them while they're staged. A senior analyst reviews a filing's preview, and then commits it to the *register* or keeps it as a *scenario*. Each commit makes a new version of the register.

## Running it

    stet build
    ADMIN_NAME=root ADMIN_PASSWORD='a long password' tmp/main

It listens on `HOST` (127.0.0.1) and `PORT` (8080), and keeps its data in the folder `DATA` (data). In another shell, stage a filing, preview it and commit it:

```sh
field() { python3 -c "import json, sys; print(json.load(sys.stdin)['$1'])"; }
token=$(curl -s 127.0.0.1:8080/login --json '{"name": "root", "password": "a long password"}' | field token)
api() { curl -s -H "Authorization: Bearer $token" "127.0.0.1:8080$@"; echo; }

id=$(api /filings --json '{
  "title": "Cement makers",
  "companies": [
    {"id": "alder", "name": "Alder", "total_votes": 100, "holdings": []},
    {"id": "birch", "name": "Birch", "total_votes": 100, "holdings": [{"holder": "alder", "votes": 51}]},
    {"id": "cedar", "name": "Cedar", "total_votes": 100, "holdings": [{"holder": "birch", "votes": 50}]}
  ],
  "sales_returns": [
    {"seller": "birch", "market": "cement", "total": 900,
     "sales": [{"amount": 700}, {"buyer": "alder", "amount": 200}]},
    {"seller": "cedar", "market": "cement", "total": 300, "sales": [{"amount": 300}]}
  ]}' | field id)

api /filings/$id/preview
api /filings/$id/commit --json '{"reviewed_version": 0}'
api /markets/cement
```

Alder controls Birch but not Cedar, and Birch's sales to Alder are excluded. So the shares are 70% and 30%, and the HHI is 5,800.

Earlier releases won't start on data that has records they don't know, such as this one's commits and removals of members.

### If no admin can sign in

Start the server on the same `DATA`, with an `ADMIN_NAME` that no member has ever had, and an `ADMIN_PASSWORD` for it. That adds an admin, who can demote or remove the others. A name that's been used does nothing: it doesn't reset a password, restore a role or bring back a removed member, and the server starts all the same. Names match as they do for signing in, so `Second` is `second`. An admin may still add a removed name again, by `POST /members`.

Earlier releases didn't record the names that they removed. Such a name is only known to be used if it has added an admin as `ADMIN_NAME`, or while it's on a filing's record. Otherwise it still adds an admin.

A forgotten password can't be reset. An admin can remove the member and add the name again, which makes a new member.

### Limits

- A filing has at most 4 MiB, and 10,000 companies, returns and transfers together. It may be corrected 50 times.
- The register's latest version has at most 200,000 companies, holdings, returns and sales together, and a commit past that gets 409. Nothing is retired, and even a cleared return counts, so a market for each year fills it in the end.
- A member has at most 100 staged filings, which can take 1.1 GB. There's no quota in bytes, and none on scenarios or history. So they can fill the memory.

All of the data is held in memory, including earlier versions and staged filings, so keep it under half of `STET_MEMORY` (the machine's memory, unless you set it). A staged filing takes up to 11 MB, and about twice that once it's committed. A commit also stores the whole list of holders of each company whose votes it transfers, so even one transfer in a company with 50,000 holders takes about 5 MB. On a full register, the costliest preview that's been tried, of ten filings together, takes about 12 s and 1.2 GB more. Reads that find no room or time get 503, 504 or 507.

**Once memory is full,** which is at three quarters of `STET_MEMORY`, any write can get 507. Besides uploads and commits, that includes corrections, an analyst's or a senior analyst's login, and withdrawing a large filing, even for an admin. Adding a member or sending a large body can get 503, and a request that runs out of memory partway gets 500. A restart doesn't help, since the data can take more memory afterward. Nothing that was saved is lost. To recover, do one of these:
- Restart with a larger `STET_MEMORY`. That's the only cure if committed filings fill it, since they can't be removed. Do it before an upgrade too, as the first start then needs more.
- Sign in as an admin, whose login usually still works, or use a session that's still open. Withdraw staged filings and scenarios, beginning with small ones if the large ones are refused.

## Routes

| Route | Who | What it does |
|-|-|-|
| `POST /filings` | analyst | Checks and stages a filing |
| `PUT /filings/:id` | senior, or its author | Corrects a filing that's still staged. It takes `builds_on`, the number of corrections that the sender has seen |
| `GET /filings` | analyst | Lists filings, newest first. It takes `status` (`staged`, `scenario` or `committed`), `limit`, and `from`, which is the last page's `next` |
| `GET /filings/:id` | analyst | Its status, and who did what with it |
| `GET /filings/:id/contents` | analyst | What was uploaded, or the latest correction |
| `GET /filings/:id/preview` | analyst | The regrouped companies, the evidence for their old and new groups, the changed markets, holdings and companies, what's overtaken, and the `version` that it compares with |
| `GET /previews?filings=X,Y` | analyst | Previews 2 to 10 filings together, in that order |
| `POST /filings/:id/commit` | senior | Commits it. Send the preview's version as `reviewed_version`, and its `corrections`, if it has that, as `reviewed_corrections`. If the register or the filing has changed since, it's refused with 409 `stale_review`. If anything is overtaken, it's refused with 409 `overtaken`, unless you also send `"overwrite": true` |
| `POST /filings/:id/scenario` | senior | Keeps it as a scenario, with the same `reviewed_version` and `reviewed_corrections`, even if it's overtaken. It can still be committed later |
| `GET /filings/:id/scenario` | analyst | The preview as it was when the scenario was kept |
| `DELETE /filings/:id` | senior, or its author while it's staged | Withdraws a filing that hasn't been committed |
| `GET /companies/:id` | analyst | Its holders, its group, and each company that it controls, with the holdings that establish that |
| `GET /groups` | analyst | Every group and its members |
| `GET /markets`, `GET /markets/:id` | analyst | `hhi` (the sum of the squared percentages), `cr4` (the four largest groups' share), and for one market each group's share |
| `POST /members` | admin | Adds a member, from a `name`, a `password` and a `role` |
| `GET /members`, `PUT /members/:id/role`, `DELETE /members/:id` | admin | Lists members, sets a `role`, removes a member. That may be any other admin, but oneself gets 403. It applies from the member's next request |
| `POST /logout`, `PUT /me/password` | analyst | Ends the session, or takes an `old_password` and a `new_password` |
| `POST /login`, `GET /healthz` | anyone | Gives a token, or says that the service is up |

The roles are `analyst`, `senior` and `admin`, and each includes those before it. Add `?version=N` to read companies, groups or markets as they were.

A company in a filing replaces that company's whole list of holders, and a sales return replaces the one for its seller and market. A sale with no `buyer` went to customers outside the register. A wrong total or a value out of range gets 400 with its field. Repeats and unknown companies get 422, with a list of them all.

A preview's `holdings_changed` has `{company, holder, before, after}` for each holding whose votes end up different, with 0 for none, in order of company and then holder. Its `companies_changed` has `{company, before, after}` for each company that's new or ends up with another name or total, in order of id. `before` and `after` are `{name, total_votes}`, and a new company's `before` is null.

### Corrections

`PUT /filings/:id` takes a whole filing, as an upload does, and replaces the title and all of the contents. The earlier ones aren't kept. The filing keeps its id, its `staged` entry, its place in the list and in its author's quota, and the version from which it can be overtaken. The reply is its record, which gains `corrected`, a list of `{member, name, at}`, oldest first.

**A correction says what it builds on.** In `PUT /filings/:id?builds_on=N`, N is the number of corrections that the sender has seen. Unless that's how many the filing has, it gets 409 `stale_correction`. So does leaving it out, unless the filing has no corrections or the latest is the sender's own. Count the record's `corrected` before you read the contents, so that the count isn't newer than they are.

A correction gets 400 as an upload does, and also if it has no company, return or transfer, or if `builds_on` isn't a whole number from 0 up. The other refusals, in order, are 404, 409 `already_committed` or `already_kept`, 403 for another analyst's filing, 409 `too_many_corrections`, 409 `stale_correction`, and 422 as for an upload.

**A correction calls for a new review.** A corrected filing's preview has `corrections`, the number made so far. To commit or keep it, send that back, as in `{"reviewed_version": 1, "reviewed_corrections": 2}`. With any other number, or none, it gets 409 `stale_review`, even with `overwrite`. Take the number from the preview that was reviewed, since the record may be newer. A filing that was never corrected needs just `reviewed_version`.

### Transfers

A filing's `transfers` is a list of `{company, from, to, votes}`, each of which moves that many of the company's votes between two holders. Leave out `from` or `to` to mean the small shareholders, who have the votes that no holding accounts for. Naming one holder twice, or none, gets 400, and a transfer may be repeated.

```json
{"title": "Alder buys into Cedar", "transfers": [
  {"company": "cedar", "from": "birch", "to": "alder", "votes": 10},
  {"company": "cedar", "to": "alder", "votes": 15}
]}
```

They apply to the version that's previewed or committed on, after the filing's own `companies`, in the order listed. A holding that falls to zero goes, a new holder goes last, and others keep their places.

A transfer *falls short* if its giver has too few votes at its turn. The filing can still be staged, since it may depend on another deal. But previewing, keeping or committing it gets 409 `short_of_votes`, even with `overwrite`. The reply has `filing` (its id), `transfer` (the first that falls short, counted from 0) and `available` (the giver's votes then). That refusal comes before those for the quota and `overtaken`, and after the others.

### Filings together

`GET /previews?filings=X,Y` compares the latest version with the result of committing those filings in that order, with `overwrite`. They may be staged or kept. The reply has a preview's fields, without the two overtaken lists and `corrections`. Filings are still kept and committed one at a time.

Its refusals, in order, are 400 for a repeat or a wrong count, 404 for an unknown id, 409 `already_committed`, and then the first refusal for too few votes or the quota that those commits would get.

### Overtaken filings

A company or return that a filing lists is *overtaken* if another filing, committed after this one was staged, also listed it, whatever it said, or transferred the company's votes. A company whose votes the filing only transfers is overtaken just by a later filing that may already include the deal. That's one that listed it, or had one of the same transfers, equal in `company`, `from`, `to` and `votes`. With `overwrite`, the transfers apply on top.

**A copy that's staged after the commit isn't caught.** To make a retried upload safe, send the same `idempotency-key` header with each try. For a day, the same member's repeat then gets the first reply, and stages nothing.

A preview has two lists, both as of its `version`:
- `overtaken_companies` has `{company, filed_in, registered}`, in order of id.
- `overtaken_returns` has `{market, seller, filed_in, registered}`, in order of market and then seller.

`filed_in` is the latest version that listed it or transferred its votes, and `registered` is how that version left it, in a filing's own form.

Earlier releases didn't record which version a filing was staged on. For their filings, **a commit counts as later than the staging unless every record puts it earlier.** So one in the same millisecond counts, and once one does, all that follow it do too. The records are the two times, the order of the two uploads, the version of the filing's scenario, and whether an earlier release made the commit. They can all be wrong only if the clock was set back between the staging and an earlier release's commit of an older upload.

## What's proved, and what's tested

The proofs cover every call that returns. They don't rule out a request that panics or runs out of time, and they take the store's word for how its tables work. They also assume that only this service has written its data. Every change is proved to keep the register's history consistent, but that isn't checked when the files are opened.

**Control is proved,** against SPEC.md's definition, which is `controls` in src/control.stet.
- A company's findings name exactly the companies that it controls, each of them once, and never itself.
- Each finding lists real holdings that add up to more than half of the votes. They're held by the controller or by companies in its earlier findings, so neither an exact half nor circular reasoning gives control.
- No company has rival controllers: of any two, one controls the other.

**Groups are proved.**
- A company in the register is in the same group as each company that it controls, and a group's head controls all of its other members. If several could be the head, it's the one with the first id.

**The check on a filing is proved.**
- A filing passes exactly when it repeats no company, holder or return, and every company that it names is in its own `companies` or in the register.
- No route can store one that fails, as an upload or as a correction.

**Market figures are proved.**
- Each market is measured from just its own returns, by groups that follow control among the same version's companies.
- Each group is credited with exactly what it sold outside itself. Those sales and the excluded ones add up to the returns' totals.
- Percentages, HHI and CR4 are the exact figures, rounded half up to two places, and none is above a monopoly's. The largest share comes first, and ties go by id.

**Transfers are proved.**
- They start from the filing's own list of a company's holders, or else from the version that they apply to.
- Each holder, and the small shareholders, end with what they had, plus what they were given, less what they gave up. No company's name or total changes, and a company with no transfer is left as it was.
- A preview or a commit falls short exactly when some giver has too few votes at its turn. It finds the first such transfer, and the giver's votes then. A commit that falls short changes nothing.
- The order of the resulting holders is only tested, and so is the refusal to keep a filing that falls short.

**What a preview picks out is proved,** given the companies, groups and figures before and after.
- It lists just the holdings whose votes differ, each with its two numbers, and just the companies that are new or have another name or total, each with both. For one filing, those are proved to be the changes that its commit makes.
- It lists just the companies that are new or have another head, and just the markets whose figures differ. `hhi_change` is the difference of the two HHIs.
- For each group that a company leaves or joins, it has the evidence for all that the group's head controls.

**What's overtaken is proved,** given the version that the filing was staged on.
- A preview lists just those of the filing's companies and returns that a later version, up to its own, has overtaken. Each comes with the latest version that listed it or transferred its votes, and how that left it.
- That includes a repeated transfer. Each commit records just the transfers that it made, and only an equal one matches. Those that earlier releases made are found in the filings that they committed. That search is proved too. Which versions it's made for, and that previews and commits use its answer, are only tested.

**Corrections are proved.**
- The route stores exactly the filing that was sent, with one more correction on its record, or changes nothing. It never changes the register.
- It replaces another member's correction only if `builds_on` is the number that the filing has had. That any other wrong `builds_on` is refused is only tested.
- The routes that commit and keep a filing change nothing unless they're sent the number of corrections that it has had. That a preview's number goes with the contents that it shows is only tested.

**These rules on stored data are proved** for every route, including any that's added later. They're checked on each change as well.
- Only a senior analyst or an admin commits, or keeps or drops a scenario. An analyst withdraws only their own staged filings.
- A filing is corrected only while it's staged, by its author, a senior analyst or an admin, and at most 50 times. No correction empties it. What counts as empty, and that the limit is set to 50, are only tested.
- A filing's record has the id of each member who staged, corrected, kept or committed it, and the time. Nothing in it is rewritten, except that a correction gives it the new title. Withdrawing a filing deletes its record.
- Each version comes from one commit, of a filing that was staged earlier. The commit is final.
- A filing is kept or committed on the latest version, which is recorded as the one reviewed. That the routes refuse a review of any other version is only tested.
- A new version holds exactly that filing's companies and returns, with all of its transfers made once, and is otherwise as before.
- No earlier version is rewritten, and a filing's contents change only by a correction that's on its record.
- A new filing is stored with the version that it was staged on. A commit is stored as an overwrite exactly when something in it is overtaken. No route shows either of those.
- A removed member's name, once it's recorded, is never forgotten.
- A withdrawn filing's id stays marked as retired. That no new filing gets a retired id is only checked at run time, though the upload route is proved to take a fresh id from the store.

**Reading a version is proved** to give each company and return as the commits up to it left them. Laying a filing over the latest version, as a preview does, is proved to give the companies and returns that committing it would.

**Only tested,** and not proved:
- How requests are read, and that an upload stores just what was sent.
- Which version and filing a route uses, and what it sends back. Generated filings are staged, corrected, kept and committed through the server, and each version, preview and scenario is compared with a slow model, src/model.tests.
- Previewing filings together, which commits them to a copy of the data, in a route that can't save. That's compared with the same model.
- That a preview's groups and figures compare the register with and without its filing, the order of its lists, and that they have no repeats or needless evidence. That's compared with the same model, as are findings, groups and figures.
- That the commit route overwrites only when it's sent `overwrite`, and the order of each route's refusals.
- Which version an earlier release's filing counts as staged on.
- That the routes accept a sound filing or correction, which fields a refusal names, and how entries are counted toward the register's quota.
- Signing in, who may demote or remove whom, and the members' names in a filing's record.
- That a removal records the member's name, and that `ADMIN_NAME` does nothing with a used one.
- That reads stay quick, however a chain of control is laid out and however long the history is, and that transfers do, however many holders a company has. The exception is a filing that an earlier release staged, for which older records are searched.
- Races between decisions, corrections or admins, crashes and disk faults during a commit or a correction, and a full register.

**Checked at run time,** and not proved:
- On every company and return: holdings don't exceed the total votes, and sales add up to their total.
- On every change: the quotas on the register and on a member's staged filings, and that no filing gets a retired id. Earlier releases kept no trace of the ids that they withdrew.
- On every change by an admin: an admin remains.
- On every read of a version: the store skips no sales return.
