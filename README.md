# Ownership filings and market shares

A competition regulator can't measure a market until it knows which sellers belong together. This HTTP service keeps a *register* of who holds each company's votes and what each company sells, and shows how new information would change the markets before it's accepted.

An analyst uploads a *filing* of shareholdings and sales, which is then *staged*. A senior analyst reviews its *preview*, and either *commits* it, which makes a new *version* of the register, or keeps it as a *scenario*, which doesn't.

- A company *controls* another when it and the companies that it already controls hold more than half of the votes. Each *finding* of control lists the holdings that establish it.
- A *group* is a top company, its *head*, with all that it controls. If top companies control each other, the head is the one with the first id in byte order.
- A group's *share* of a market counts only its sales outside the group.
- A market's *HHI* is the sum of its groups' squared percentage shares, so a monopoly has 10,000. Its *CR4* is the share of its four largest groups.

## Running it

    stet build
    ADMIN_NAME=root ADMIN_PASSWORD='a long password' tmp/main

It listens on `HOST` (127.0.0.1) and `PORT` (8080), and keeps its data in the folder `DATA` (data). In another shell, sign in, stage a filing, preview it and commit it:

```sh
field() { python3 -c "import json, sys; print(json.load(sys.stdin)['$1'])"; }
token=$(curl -s 127.0.0.1:8080/login --json '{"name": "root", "password": "a long password"}' | field token)
api() { curl -s -H "Authorization: Bearer $token" "127.0.0.1:8080$@"; echo; }

id=$(api /filings --json '{
  "title": "Cement makers",
  "companies": [
    {"id": "alder", "name": "Alder", "total_votes": 100, "holdings": []},
    {"id": "birch", "name": "Birch", "total_votes": 100, "holdings": [{"holder": "alder", "votes": 51}]},
    {"id": "cedar", "name": "Cedar", "total_votes": 100, "holdings": [{"holder": "birch", "votes": 50}]}
  ],
  "sales_returns": [
    {"seller": "birch", "market": "cement", "total": 900,
     "sales": [{"amount": 700}, {"buyer": "alder", "amount": 200}]},
    {"seller": "cedar", "market": "cement", "total": 300, "sales": [{"amount": 300}]}
  ]}' | field id)

api /filings/$id/preview
api /filings/$id/commit --json '{"reviewed_version": 0}'
api /markets/cement
```

Alder controls Birch, so Birch's sales to Alder don't count. Birch has exactly half of Cedar, which isn't control. So the last reply shows shares of 70% and 30%, and an HHI of 5,800.

## Routes

The roles are `analyst`, `senior` and `admin`, and each includes those before it.

| Route | Who | What it does |
|-|-|-|
| `POST /filings` | analyst | Checks and stages a filing |
| `GET /filings` | analyst | Lists filings, newest first. It takes `status` (`staged`, `scenario` or `committed`), `limit` (1 to 200), and the last page's `next` as `from` |
| `GET /filings/:id` | analyst | Gives its *record*, which has its status and who did what |
| `GET /filings/:id/contents` | analyst | Gives the upload, or its latest correction |
| `PUT /filings/:id` | senior, or its author | Corrects a staged filing |
| `DELETE /filings/:id` | senior, or its author while it's staged | Withdraws an uncommitted filing, erasing its record and any scenario |
| `GET /filings/:id/preview` | analyst | Shows what its commit would change |
| `GET /previews?filings=X,Y` | analyst | Previews 2 to 10 filings together |
| `POST /filings/:id/commit` | senior | Commits it |
| `POST /filings/:id/scenario` | senior | Keeps it as a scenario, which may be committed later |
| `GET /filings/:id/scenario` | analyst | Gives the preview that was kept |
| `GET /companies/:id` | analyst | Gives its holders, its group and its findings of control |
| `GET /groups` | analyst | Lists the groups and their members |
| `GET /markets`, `GET /markets/:id` | analyst | Gives `hhi` and `cr4`, and for one market the shares |
| `POST /members` | admin | Adds a member, from a `name`, a `password` and a `role` |
| `GET /members`, `PUT /members/:id/role`, `DELETE /members/:id` | admin | Lists members, sets a `role` or removes a member, as of their next request. That may be another admin, but not oneself |
| `POST /logout`, `PUT /me/password` | analyst | Ends the session, or takes an `old_password` and a `new_password` |
| `POST /login`, `GET /healthz` | anyone | Gives a token, or says that the service is up |

Add `?version=N` to read companies, groups or markets as they were.

### Filings

A company in a filing replaces that company's whole list of holders. Votes that no holding accounts for belong to *small shareholders*, who control nothing. A sales *return* replaces the one for its seller and market, and a sale with no `buyer` went outside the register.

A wrong total or a value out of range gets 400 with its field. Repeats and unknown companies get 422, with a list of them all. To retry an upload safely, send the same `idempotency-key` header each time. For a day, the same member's repeat then gets the first reply, and stages nothing.

A filing may also have *transfers*, which move a company's votes between two different holders. Leave out `from` or `to` to mean the small shareholders.

```json
{"title": "Alder buys into Cedar", "transfers": [
  {"company": "cedar", "from": "birch", "to": "alder", "votes": 10},
  {"company": "cedar", "to": "alder", "votes": 15}
]}
```

Transfers may repeat. They apply in order to the version that's previewed or committed on, after the filing's own `companies`. A holding that falls to zero goes, a new holder goes last, and others keep their places.

A transfer *falls short* if its giver has too few votes at its turn. The filing can be staged, but previewing, keeping or committing it gets 409 `short_of_votes`. That reply has the `filing`, the first such `transfer` (counted from 0), and the votes that were `available`.

### Previews and decisions

A preview gives the `version` that it compares with, and these lists:
- `regrouped` has the companies that are new or have another head. `control_before` and `control_after` have the findings for the groups that they leave and join.
- `markets` has those whose figures change.
- `holdings_changed` has `{company, holder, before, after}`, with 0 for no votes, in order of company and holder.
- `companies_changed` has `{company, before, after}` for each company that's new or has another name or total, in order of id. Both sides are `{name, total_votes}`, and a new company's `before` is null.
- `overtaken_companies` and `overtaken_returns` are explained below.

To commit or keep a filing, send the preview's `version` as `reviewed_version`. If the preview has a count of `corrections`, send that as `reviewed_corrections`, and don't take it from the record, which may be newer. With any other number, or without that count, the decision gets 409 `stale_review`. A commit's last refusals, in order, are for a transfer that falls short, the register's quota and being overtaken.

A preview of several staged or kept filings shows the result of committing them in the order given, though each is still kept or committed by itself. It has no `corrections` or overtaken lists. Its refusals, in order, are 400 for a repeat or a wrong count, 404, 409 `already_committed`, and the first that those commits would get for too few votes or the quota.

### Overtaken filings

A filing can be *overtaken* by one that's committed after it was staged:
- A company or return that it lists is overtaken if the other also listed it, whatever it said, or transferred the company's votes.
- A company whose votes it only transfers is overtaken if the other listed it, or had a transfer with the same `company`, `from`, `to` and `votes`. A copy that's staged after the commit isn't caught.

The preview lists these as `{company, filed_in, registered}` and `{market, seller, filed_in, registered}`, in order of their ids. `filed_in` is the latest version that listed it or transferred its votes, and `registered` is how that version left it.

An overtaken filing may be kept, but its commit gets 409 `overtaken` unless you send `"overwrite": true`. Its transfers then apply on top. That choice lifts no other refusal.

### Corrections

A correction is a whole filing, and replaces the title and the contents, which aren't kept. The filing keeps its id, its author, its place in the list, and the version from which it can be overtaken. Its record gains `corrected`, a list of `{member, name, at}`, oldest first.

In `PUT /filings/:id?builds_on=N`, N is the number of corrections that you've seen. Count the record's `corrected` before you read the contents, so that the count isn't newer than they are. A wrong number gets 409 `stale_correction`. So does leaving it out, if the latest correction is another member's.

A correction gets 400 as an upload does, and also if it has no company, return or transfer, or if `builds_on` isn't a whole number from 0 up. The other refusals, in order, are 404, 409 `already_committed` or `already_kept`, 403, 409 `too_many_corrections`, 409 `stale_correction` and 422.

## Limits

- Ids have 1 to 64 of a-z, 0-9, - and _. Names and titles have up to 400 bytes, and can't be blank.
- Votes and a company's `total_votes` go from 1 to 10^15. A sale's `amount` and a return's `total` go from 0 to 10^13.
- A filing has at most 4 MiB, and 10,000 companies, returns and transfers together. It may be corrected 50 times.
- The register's quota is 200,000 companies, holdings, returns and sales in its latest version, and a commit past that gets 409. Nothing is retired, and even a cleared return counts, so a market for each year fills it in the end.
- A member has at most 100 staged filings. There's no quota in bytes, and none on scenarios or history.

All of the data is held in memory, so keep it under half of `STET_MEMORY`, which is the machine's memory unless you set it. A staged filing takes up to 11 MB, and about twice that once it's committed. A commit stores each transferred company's whole list of holders, which is about 5 MB for 50,000. The costliest preview that's been tried, of ten filings on a full register, takes about 12 s and 1.2 GB more. Reads that find no room or time get 503, 504 or 507.

## Recovering

**If no admin can sign in,** restart with an `ADMIN_NAME` that no member has ever had, and an `ADMIN_PASSWORD`. That adds an admin. A name that's been used does nothing, even if its member was removed, and names match as they do for signing in, so `Second` is `second`.

**A forgotten password** can't be reset. An admin can remove the member and add the name again, which makes a new member.

**Memory is full** at three quarters of `STET_MEMORY`. Any write can then get 500, 503 or 507, even a login or a withdrawal, but nothing that was saved is lost. A plain restart doesn't help, so do one of these:
- Restart with a larger `STET_MEMORY`. That's the only cure if committed filings fill it.
- Use an open session, or sign in as an admin, which usually still works. Then withdraw staged filings and scenarios, beginning with small ones if large ones are refused.

## Data from earlier releases

This release opens their data. Its first start needs more memory, so raise `STET_MEMORY` before you upgrade a full server. An earlier release won't start on records that it doesn't know, such as recorded transfers or removals of members.

- They didn't record removed members' names. Such a name can still add an admin, unless it has been an `ADMIN_NAME` that added one, or is on a filing's record.
- They didn't record which version a filing was staged on. For their filings, a commit counts as later than the staging unless every record puts it earlier, and then so do all that follow it. The records are the two times, the order of the uploads, the scenario's version, and which release made the commit. They can all be wrong only if the clock was set back between the staging and an earlier release's commit of an older upload.
- They didn't record their transfers in the register, so repeats of those are found by reading their committed filings. Their open filings can therefore be slower to preview and commit.

## What's proved

The proofs cover every call that returns, so they don't rule out a panic or a timeout. They take the store's word for how its tables work, and assume that only this service has written its data.

**Control and groups**
- A company's findings name exactly the companies that it controls, once each, and never itself.
- Each finding lists real holdings of more than half of the votes, held by the controller or by companies in its earlier findings. So neither an exact half nor circular reasoning gives control.
- Of any two controllers of a company, one controls the other.
- A company is in the same group as each company that it controls. A head controls all of its group's other members, and has the first id of those that could be the head.

**Markets**
- Each market is measured from just its own returns, by the same version's groups.
- Each group is credited with exactly what it sold outside itself. Those sales and the excluded ones add up to the returns' totals.
- Shares, HHI and CR4 are the exact figures, rounded half up to two places, and none is above a monopoly's. The largest share comes first, and ties go by id.

**Filings and transfers**
- A filing passes its check exactly when it repeats no company, holder or return, and names only companies that it lists or that are registered. No route can store one that fails.
- Transfers start from the filing's own list of holders, or else from the register's. Each holder, and the small shareholders, end with what they had, plus what they got, less what they gave. No name, total or other company changes.
- A preview or a commit falls short exactly when some giver has too few votes at its turn, and finds the first such transfer and those votes. That commit changes nothing.
- A correction stores exactly what was sent and adds one entry to the record, or changes nothing. It never changes the register, and replaces another member's correction only with the right `builds_on`.
- A commit or a scenario changes nothing unless it's sent the filing's number of corrections.

**Versions and previews**
- Each version reads as the commits up to it left it. Laying a filing over the latest version, as a preview does, gives the companies and returns that its commit would.
- A filing's preview lists just the holdings, names and totals that its commit changes, with both values.
- Given the groups and figures before and after, it lists just the regrouped companies and changed markets, with the findings for each group that's left or joined. `hhi_change` is the difference of the two rounded HHIs.
- Given the version that a filing was staged on, its preview lists just what's overtaken, with the right `filed_in` and `registered`.

**Stored data,** for every route, including any that's added later
- Only a senior analyst or an admin commits, or keeps or drops a scenario. An analyst corrects or withdraws only their own staged filings.
- A filing's contents change only by a recorded correction while it's staged. No correction empties it, or passes the limit on their number.
- A record has the member's id and the time for each step, and only a correction's title replaces anything in it. A withdrawn filing's id stays retired, and a recorded removal of a member is never forgotten.
- A filing is kept or committed on the latest version, which is recorded as the one reviewed.
- Each version comes from one final commit of a filing that was staged earlier. It adds exactly that filing's companies and returns, with its transfers made once, and no earlier version is rewritten.
- A new filing is stored with the version that it was staged on, and a commit is stored as an overwrite exactly when something in it is overtaken.

## What's checked as it runs

- Holdings don't exceed a company's total votes, and a return's sales add up to its total.
- Every change keeps the two quotas, gives no filing a retired id, and leaves an admin. The rules on stored data are checked again too.
- A read of a version skips no return. The history's consistency isn't checked when the files are opened.

## What's only tested

Generated filings are staged, corrected, kept and committed through the server, and each version, preview and scenario is compared with a slow model, src/model.tests. That and the other tests are the only checks of these:

- **Requests and replies:** how they're read and written, which version and filing a route uses, that an upload stores what was sent, that sound filings and corrections are accepted, and the order and fields of refusals.
- **Previews:** that their groups and figures compare the register with and without the filing, that their lists are in order with nothing needless, that `corrections` goes with the contents shown, and previews of filings together.
- **Decisions:** that a review of another version is refused, that a filing which falls short isn't kept, that only `overwrite` overwrites, and how the register's quota is counted.
- **Transfers and corrections:** the order of the resulting holders, that every wrong `builds_on` is refused, what counts as empty, and that the limit is 50.
- **Members:** signing in, who may demote or remove whom, the names in records, that a removal records the name, and that a used `ADMIN_NAME` does nothing.
- **Earlier releases' data:** which version their filings count as staged on, and which versions count as theirs.
- **Speed and faults:** long chains of control, long histories, many holders, a full register, races, crashes and disk faults.
