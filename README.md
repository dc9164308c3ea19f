# Duplicate Defect Report Credit

An HTTP service on Postgres that groups outside security reports under the defects they describe, and recalculates who gets credit whenever the grouping changes.

A report is *complete* once it has a product, a description and an impact. Triagers link it to a *finding* for each flaw that it describes. If a report only hints at a flaw, they can ask a *question* on that link, and its reporter answers with a *supplement*. Of a finding's reports that are complete and neither withdrawn nor rejected, the first credit goes to the one whose accepted words were saved first, and a tie goes to the earlier submission. Merged findings share one first credit, the earliest disclosure date that was promised, and one list of products to fix. NOTES.md has the finer rules.

## Running it
Build it with `stet release`, and give it an empty database on Postgres 14 or later. It creates its own tables, and any number of copies can share them.

    export ADMIN_TOKEN=$(openssl rand -hex 16)
    DATABASE_URL=postgres://localhost/credit out/main

It listens on `HOST` (127.0.0.1) and `PORT` (8080). If it's reached by a domain name, list that in `HOSTS`. On a new database:

    api() { token=$1 method=$2 path=$3; shift 3; curl -s -X "$method" "127.0.0.1:8080$path" -H "Authorization: Bearer $token" "$@"; }
    ANN=$(curl -s 127.0.0.1:8080/reporters --json '{"name": "Ann"}' | sed 's/.*"token":"\([^"]*\)".*/\1/')
    api $ANN POST /reports --json '{"title": "Kettle sings", "product": "Kettle", "description": "Made up", "impact": "Noise"}'
    api $ADMIN_TOKEN POST /findings --json '{"summary": "The whistle is stuck"}'
    api $ADMIN_TOKEN PUT /findings/1/reports/1
    api $ANN GET /reports/1

The last reply ends with `"findings":[{"credit":"first","is_fixed":false,"links":[{"label":null,"question":null,"counts_from":0}]}]}`.

When you upgrade from a build that has no questions, stop its copies first. One that's still serving takes every link to count from the report itself, and it won't start again once the database is migrated. And until every copy is upgraded, an older one can still save a change just after its token is replaced.

### In public, you need a proxy that limits each caller's rate
Anyone may sign up, and the service limits no caller's rate but that of signing up. So without such a proxy:
- **A stranger can fill the database.** One account can store 1,000 reports, which can be 80 MB, in seconds, and they're never deleted. Idempotency keys are kept for a day, and there's no limit on how many.
- **A rival can take someone's first credit.** A report or a supplement is dated when it's saved, and a change that conflicts with others counts from its last try. So a rival who floods a finding with edits to their own reports can hold up another's, and get in ahead of it.

Behind the proxy, set `STET_BEHIND_PROXY=https`, or all callers share one address's limit on signing up.

## Routes
Callers send a bearer token. A triager can do all that staff can, and an admin all that a triager can.

| Who | Route | What it does |
|-|-|-|
| Anyone | `POST /reporters` `{name}` | Signs up, and returns `id` and `token` |
| Anyone | `GET /healthz` | Says whether it's serving |
| Reporter | `POST /reports` `{title, product?, description?, impact?}` | Submits a report |
| Reporter | `PATCH /reports/:id` | Changes those fields, until it's complete. While it's linked, it can only fill in missing ones |
| Reporter | `POST /reports/:id/supplements` `{text}` | Answers a question, and returns `number`, `text` and `added_at` |
| Reporter | `POST /reports/:id/withdraw` | Gives up its credit |
| Reporter, staff | `GET /reports?is_linked=&awaits=` | Lists a reporter's own reports, or everyone's for staff |
| Reporter, staff | `GET /reports/:id` | Shows its text, its `supplements` and, for each finding, `is_fixed`, its `links` and a `credit` of `first`, `duplicate`, `needs_info` or `not_qualified` |
| Staff | `GET /findings?is_fixed=&disclose_by=` | Lists findings, with merged ones as one |
| Staff | `GET /findings/:id` | Shows the merged whole, with its parts, products, fixes and credits |
| Staff | `GET /products` | Lists the products |
| Triager | `POST /products` `{name}` | Adds a product |
| Triager | `POST /findings`, `PATCH /findings/:id` `{summary}` | Adds or rewords a finding. Keep attack details out of it |
| Triager | `PUT`, `PATCH /findings/:id/reports/:report_id` `{label?, question?, counts_from?}` | Links a report, or changes that link |
| Triager | `DELETE /findings/:id/reports/:report_id` | Unlinks it, which drops those fields but no supplement |
| Triager | `POST /findings/:id/merge` `{into}` | Merges it into another |
| Triager | `POST /findings/:id/separate` | Undoes its merge. What was merged into it leaves with it |
| Triager | `POST /findings/:id/split` `{summary, report_ids}` | Moves 1 to 100 of its reports to a new finding, and returns that |
| Triager | `PUT`, `DELETE /findings/:id/products/:product_id` | Says whether it affects a product |
| Triager | `PUT` `{version}`, `DELETE /findings/:id/products/:product_id/fix` | Records or takes back a fix |
| Triager | `PUT /reports/:id/promise` `{disclose_on}` | Promises its reporter a date, such as `2027-06-30` |
| Triager | `POST /reports/:id/reject`, `POST /reports/:id/reinstate` | Disqualifies a report, or undoes that |
| Admin | `GET /accounts`, `POST /accounts` `{name, role}` | Lists or adds accounts. A role is `reporter`, `staff`, `triager` or `admin` |
| Admin | `POST /accounts/:id/token` | Replaces a token, which is also how to shut someone out. A change that the old one sent is either saved before this is answered, or gets 401 |

Each *part* of a merged finding keeps its own links, products and fixes, and a request changes only those of the part whose id is in its path. If that part doesn't have the link or list the product but other parts do, changing the link, unlinking, removing the product, and recording or taking back its fix get 409 `other_part`. So does taking back a fix that only other parts have. The message gives those parts' ids, in rising order. If no part has the link or lists the product, it's 404. Where several parts have the same one, the others keep theirs, which still count for the whole.

Nothing limits a finding's products or parts. The largest that's been tried has 201 parts that each list the same 1,000 products. Each kind of request worked on it, before and after it was fixed, and took under half a second.

While an incomplete report is linked to any finding, an edit that would change or clear a field that has text gets 409 `already_linked`, and none of it is applied. Sending the same text again isn't a change, and the refusals `not_open` and `already_complete` come first.

A rejected report can't be edited. So a reporter whose incomplete report was rejected can send a new one, and needn't wait to be reinstated. The new one has its own place in line.

A description, an impact, a question or a supplement has up to 10,000 characters, and any other text 200. A list returns up to 100 `items`, or `limit`, and a `next` to pass as `after`. A write that's sent again with the same `Idempotency-Key` header isn't done twice, except for replacing a token.

### Asking for more
A link either waits on a `question`, or has a `counts_from`, which is 0 for the report itself or a supplement's number. Setting one clears the other. Its `label` tells the reporter which flaw is meant. Each standing and each credit has that report's `links` to the merged whole, and only staff are shown their `finding_id`.
- **Linking** with neither field counts from 0, or gets 409 `choose_text` if the report has supplements. If that part has the link already, any field gets 409 `link_exists`.
- **Changing a link** keeps the fields that are left out, and a null label clears it. Here and in linking, it's 400 to send both `question` and `counts_from`, a null for either, or a number that the report doesn't have.
- **A supplement** is numbered from 1, and is never changed or removed. Its 409 refusals, in order, are `not_open`, `not_complete`, `no_question` if none of the report's links is waiting, and `too_many_supplements` if it has 20.
- **A link's time** is the report's `completed_at` for 0, or else that supplement's `added_at`. A credit's `counts_at` is the earliest of its links' times, or null. Credits are listed by it, nulls last, and then by submission.
- **A report whose links to a finding are all waiting** doesn't qualify there, and has `needs_info` if it otherwise would. Its promised date still counts.
- **`awaits=triager`** lists open reports with a waiting link whose question was followed by a supplement, or by the report's completion. `awaits=reporter` lists those with one that wasn't. Sending a question again asks it afresh.

A report or a finding is shown with all its links at once. That works with 1,000 of the longest questions, which make a reply of 40 MB, but with 3,000 it passes the server's limits on one request and gets 500.

### Splitting a finding
A split moves each link as it is, with its label and its question or `counts_from`, and an answered question stays answered. Any linked report can move, and so can all of them. The new finding affects the same products as the old one, and has no fixes. The `report_ids` have to differ, and one that isn't linked to the finding gets 404.

On a merged finding, a split moves only the links of the part in its path, and the new finding gets the products of the merged whole. If any other part has one of the reports, even by a waiting link or for a closed report, the split gets 409 `other_part`, which lists all such parts. Unlink the report from those, or separate them, and split again.

## What's proved, checked and tested
**Proved, of a finding's answers,** for any list of its links and products (src/verdict.stet). A report *qualifies* if it's open and complete, and has a link that isn't waiting.
- If any report qualifies, exactly one has the first credit. Otherwise none has.
- A report's time on a finding is the earliest of its links' times. A waiting link has no time.
- The first credit goes to the qualifying report with the earliest time, and a tie to the earlier submission.
- A hint holds no place in line. A report whose links all wait, or count from supplements, never beats a qualifying one that counts from a completion before those supplements.
- An accepted answer keeps its place. A qualifying report that counts from a supplement is first if the others were only completed and supplemented after that.
- The order of linking and merging doesn't change who is first. After a merge, it's a report that was first on one of the two findings.
- The disclosure date is the earliest that was promised on any report that's linked now.
- A finding is fixed exactly when it affects at least one product and each has a fix. If merged findings share a product, one fix for it is enough.

The times here are when each change was saved, which can be a little after it arrived. Reading those lists from the database and saving the answers aren't proved, but the database checks the outcome (below). It's only tested that a finding lists its credits in order, and works each out from that report's own links.

**Proved, of what a report's reader is shown,** given its links and its findings' stored answers (src/standing.stet, src/report_standings.stet):
- For each finding, a reporter is shown the same credit, fixed state and number of links as staff are.
- A reporter isn't shown a finding's or a part's id, and can't tell from the order which is older.
- What a reporter is shown doesn't depend on which findings they are, who else is first, or what was promised to anyone else.
- A qualifying report is called a duplicate exactly when another qualifying one is ahead of it, provided that the stored first report is right.
- An open, complete report has `needs_info` exactly when it has no time on that finding.

It's only tested that the right report is read, that its time on each finding is taken from the right links, and that each link is shown with the right label, question and `counts_from`. The query that finds a report's findings is only tested too. Recalculating uses the same query, so if it missed a finding whose answers should change, the database would refuse the change.

**Proved, or checked by the compiler, of the rows that a request can reach** (src/access.stet, src/main.stet and the routes' own claims):
- A reporter's request is given only that reporter's own reports. The links and supplements that they're shown are looked up under their own id, and never as staff.
- Any other reports, supplements, findings, links or fixes need a staff caller. The exception is the code that works out credit, which reads them without their text, and saves a finding's answers.
- Adding a supplement never saves a finding's answers.
- Merging and separating never ask to write links, affected products, fixes or reports.
- Linking, changing a link and unlinking ask to write no links but those of the part in their path. That they leave products and fixes alone is only tested.
- The four routes for a finding's products and fixes ask to write none but those of the part in their path. That they leave links alone is only tested.
- Only a split asks to move links, and only from the part in its path to the new finding. Which links it moves, and that they keep their times, is only tested.
- A split asks to write no reports, and no products or fixes but the new finding's.

These proofs trust sign-in and the server library, and can't see inside a SQL statement. So it's only tested that a route is given no more rows than it asks for. The rule that reporters never see each other's text, labels or questions is also only tested as a whole.

**Checked by the database at every commit,** whichever route or program made it:
- Each finding's stored first report, disclosure date and fixed state agree with its rows.
- A report is dated by the change that submits it, and by the one that completes it. Those times and its reporter never change.
- A report's text can't change once it's complete, or while it's rejected or withdrawn.
- While a report is linked, a field that has text can't be changed or cleared.
- A link either has a question or counts from a text, which is its report or one of that report's supplements.
- A supplement is dated by the change that adds it, and is never changed or removed.
- A withdrawal is final, and a promise is never put back.

**Only tested:**
- No reply to a reporter depends on what another wrote or answered, on their labels and questions, on who else is behind them on a finding, or on another's promised date. Scenes with edits, merges, separations and refusals are played with and without each secret, and compared. Timing isn't compared.
- Each role's valid requests are accepted, and refused from every other role. Generated requests also try every route for leaks, wrong roles and crashes.
- A token that's been replaced does nothing more, on any route, even in a request that was still being sent.
- Nothing is saved by a token once its replacement is answered. That's tried for each role's changes, with the replacement at each of their database calls, and for withdrawals and rejections on two copies of the server.
- Changes on 16 connections don't hold off their token's replacement, and admins who replace their own or each other's don't deadlock.
- Separating undoes a merge, and leaves every row as it was. No request changes the links, products or fixes of a part that it doesn't name.
- Long random sequences of triage, with splits, are compared with a plain model, on each refusal, on each finding's parts, products, fix versions, credits and links, and on whom each report awaits.
- A split keeps each link's label, question, time and whom it awaits, and gives the new finding the old one's products with no fixes. One that's refused changes no row.
- A split leaves none of its reports on the old finding. That's tried with every way of linking two reports to three parts.
- A linked report can still be filled in, and a rewrite gets 409. That's tried with every mix of fields, and while the report is being linked.
- Callers who act at once leave the right credit, and none is turned away for it. That's tried on 40 pairs of requests that start up to twelve database calls apart, on six requests in many orders, and with 32 callers on two copies of the server.
- A finding's answers are worked out within a request's CPU time from 50,000 links and as many listed products, on anything from one part to 50,000.
- A large merged finding can be given each of its fixes, and takes every other kind of request before and after. That's tried with 500 products and 50 splits, and its last fix with 100 and 250, and with 1,000 and 40.
- Supplements that are sent at once each get their own number, and stop at 20.
- A merge, a separation or a split is whole or not made, under each single fault that the simulator offers, such as a crash or a lost reply.

`stet prove --thorough` and `stet test --thorough --scripts` run all of that, with 16 seeds of the generated requests. slow/whole_search.sh runs all 128, in about a quarter of an hour. slow/large_findings.sh builds the large finding at each of those sizes and at the largest, in about six minutes.
