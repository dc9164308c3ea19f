# Duplicate Defect Report Credit

A security team often hears about one flaw from several outsiders. This HTTP service groups their reports under the defects that they describe, and works out who gets the credit whenever the grouping changes. It keeps its data in Postgres.

A reporter submits a *report*, which is *complete* once it has a product, a description and an impact. A triager *links* it to a *finding* for each flaw that it describes. If it only hints at a flaw, the triager can ask a *question* on that link, and the link then *waits* until they accept the report or a *supplement* that its reporter adds.

A report *qualifies* on a finding if it's complete, is neither withdrawn nor rejected, and has a link there that isn't waiting. The first credit goes to the qualifying report whose accepted words were saved first, and a tie goes to the earlier submission.

Findings that turn out to be one defect are merged, and become the *parts* of a *merged whole*. The whole has one first credit, the earliest disclosure date that was promised, and one list of products to fix. NOTES.md has the finer rules.

## Try it
You need Stet, Postgres 14 or later, curl and jq. This starts the service on a development database, with a new token for its first admin, and waits until it's serving. Its log goes to run.log.

    export ADMIN_TOKEN=$(openssl rand -hex 16)
    stet run > run.log 2>&1 &
    until curl -s 127.0.0.1:8080/healthz > /dev/null; do sleep 1; done

In the same shell, have Ann and then Bo sign up and send a report.

    api() { curl -s -H "Authorization: Bearer $1" -X "$2" "127.0.0.1:8080$3" --json "${4:-}"; }
    sign_up() { curl -s 127.0.0.1:8080/reporters --json "{\"name\": \"$1\"}" | jq -r .token; }
    ANN=$(sign_up Ann)
    BO=$(sign_up Bo)
    ANNS=$(api $ANN POST /reports '{"title": "It sings", "product": "Kettle", "description": "Made up", "impact": "Noise"}' | jq .id)
    BOS=$(api $BO POST /reports '{"title": "It rattles", "product": "Kettle", "description": "Made up", "impact": "Noise"}' | jq .id)

The admin links each report to a finding of its own, so Bo is first on his.

    WHISTLE=$(api $ADMIN_TOKEN POST /findings '{"summary": "The whistle is stuck"}' | jq .id)
    LID=$(api $ADMIN_TOKEN POST /findings '{"summary": "The lid is loose"}' | jq .id)
    api $ADMIN_TOKEN PUT /findings/$WHISTLE/reports/$ANNS > /dev/null
    api $ADMIN_TOKEN PUT /findings/$LID/reports/$BOS > /dev/null
    api $BO GET /reports/$BOS | jq -r '.findings[].credit'
    # first

The two turn out to be one defect. Once Ann's finding is merged into Bo's, the credit moves to Ann, since her report was complete before his.

    api $ADMIN_TOKEN POST /findings/$WHISTLE/merge "{\"into\": $LID}" > /dev/null
    api $ADMIN_TOKEN GET /findings/$LID | jq -r '.credits[] | .reporter_name + " " + .credit'
    # Ann first
    # Bo duplicate

Stop the service with `kill %1`.

## Run it for real
Build it with `stet release`, and start `out/main` with these settings. It creates its own tables, and any number of copies can share them.

| Setting | What it is |
|-|-|
| `DATABASE_URL` | The address of its database, which should be empty at first |
| `ADMIN_TOKEN` | The first admin's token, of at least 16 bytes. It won't start without one |
| `HOST`, `PORT` | Where it listens, which is 127.0.0.1 and 8080 unless you set them |
| `HOSTS` | The domain names that it's reached by, if any |
| `STET_BEHIND_PROXY` | Set this to `https` behind a proxy, or all callers share one address's limit on signing up |

### In public, you need a proxy that limits each caller's rate
Anyone may sign up, and the service limits no caller's rate but that of signing up. So without such a proxy:
- **A stranger can fill the database.** One account can store 80 MB of reports in seconds, and they're never deleted. Nothing limits the number of idempotency keys.
- **A rival can take someone's first credit.** A report or a supplement is dated when it's saved, and a change that conflicts with others counts from its last try. So a rival who floods a finding with edits to their own reports can hold up another's, and get in ahead of it.

## Routes
Callers send a bearer token. A triager can do all that staff can, and an admin all that a triager can.

| Who | Route | What it does |
|-|-|-|
| Anyone | `POST /reporters` `{name}` | Signs up, and returns `id` and `token` |
| Anyone | `GET /healthz` | Says whether it's serving |
| Reporter | `POST /reports` `{title, product?, description?, impact?}` | Submits a report |
| Reporter | `PATCH /reports/:id` | Changes those fields, until it's complete. While it's linked, it can only fill in missing ones |
| Reporter | `POST /reports/:id/supplements` `{text}` | Answers a question, and returns `number`, `text` and `added_at` |
| Reporter | `POST /reports/:id/withdraw` | Gives up its credit |
| Reporter, staff | `GET /reports?is_linked=&awaits=` | Lists a reporter's own reports, or everyone's for staff |
| Reporter, staff | `GET /reports/:id` | Shows its text, its `supplements` and, for each finding, `is_fixed`, its `links` and a `credit` of `first`, `duplicate`, `needs_info` or `not_qualified` |
| Staff | `GET /findings?is_fixed=&disclose_by=` | Lists findings, with merged ones as one |
| Staff | `GET /findings/:id` | Shows the merged whole, with its parts, products, fixes and credits |
| Staff | `GET /products` | Lists the products |
| Triager | `POST /products` `{name}` | Adds a product |
| Triager | `POST /findings`, `PATCH /findings/:id` `{summary}` | Adds or rewords a finding. Keep attack details out of it |
| Triager | `PUT`, `PATCH /findings/:id/reports/:report_id` `{label?, question?, counts_from?}` | Links a report, or changes that link |
| Triager | `DELETE /findings/:id/reports/:report_id` | Unlinks it, which drops those fields but no supplement |
| Triager | `POST /findings/:id/merge` `{into}` | Merges it into another |
| Triager | `POST /findings/:id/separate` | Undoes its merge. What was merged into it leaves with it |
| Triager | `POST /findings/:id/split` `{summary, report_ids}` | Moves 1 to 100 of its reports to a new finding, and returns that |
| Triager | `PUT`, `DELETE /findings/:id/products/:product_id` | Says whether it affects a product |
| Triager | `PUT` `{version}`, `DELETE /findings/:id/products/:product_id/fix` | Records or takes back a fix |
| Triager | `PUT /reports/:id/promise` `{disclose_on}` | Promises its reporter a date, such as `2027-06-30` |
| Triager | `POST /reports/:id/reject`, `POST /reports/:id/reinstate` | Disqualifies a report, or undoes that |
| Admin | `GET /accounts`, `POST /accounts` `{name, role}` | Lists or adds accounts. A role is `reporter`, `staff`, `triager` or `admin` |
| Admin | `POST /accounts/:id/token` | Replaces a token, which is also how to shut someone out. A change that the old one sent is either saved before this is answered, or gets 401 |

A link has either a `question` or a `counts_from`, which is 0 for the report itself or a supplement's number. Its `label` tells the reporter which flaw is meant. `awaits=reporter` lists the open reports that have an unanswered question, and `awaits=triager` those that have an answered one.

Each part of a merged whole keeps its own links, products and fixes, and a request changes only those of the part in its path. If you name the wrong part, you get 409 `other_part` with the ids of the right ones.

A write that's sent again with the same `Idempotency-Key` header isn't done twice, except for replacing a token. A key lasts a day.

## Limits
- A description, an impact, a question or a supplement has up to 10,000 characters, and any other text 200.
- A reporter can have 1,000 reports, and a report can have 20 supplements.
- A list returns up to 100 `items`, or `limit`, and a `next` to pass as `after`.
- Nothing limits a finding's parts, products or links, but each request reads all of them. A finding works with 200 parts that each list 1,000 products.
- A report or a finding is shown with all its links at once. That works with 1,000 of the longest questions, but with 3,000 it gets 500.

## What's proved
**A finding's answers follow from its links and products,** whatever those are (src/verdict.stet).
- If any report qualifies, exactly one has the first credit. Otherwise none has.
- A report's time on a finding is the earliest of its links' times, and a waiting link has none. The qualifying report with the earliest time is first, and a tie goes to the earlier submission.
- So a hint holds no place in line until a supplement explains it, and an accepted supplement never loses to words that were saved after it.
- The order of linking and merging doesn't change who is first. After a merge, it's a report that was first on one of the two findings.
- The disclosure date is the earliest that was promised on any report that's linked now.
- A finding is fixed exactly when it affects at least one product and each has a fix. If several parts list a product, one fix for it is enough.

**A report's reader is shown what follows from its links** and its findings' stored answers (src/standing.stet, src/report_standings.stet).
- For each finding, a reporter is shown the same credit, fixed state and number of links as staff are.
- A reporter isn't shown a finding's or a part's id, and can't tell from the order which is older. What they're shown doesn't depend on who else is first, or on what anyone else was promised.
- A qualifying report is called a duplicate exactly when another qualifying one is ahead of it, provided that the stored first report is right.
- An open, complete report has `needs_info` exactly when it has no time on that finding.

**A request asks only for the rows that it should** (src/access.stet, src/main.stet and the routes' own claims). These proofs trust sign-in and the server library, and can't see inside a SQL statement.
- A reporter's request is given only their own reports, and looks up links and supplements under their own id. Any other reports, supplements, findings, links or fixes need a staff caller, except in the code that works out credit, which reads them without their text.
- Adding a supplement never saves a finding's answers.
- Merging and separating never ask to write links, products, fixes or reports.
- A route for links asks to write only the links of the part in its path, and a route for products or fixes only that part's products and fixes.
- Only a split asks to move links, and only from the part in its path to the new finding. It asks to write no reports, and no products or fixes but the new finding's.

## What the database checks
Reading a finding's rows and saving its answers aren't proved. So the database checks these at every commit, whichever route or program made it.
- Each finding's stored first report, disclosure date and fixed state agree with its rows.
- A report is dated by the changes that submit and complete it, and those times and its reporter never change.
- A report's text can't change once it's complete, or while it's rejected or withdrawn. While it's linked, it can only be filled in.
- A link either has a question, or counts from its report or one of that report's supplements.
- A supplement is dated by the change that adds it, and is never changed or removed.
- A withdrawal is final, and a promise is never put back.

## What's only tested
- No reply to a reporter depends on another's text, labels, questions or promised date, or on who is behind them on a finding. Timing isn't compared.
- Each role can use just its own routes, and no route is given more rows than it asks for. A route for links leaves products and fixes alone, and the other way round.
- The right rows are read for a report or a finding, and each link is shown with its own label, question and time. Credits are listed in order, and each report awaits the right party.
- A replaced token is refused on every route, and saves nothing once its replacement is answered. Its own changes can't hold off that replacement.
- Separating undoes a merge, and no request changes the records of a part that it doesn't name.
- A split moves just the links that it names, as they are, and leaves none of their reports on the old finding.
- A merge, a separation or a split is whole or not made, under any single simulated fault, such as a crash or a lost reply.
- Callers who act at once leave the right credit, and none is turned away for it.
- Each refusal is the right one, and long random sequences of triage agree with a plain model of the rules.
- The largest inputs and large findings fit in a request's limits.

`stet prove --thorough` and `stet test --thorough --scripts` run the proofs and the tests. The scripts in slow/ try more generated requests and larger findings, and take about twenty minutes together.
