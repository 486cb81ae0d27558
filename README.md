# Mine records

This is an HTTP service for a mines inspectorate. Mines change operators, and operators change parent companies, which can hide a poor safety record. So the service charges each violation to whoever controlled the mine that day, and lists the companies that meet the inspectorate's thresholds for closer inspection. It follows those inspections through, and can rebuild the evidence for any earlier decision.

## The words that it uses

- Every record is a numbered **entry** in a ledger in Postgres, and is never changed. A mistake is **withdrawn** by a later entry, and a record is **standing** while it isn't withdrawn.
- The companies **over** a mine on a day are its operator and every parent above that operator. Records of **control** say who they are.
- An inspector's **visit** has some hours, and may lead to **citations**. Each citation is **charged** to the companies that were over the mine on the day that the violation occurred.
- A citation is **final** once its time to appeal has passed with no appeal, or while its last appeal step is a ruling that upheld it. Only then does it count as a violation.
- A citation is also a **hazard** until it's fixed. The hazard is held by whoever is over the mine now, so it passes to a buyer.
- A company's **figures** are its violations, citations under appeal and hours of visits in a rolling **window**, which is `window_days` long. Its **evidence** is the records behind them.
- A company is **listed** when its figures meet the **thresholds**, which the API calls a policy. It needs at least `min_violations`, and at least `min_per_100_hours` for every 100 hours.
- A **decision** adopts one day's list. An **order** then calls for closer inspections of those companies' mines, and a **release** takes one company out of the decision.

## Listing the repeat offenders

You need Stet, Postgres 14 or later, curl 7.82 or later, and openssl. Run all of these commands in one shell, from the project's top folder. The first ones build the service, and start it on a new, empty database, with its log in tmp/server.log.

```sh
stet build
export ADMIN_TOKEN=$(openssl rand -hex 16)
DATA=$(mktemp -d) kit/bin/with-database tmp/main > tmp/server.log 2>&1 &
server=$!
curl -s -o /dev/null --retry 60 --retry-delay 1 --retry-connrefused 127.0.0.1:8080/healthz
```

Next, the admin hires three people. The supervisor sets the thresholds, the inspector cites Seller Coal's mine in May, and the registrar records its sale to Buyer Coal in June. These commands print nothing unless they fail.

```sh
get() { curl -fsS "127.0.0.1:8080$1" -H "Authorization: Bearer $ADMIN_TOKEN"; echo; }
post() { curl -fsS "127.0.0.1:8080$2" -H "Authorization: Bearer $1" --json "$3" | sed 's/.*:"*\([^"}]*\).*/\1/'; }
hire() {
  account=$(post "$ADMIN_TOKEN" /accounts "{\"name\":\"$1\",\"role\":\"$2\"}")
  post "$ADMIN_TOKEN" "/accounts/$account/token" ''
}
sue=$(hire Sue supervisor) ivan=$(hire Ivan inspector) rosa=$(hire Rosa registrar)

policy=$(post "$sue" /policies '{"since":"2020-01-01","window_days":3650,"min_violations":1,"min_per_100_hours":10,"appeal_days":30}')
seller=$(post "$rosa" /companies '{"number":"C-1","name":"Seller Coal"}')
buyer=$(post "$rosa" /companies '{"number":"C-2","name":"Buyer Coal"}')
mine=$(post "$rosa" /mines '{"number":"46-01437","name":"North Pit"}')
opening=$(post "$rosa" "/mines/$mine/operators" "{\"operator_id\":$seller,\"since\":\"2020-01-01\"}")
visit=$(post "$ivan" "/mines/$mine/visits" '{"day":"2026-05-04","hours":7.5}')
citation=$(post "$ivan" "/visits/$visit/citations" '{"number":"9001","description":"Loose roof"}')
sale=$(post "$rosa" "/mines/$mine/operators" "{\"operator_id\":$buyer,\"since\":\"2026-06-01\"}")
```

Now ask who was listed on the first of July.

```sh
get '/repeat-offenders?on=2026-07-01'
```

The reply is one line, which is wrapped here. Look at `companies`. It has only the seller, whose id is 2, because one violation in 7.5 hours is more than 10 for every 100. The sale didn't move that violation to the buyer, whose id is 3.

```json
{"as_of":8,
 "policy":{"id":1,"since":"2020-01-01","window_days":3650,"min_violations":1,"min_per_100_hours":10.00,"appeal_days":30,"count_by":"final_day"},
 "window":{"first_day":"2016-07-04","last_day":"2026-07-01"},
 "companies":[{"company_id":2,"violations":1,"under_appeal":0,"hours":7.50}]}
```

The loose roof is now the buyer's to fix, though. Among the buyer's hazards, the citation is `charged_to` company 2, and its `hazard_held_by` is company 3.

```sh
get "/companies/$buyer/hazards"
```

Last, the supervisor adopts today's list. The decision's evidence for the seller says `"is_repeat_offender":true`, with its figures in `standing`, and then the citation, the visit and the record of control. It will read the same whatever is entered later. The last command stops the service.

```sh
decision=$(post "$sue" /decisions '{"reason":"Quarterly review"}')
get "/decisions/$decision/evidence/$seller"
kill $server
```

## Running it in production

Set `DATABASE_URL` and `ADMIN_TOKEN`, and run the program itself. `TIME_ZONE`, such as `Australia/Perth`, decides which day is today, and is UTC by default. `HOST`, `PORT` and `HOSTS` say where it listens, and which names it answers to.

To upgrade from a version without reinstatements, stop that one first. It can't enter any record in an upgraded database, and won't start on one.

An `admin` adds staff with `POST /accounts` (`name`, `role`), lists them with `GET /accounts`, and hands out or revokes a token with `POST` or `DELETE /accounts/:id/token`. The first admin's only token is `ADMIN_TOKEN`, so to end that one, change the setting and restart.

## The API

Every request but `/healthz` needs a bearer token. A refusal is `{"error", "code"}`, where a conflict has a code such as `no_operator`. NOTES.md has the finer rules, such as the order of refusals.

### Entering records

A write answers 201 with its entry's `id`, and can be retried safely for a day under an `Idempotency-Key` header.

| Role | POST to | Body |
|-|-|-|
| `registrar` | `/companies`, `/mines` | `number`, `name` |
| | `/mines/:id/operators` | `operator_id`, `since` |
| | `/companies/:id/parents` | `parent_ids` (all of its direct parents from then on), `since` |
| `inspector` | `/mines/:id/visits` | `day`, `hours` |
| | `/visits/:id/citations` | `number`, `description`, and `occurred_on` if that was before the visit |
| | `/citations/:id/fix` | `day` |
| `appeals_officer` | `/citations/:id/appeal` | `action` (`filed`, `upheld` or `cancelled`), `day`, `reason` |
| | `/entries/:id/withdrawal`, for a mistaken citation | `reason` |
| | `/citations/:id/reinstatement`, for one that was withdrawn by mistake | `reason` |
| `supervisor` | `/policies` | `since`, `window_days`, `min_violations`, `min_per_100_hours`, `appeal_days`, and optionally `count_by` |
| | `/decisions`, which adopts today's list | `reason` |
| | `/decisions/:id/order` | `hours` (for each mine), `due_by` |
| | `/decisions/:id/releases` | `company_id`, `reason` |
| The role that made it | `/entries/:id/withdrawal`, for any other mistake | `reason` |

A **reinstatement** brings a withdrawn citation back as it was, with the same id, and for every day.

### Reading

| Any role may GET | For |
|-|-|
| `/repeat-offenders` | The companies that are due for closer inspection |
| `/companies/:id/evidence` | A company's figures, with the citations, appeals, visits and records of control behind them |
| `/decisions`, `/decisions/:id` | The lists that were adopted |
| `/decisions/:id/evidence/:company_id` | The evidence as it was then, whether or not the company was listed |
| `/decisions/:id/order`, `/decisions/:id/releases` | A decision's standing order, and its standing releases |
| `/inspections` | The closer inspections that have been ordered, and how each stands |
| `/companies/:id/hazards`, `/mines/:id/hazards` | Unfixed hazards |
| `/citations/:id`, `/mines/:id/citations` | Whose a citation is, its appeal, and who holds its hazard |
| `/mines/:id/control` | The operator and all of its parents |
| `/mines/:id/operators`, `/companies/:id/parents`, `/mines/:id/visits` | Their histories |
| `/companies`, `/mines`, each with `?number=` or `/:id` | The registers |
| `/policy`, `/policies` | The thresholds in force, and all that have been set |
| `/entries`, `/entries/:id` | Who entered what, and when |

These take `?on=2026-05-31` for how things stood on an earlier day, and `?as_of=7` to leave out all that was entered after entry 7. Lists that have `items` come in pages of up to 100. Pass a page's `next` as `?after=`, and `?limit=` for fewer. A query name that its route doesn't take gets 400 `unknown_name`.

### Which day a violation counts from

The thresholds in force on the day that's asked about say, in `count_by`, which day of a violation has to be in the window. Either way, hours go by the days of the visits.

- **`final_day`,** the default, is the day of the latest ruling that upheld it or, if it hasn't been appealed, the day after its deadline. So a lost appeal counts for one whole window, however long it took.
- **`violation_day`** is the day that it occurred. Thresholds from before there was a choice keep this way, so to change over, a supervisor posts them again. Replies show `count_by` only when it's `final_day`.

### Closer inspections

An order **covers** a mine on a day if one of its companies is over the mine, or is charged with a citation there that's still a hazard. It has one inspection for each mine that it covers on any day from the decision's to `due_by`. A company that has dropped off the list can be released from today on. Nothing else takes it out, not even a won appeal.

A visit can serve an inspection if it's after the decision's day, on a day when the order covers the mine, even past `due_by`. Visits go by day and then id, and each one's hours fill the earliest decision's inspection first.

`GET /inspections` is sorted by `due_by`, then decision, then mine. Its filters `status`, `decision_id`, `mine_id` and `company_id` combine.

| An item's | Is |
|-|-|
| `decision_id`, `due_by`, `hours_due` | What was ordered |
| `mine`, `operator_id` | The mine's `id`, `number` and `name`, and who runs it on the day that's asked about |
| `company_ids` | Each company through which the order has covered the mine so far, up to `due_by` |
| `hours_done`, `visits` | Its hours, and the `visit_id` and `hours` of each share |
| `status` | The first that fits: `done` if it has all its hours, `lapsed` if the order doesn't cover the mine that day, `overdue` after `due_by`, or `open` |
| `done_on` | Only when it's done, the day of the visit that completed it |

A release stands even if its company is listed again, until a supervisor withdraws it. So each of a decision's releases shows `listed`, which says whether its company is on the list.

## What's proved, and what's tested

`stet prove` checks the proofs, and `stet test --scripts` runs the tests.

These are proved of the calculations in src/rules, for whatever records they're given. Finding those records in the database is only tested.
- **Control.** A mine's operator on a day, and a company's parents, come from the latest record to have started by then. The companies over a mine are as defined above, and each is there once. The check for a loop of owners objects just when the company would own itself on some day.
- **Sales.** A citation is charged to the companies that were over its mine on the day of the violation. No sale that takes effect after that day, of the mine or of a company above it, changes who those are.
- **Hazards.** An unfixed hazard is held by the companies over its mine on the day that's asked about, so it passes to a buyer. Only a fix leaves it with nobody.
- **Appeals.** An unappealed citation is final from the day after its deadline. An appealed one is final just while its last step is a ruling that upheld it, and from that ruling's day. A new step is accepted just when filings and rulings still alternate in order of date, and it then decides the citation's status.
- **Figures.** A company's violations are exactly the final citations that are charged to it and fall in the window, going by `count_by`. Each counts once. `under_appeal` counts all of its citations that are under appeal or, under `violation_day`, just those that occurred in the window. Its hours are those of the visits in the window to mines that it was then over.
- **Slow appeals.** Under `final_day`, a citation whose last appeal step upheld it counts from that day for exactly `window_days`, whenever it occurred.
- **The list.** A company is listed exactly when it meets both thresholds, with nothing rounded. Each is listed once, with the most violations first, and ties go by id.
- **Evidence.** A company's evidence has exactly the visits and citations that add up to its figures, and its other citations that occurred in the window. Its records of control are exactly those that say who was over the mine for each of them.
- **Orders.** From its decision's day, an order covers a mine just when a listed company that's not yet released is over the mine, or is charged with a hazard there. A hazard counts from the day that it's cited through the day that it's fixed. So no sale takes a mine out of an order while such a hazard is unfixed.
- **Inspections.** An order has one inspection of a mine if it has covered the mine by `due_by`, and otherwise none. No visit gives out more hours than it has. An inspection's hours are the sum of what its visits gave, and never more than it's due. It's `done` just when it has them all, and otherwise `lapsed`, `overdue` or `open` as above. It's only tested that an inspection gets the hours that it should, from the right visits, and shows the right `done_on` and `company_ids`.

These are proved of who may write:
- Only an inspector enters or withdraws a visit, or enters a citation.
- Only a registrar enters or withdraws a record of control.
- Only an appeals officer enters or withdraws an appeal step, or withdraws or reinstates a citation.

Those three rely on the service finding the caller's role and the entry that they name, which is only tested. So are the roles for the other records, such as that only a supervisor enters thresholds, decisions, orders and releases.

The proofs say nothing of a call that panics or never ends, or of what the SQL reads and stores. So these are only tested, by examples and by comparing replies with a plain model over random histories:
- The routes hand the calculations the right records and days, and act on their answers. That includes finding the older citations that are still under appeal or became final in the window, finding a citation's fix, and leaving fixed hazards out of the lists.
- The list of inspections has each covered mine once for each order, and orders and releases are refused just when they should be.
- A decision shows its standing order and releases, and a release's `listed` agrees with `/repeat-offenders`.
- A withdrawal takes effect, unless it would leave a visit or a violation with no operator, a loop of owners, a gap in an appeal, or an appeal step or a fix with no citation.
- A visit that its inspector sends again adds no hours, even if the copies race.
- A reinstated citation counts just as if it had never been withdrawn. It's refused if it would have no operator, and no two standing citations come to share a number.
- `as_of` and a decision's evidence never change, whatever is entered or withdrawn afterward. Some replies are also compared with what earlier versions gave, in src/golden.

Every route is tested to refuse the query names that it doesn't take, and to read those that it does.

Examples alone test the roles that aren't proved, signing in, the end of a token, most filters and pages, writes that race, lost replies and crashes.

Two things are checked at run time:
- The database refuses to update or delete a record.
- Each time that a decision's evidence is rebuilt, the company's figures and whether it's listed are compared with what the decision stored, and a mismatch gets a 500. That doesn't notice a change to the records shown that leaves the figures alone. The first version stored figures only for listed companies, so in its decisions any other is only checked to be still off the list.

## Limits

Some mistakes aren't caught, or take work to correct.
- Withdrawing mistaken thresholds or a misdated visit leaves its citations' deadlines and days. Each citation has to be withdrawn and entered again.
- A company or a mine can't be renamed, or merged with a second registration. `C-1` and `C1` are different numbers, so both are accepted.
- A citation that was typed in again under another number counts as well as the reinstated one.
- A fix may be dated before its visit.
- A copy of a visit isn't caught if it comes from another account, or has other hours. Two equal stints by one inspector at one mine on one day have to be entered as one visit, with their hours added together.

Each way of counting has a cost.
- Under `final_day`, hours leave the window before their violations do, so a company can be listed with no hours.
- Under `violation_day`, a slow appeal escapes, since it's upheld after that day has left the window. So does every unappealed citation, once `appeal_days` reaches `window_days` minus one. Such thresholds are still accepted.

Some people are trusted.
- An admin is trusted with everyone's token, and so could enter records under another person's name. Changes of token aren't in the ledger.
- Whoever can write directly to the database is trusted too. It has no rules about the rows that are added, and evidence has no digest. A row that's added under an earlier entry's number can change a decision's evidence.

Large records take time. The scripts in slow/, which are run by hand, try 15,000 mines, with 200,000 visits and as many citations in the window. test/many_owners.py tries very long histories of owners.
- The list takes 2 to 3 seconds at that size, and other writes wait that long while a decision is made. With 2 million more citations that were settled long ago, it takes about a second longer.
- A page of inspections takes 1 to 2 seconds with four orders that each cover every mine, or about 7 with those older citations. The time grows with the orders, unless `mine_id` or `company_id` limits the work. With 156 orders that each cover 15,000 mines, an unfiltered `/inspections` gets 507.
- A sale is slow if the company has ever owned one of its owners, and other writes wait for it. That takes about half a second for 100 parents with 50 records each, and 6 seconds with 500.
- A company's evidence comes in one reply, and gets 507 if it needs over 1 GB to build. That takes about 100,000 citations with descriptions of 5,000 characters.
- A request that needs over 30 seconds of CPU time fails.
