# Mine records

An HTTP service for a mines inspectorate. It charges each violation to whoever controlled the mine that day, lists the companies that meet the inspectorate's thresholds for closer inspection, follows those inspections through, and rebuilds the evidence for any earlier decision.

Every record is a numbered entry in a ledger in Postgres, and is never changed. Repeat status and closer inspections are worked out from the entries each time that they're asked for. NOTES.md has the rules.

## Running it

It needs Postgres 14 or later. `stet build` writes tmp/main, and the second line below runs that on a development database, at http://127.0.0.1:8080.

    export ADMIN_TOKEN=$(openssl rand -hex 16)
    kit/bin/with-database tmp/main

In production, set `DATABASE_URL` and run the program itself. `TIME_ZONE`, such as `Australia/Perth`, decides which day is today, and is UTC by default. `HOST`, `PORT` and `HOSTS` say where it listens, and which names it answers to.

To upgrade from a release without reinstatements, stop that one first. It can't enter any record in an upgraded database, and would leave reinstated citations out, so it won't start on one.

With the same `ADMIN_TOKEN`, this enters a violation on an empty database, sells the mine, and shows that the seller is listed while the buyer has the hazard:

```sh
post() { curl -sS "127.0.0.1:8080$2" -H "Authorization: Bearer $1" --json "$3"; }
get() { curl -sS "127.0.0.1:8080$1" -H "Authorization: Bearer $ADMIN_TOKEN"; echo; }
value() { sed 's/.*:"*\([^"}]*\).*/\1/'; }
hire() {
  id=$(post "$ADMIN_TOKEN" /accounts "{\"name\":\"$1\",\"role\":\"$2\"}" | value)
  post "$ADMIN_TOKEN" "/accounts/$id/token" '' | value
}
rosa=$(hire Rosa registrar) ivan=$(hire Ivan inspector) sue=$(hire Sue supervisor)

post "$sue" /policies '{"since":"2020-01-01","window_days":3650,"min_violations":1,"min_per_100_hours":10,"appeal_days":30}'
post "$rosa" /companies '{"number":"C-1","name":"Seller Coal"}'             # id 2
post "$rosa" /companies '{"number":"C-2","name":"Buyer Coal"}'              # id 3
post "$rosa" /mines '{"number":"46-01437","name":"North Pit"}'              # id 4
post "$rosa" /mines/4/operators '{"operator_id":2,"since":"2020-01-01"}'
post "$ivan" /mines/4/visits '{"day":"2026-05-04","hours":7.5}'             # id 6
post "$ivan" /visits/6/citations '{"number":"9001","description":"Loose roof"}'
post "$rosa" /mines/4/operators '{"operator_id":3,"since":"2026-06-01"}'
post "$sue" /decisions '{"reason":"Quarterly review"}'                      # id 9

get /repeat-offenders
get /companies/3/hazards
get /decisions/9/evidence/2
```

## The API

Every request needs a bearer token. A write answers 201 with its entry's `id`, and can be retried safely for a day under an `Idempotency-Key` header. A refusal is `{"error", "code"}`, where a conflict has a code such as `no_operator`.

| Role | POST to | Body |
|-|-|-|
| `registrar` | `/companies`, `/mines` | `number`, `name` |
| | `/mines/:id/operators` | `operator_id`, `since` |
| | `/companies/:id/parents` | `parent_ids` (all of its direct parents from then on), `since` |
| `inspector` | `/mines/:id/visits` | `day`, `hours` |
| | `/visits/:id/citations` | `number`, `description`, and `occurred_on` if that was before the visit |
| | `/citations/:id/fix` | `day` |
| `appeals_officer` | `/citations/:id/appeal` | `action` (`filed`, `upheld` or `cancelled`), `day`, `reason` |
| | `/entries/:id/withdrawal`, for a mistaken citation | `reason` |
| | `/citations/:id/reinstatement`, for one that was withdrawn by mistake | `reason` |
| `supervisor` | `/policies` | `since`, `window_days`, `min_violations`, `min_per_100_hours`, `appeal_days`, and optionally `count_by` |
| | `/decisions`, which adopts today's list | `reason` |
| | `/decisions/:id/order` | `hours` (for each mine), `due_by` |
| | `/decisions/:id/releases` | `company_id`, `reason` |
| The role that made it | `/entries/:id/withdrawal`, for any other mistake | `reason` |

A visit gets 409 `already_entered` if the same account has a standing visit with the same mine, day and hours. Its other refusals come first, and a retry under its key still gets the first reply. Copies that an earlier release accepted go on counting until they're withdrawn.

A citation's appeal steps and its fix have to be withdrawn before it can be, or the answer is 409 `citation_in_use`. Its number is then free for a new citation.

A **reinstatement** brings a withdrawn citation back as it was, with the same id, and for every day. Decisions and `as_of` answers from while it was withdrawn stay as they were. It's refused with 409 `not_withdrawn`, `no_operator` or, if a standing citation now has its number, `number_taken`, in that order. Its entry has the `kind` `citation`, and the citation's id in `reinstates`. That entry is `permanent`, so to undo it, withdraw the citation again.

An `admin` adds staff with `POST /accounts` (`name`, `role`), lists them with `GET /accounts`, and hands out or revokes a token with `POST` or `DELETE /accounts/:id/token`. The first admin's only token is `ADMIN_TOKEN`, so to end that one, change the setting and restart.

| Any role may GET | For |
|-|-|
| `/repeat-offenders` | The companies that are due for closer inspection |
| `/companies/:id/evidence` | A company's figures, with the citations, appeals, visits and records of control behind them |
| `/decisions`, `/decisions/:id` | The lists that were adopted |
| `/decisions/:id/evidence/:company_id` | The evidence as it was then, whether or not the company was listed |
| `/decisions/:id/order`, `/decisions/:id/releases` | A decision's standing order, and its standing releases |
| `/inspections` | The closer inspections that have been ordered, and how each stands |
| `/companies/:id/hazards`, `/mines/:id/hazards` | Unfixed hazards |
| `/citations/:id`, `/mines/:id/citations` | Whose a citation is, its appeal, and who holds its hazard |
| `/mines/:id/control` | The operator and all of its parents |
| `/mines/:id/operators`, `/companies/:id/parents`, `/mines/:id/visits` | Their histories |
| `/companies`, `/mines`, each with `?number=` or `/:id` | The registers |
| `/policy`, `/policies` | The thresholds in force, and all that have been set |
| `/entries`, `/entries/:id` | Who entered what, and when |

These take `?on=2026-05-31` for how things stood on an earlier day, and `?as_of=7` to leave out all that was entered after entry 7. So `as_of` with a ruling's id shows what was on record when it was made. NOTES.md names the few that `on` doesn't affect. Lists that have `items` come in pages of up to 100: pass a page's `next` as `?after=`, and `?limit=` for fewer.

A query name that its route doesn't take gets 400 `unknown_name`, with the first such name in `field`, and case matters. Only the registers' lists take `number`, and only `/inspections` takes its filters. `GET /accounts` takes just `after` and `limit`, and writes take no names. An empty value gets 400 too, with its name in `field`, except that an empty `after` gives the first page.

## Which day a violation counts from

The thresholds in force on the day that's asked about say, in `count_by`, which day of a violation has to be in the window. Either way, it's charged to those who were over the mine when it occurred, and hours go by the days of the visits.

- **`final_day`,** the default, is the day of the latest ruling that upheld it or, if it hasn't been appealed, the day after its deadline. So a lost appeal counts for one whole window, however long it took. `under_appeal` has every open appeal, however old. A company's evidence shows its citations that count, are under appeal, or occurred in the window.
- **`violation_day`** is the day that it occurred. This has a cost: a slow appeal escapes, since it's upheld after that day has left the window. So does every unappealed citation, once `appeal_days` reaches `window_days` minus one. Such thresholds are still accepted.

Thresholds from before there was a choice keep `violation_day`, so to change over, a supervisor posts them again. Replies show `count_by` only when it's `final_day`.

## Closer inspections

An **order** applies from its decision's day, whenever it's entered. `due_by` has to be after that day (409 `out_of_order`), and a decision has one standing order at most (`already_ordered`). A **release** takes a company out of one decision from today on. It's refused with 409 `not_listed`, `already_released` or `still_listed`, in that order. Nothing else takes a company out, not even a won appeal.

`GET /decisions/:id/order` has the standing order's `id`, `hours` and `due_by`, or gets 404. `GET /decisions/:id/releases` has the standing releases that had begun by the day that's asked about, by id. Each has `id`, `company_id`, `since`, `reason` and `listed`, which says whether the company is on that day's list, and is false if no thresholds are then in force. A release stands even if its company is listed again, until a supervisor withdraws it by that `id`.

An order covers a mine on a day if one of its companies is over the mine, or is charged with a citation there that had been issued by then and wasn't fixed before that day. It has one inspection for each mine that it covers on any day from the decision's to `due_by`.

A visit can serve an inspection if it's after the decision's day, on a day when the order covers the mine, even past `due_by`. Visits go by day and then id, and each one's hours fill the earliest decision's inspection first.

`GET /inspections` is sorted by `due_by`, then decision, then mine. The filters `status`, `decision_id`, `mine_id` and `company_id` combine.

| An item's | Is |
|-|-|
| `decision_id`, `due_by`, `hours_due` | What was ordered |
| `mine`, `operator_id` | The mine's `id`, `number` and `name`, and who runs it on the day that's asked about |
| `company_ids` | Each company through which the order has covered the mine so far, up to `due_by` |
| `hours_done`, `visits` | Its hours, and the `visit_id` and `hours` of each share |
| `status` | The first that fits: `done` if it has all its hours, `lapsed` if the order doesn't cover the mine that day, `overdue` after `due_by`, or `open` |
| `done_on` | Only when it's done, the day of the visit that completed it |

## What's proved, and what's tested

These are proved of the calculations in src/rules, for whatever records they're given. Finding those records in the database is only tested.
- **Control.** A mine's operator on a day, and a company's parents, come from the latest record to have started by then. The companies *over* a mine are its operator and every parent above it that day, each once. The check for a loop of owners objects just when the company would own itself on some day.
- **Sales.** A citation is charged to the companies that were over its mine on the day of the violation. No sale that takes effect after that day, of the mine or of a company above it, changes who those are.
- **Hazards.** An unfixed hazard is held by the companies over its mine on the day that's asked about, so it passes to a buyer. Only a fix leaves it with nobody.
- **Appeals.** An unappealed citation is final from the day after its deadline. An appealed one is final just while its last step is a ruling that upheld it, and from that ruling's day. A new step is accepted just when filings and rulings still alternate in order of date, and it then decides the citation's status.
- **Figures.** A company's violations are exactly the final citations that are charged to it and fall in the window, going by `count_by`. Each counts once. `under_appeal` counts all of its citations that are under appeal or, under `violation_day`, just those that occurred in the window. Its hours are those of the visits in the window to mines that it was then over.
- **Slow appeals.** Under `final_day`, a citation whose last appeal step upheld it counts from that day for exactly `window_days`, whenever it occurred.
- **The list.** A company is listed exactly when it has at least `min_violations`, and at least `min_per_100_hours` for every 100 hours. Nothing is rounded. Each is listed once, with the most violations first, and ties go by id.
- **Evidence.** A company's evidence has exactly the visits and citations that add up to its figures, and its other citations that occurred in the window. Its records of control are exactly those that say who was over the mine for each of them.
- **Orders.** From its decision's day, an order covers a mine just when a listed company that's not yet released is over the mine, or is charged with a hazard there. A hazard counts from the day that it's cited through the day that it's fixed. So no sale takes a mine out of an order while such a hazard is unfixed.
- **Inspections.** An order has one inspection of a mine if it has covered the mine by `due_by`, and otherwise none. No visit gives out more hours than it has. An inspection's hours are the sum of what its visits gave, and never more than it's due. It's `done` just when it has them all, and otherwise `lapsed`, `overdue` or `open` as above. It's only tested that an inspection gets the hours that it should, from the right visits, and shows the right `done_on` and `company_ids`.

These are proved of who may write:
- Only an inspector enters or withdraws a visit, or enters a citation.
- Only a registrar enters or withdraws a record of control.
- Only an appeals officer enters or withdraws an appeal step, or withdraws or reinstates a citation.

Those three rely on the service finding the caller's role and the entry that they name, which is only tested. So are the roles for the other records, such as that only a supervisor enters thresholds, decisions, orders and releases.

The proofs say nothing of a call that panics or never ends, or of what the SQL reads and stores. So these are only tested, by examples and by comparing replies with a plain model over random histories:
- The routes hand the calculations the right records and days, and act on their answers. That includes finding the older citations that are still under appeal or became final in the window, finding a citation's fix, and leaving fixed hazards out of the lists.
- The list of inspections has each covered mine once for each order, and orders and releases are refused just when they should be.
- A decision shows its standing order and releases, and a release's `listed` agrees with `/repeat-offenders`.
- A withdrawal takes effect, unless it would leave a visit or a violation with no operator, a loop of owners, a gap in an appeal, or an appeal step or a fix with no citation.
- A visit that its inspector sends again adds no hours, even if the copies race.
- A reinstated citation counts just as if it had never been withdrawn. It's refused if it would have no operator, and no two standing citations come to share a number.
- `as_of` and a decision's evidence never change, whatever is entered or withdrawn afterward. Some replies are also compared with what earlier releases gave, in src/golden.

Every route is tested to refuse the query names that it doesn't take, and to read those that it does.

Examples alone test the roles that aren't proved, signing in, the end of a token, most filters and pages, writes that race, lost replies and crashes.

Checked at run time:
- The database refuses to update or delete a record. It doesn't stop another program from adding a row under an earlier entry's number, which can change a decision's evidence.
- A decision stores every company's figures. Each time that a company's evidence is rebuilt, its figures and whether it's listed are compared with those, and a mismatch gets a 500. That doesn't notice a change to the records shown that leaves the figures alone. A decision that the first release made has figures only for the companies that it listed, so any other is only checked to be still off its list.

## Limits

- Withdrawing mistaken thresholds or a misdated visit leaves its citations' deadlines and days. Each citation has to be withdrawn and entered again.
- A company or a mine can't be renamed, or merged with a second registration.
- Under `final_day`, hours leave the window before their violations do, so a company can be listed with no hours.
- A fix may be dated before its visit.
- A citation that was typed in again under another number counts as well as the reinstated one.
- With 156 orders that each cover 15,000 mines, an unfiltered `/inspections` gets 507.
- A copy of a visit isn't caught if it comes from another account, or has other hours. Two equal stints by one inspector at one mine on one day have to be entered as one visit, with their hours added together.
- An admin is trusted with everyone's token, and so could enter records under another person's name. Changes of token aren't in the ledger.
- Whoever can write directly to the database is trusted too. It has no rules about the rows that are added, and evidence has no digest. It's the service, and not the database, that keeps standing citations' numbers apart, and refuses to withdraw what's already withdrawn.

## Size

test/national_scale.py runs the built program on 15,000 mines, with 200,000 visits and as many citations in the window, 40,000 withdrawals, and the least working memory that Postgres allows. The list takes 2 to 3 seconds, and other writes wait that long while a decision is made. Withdrawing and reinstating 20,000 of the citations, twice each, makes no clear difference to that.

Under `final_day`, finding the open appeals takes one pass over the appeal steps in Postgres, and long-settled citations aren't loaded. slow/settled_years.py, which the gate doesn't run, adds 2 million of those with 1.3 million steps. The list then takes about a second longer.

A page of inspections takes 1 to 2 seconds at the size of test/national_scale.py, with four year-old orders that each cover every mine. Each page works out every inspection, so the time grows with the orders, the visits since the earliest of their decisions, and the citations at those mines. With the 2 million older citations it's about 7 seconds, fixed or not. `mine_id` or `company_id` limits the work to those mines. A release adds up one company's figures, and other writes wait for that. A page of releases adds up its companies' figures together, so at worst it takes about as long as the list.

test/many_owners.py tries large histories of owners above one company: 100 parents with 50 records each and with 500, 5,000 companies in eight tiers with ten records each, and 3,000 owners at once. A sale, its withdrawal, the refusal of a loop and each read take under a second. A sale is slowest if the company has ever owned one of its owners, since each day on which any of them changed hands then has to be checked. That takes about half a second for 100 parents with 50 records each, and 6 seconds with 500, and other writes wait for it. A request that needs over 30 seconds still fails.

A company's evidence comes in one reply, and gets a 507 if it needs over 1 GB to build. That takes about 100,000 citations with descriptions of 5,000 characters. With 500 characters, 200,000 fit.
