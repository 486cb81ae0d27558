# Reviews

## 2027-01-08, at 7bbbf42 (after reinstatements)

**No bug found.**

### What was tried
All of it was on the built program, with Postgres 15. Decisions on past days and the records at national size were added by SQL.

- **Rules that meet.** A separate model, which goes day by day, ran 20 random histories of about 270 entries: late sales, joint ventures, both ways of counting, appeals, fixes, orders, a few releases, withdrawals and reinstatements. The list, figures, hazards and pages of inspections agreed at 1,600 pairs of `as_of` and `on`. Every decision's evidence was rebuilt.
- **Odd input.** Hours with three decimals or exponents, the years 1000 and 9999, the largest thresholds and ids, NUL, the longest text in emoji, misspelled and repeated fields, and bad cursors were each accepted or refused cleanly. None got a 500.
- **Strangers and repeats.** No token, a replaced token, and one `Idempotency-Key` across accounts, paths and bodies.
- **Callers at once.** Four reinstatements raced four new citations for one number, 60 times. Just one got in each time.
- **Restarts.** The server was killed four times, with changes of time zone, during 3,000 visits that were retried under keys. Each counted once, the ledger had no gap, and a decision's evidence stayed the same.
- **Size.** With 15,000 mines and 215,000 citations, nearly all fixed, the list took about 1 s, and the largest evidence 3 s. With 2 million more, a page of hazards took 7 s for a company that's over every mine, and 0.1 s for one over 132.

### For the owner to decide
Each of these was seen. None breaks a written rule, but each could hurt. Those that NOTES.md lists as settled are left out.

1. **A release outlasts its reason.** A listed company appeals late, drops off the list, is released, and loses the appeal, all on the decision's day. It's listed again, but its mine has no inspection, and nothing warns of that. The same happens if its citation is withdrawn by mistake and reinstated after the release. A supervisor has to notice, and withdraw the release.
2. **A visit that's entered twice can take a company off the list.** With `min_per_100_hours` 10, 1 violation and 8 hours, sending the same visit again without a key gets 201. The company then has 16 hours, and isn't listed. Any inspector can also withdraw another's visit.
3. **Mistaken thresholds leave their deadlines behind.** Thresholds with `appeal_days` 3000 were entered, then a citation, and then the thresholds were withdrawn. The citation stays `open_to_appeal` until 2035, and doesn't count. It has to be withdrawn and typed in again.
4. **A reinstatement can count one violation twice.** Citation `2` was withdrawn, typed in again as `02`, and reinstated. The company had 2 violations. With the same number it's 409 `number_taken`, which is the open question in NOTES.md.
5. **Thresholds can be accepted under which no unappealed citation ever counts,** such as `violation_day` with `window_days` 31 and `appeal_days` 30.
6. **A misspelled or empty query parameter is ignored.** `?asof=3`, `?as_of=` and `?ON=2020-01-01` each get today's list with a 200. A misspelled field in a body gets 400.
7. **The list of inspections has a ceiling that README.md doesn't give.** With 156 standing orders that each cover all 15,000 mines, `GET /inspections` gets 507, though `?decision_id=` still works. With 104 it takes 4 s. That's far past likely use: 260 orders of 100 companies each take about 1 s.

## 2027-01-08, at be453e0 (a second look at the same code)

**One minor bug found,** which takes an unusually large history of owners.

### The bug: a company with many former owners can't be sold
- **Input.** Company A runs a mine, and has 100 parents from 2000-01-01, which is the most that's allowed. Parent `j` (0 to 99) has 50 records of its own parents, dated `182 * k + j` days after 2000-01-01 for `k` from 0 to 49. They name the first five and the last five, in turn, of six companies that own nothing else. Each of those requests gets 201. A registrar then posts `{"parent_ids":[B],"since":"2026-01-01"}` to `/companies/A/parents`, where B has no parents.
- **The right answer** is 201. The sale closes no loop, and no written limit is passed.
- **What it did.** All 20 tries got 500, "this needs more CPU time than a request's limit of 250 ms", and the sale wasn't recorded. With `min_violations` 1 and `min_per_100_hours` 0, a violation on 2026-06-01 then listed A and its 600 former owners, and not B.
- **How far it reaches.** With 25 records for each parent it often fails, and so can withdrawing one of A's records. With 50 parents it worked. In a random register of 5,000 companies in eight tiers, where each below the top had ten records of two parents, all 30 sales in the lowest tier got 500. With eight records, of which 30% had two parents and the rest one, all got 201. A slower machine would fail sooner.

### What else was tried
All of it was on the built program, with Postgres 15. The random registers and the records at national size were added by SQL.

- **Real upgrades.** The builds at bba0fb6, 9c0e269 and today took turns writing one random history, with 49 decisions. About 4,100 earlier replies stayed the same byte for byte, apart from point 6 below. The last upgrade was killed while it built an index, and two servers that started together finished it. Both old builds then refused to start.
- **A backup.** After `pg_dump` and `pg_restore`, no more replies differed, writes went on, and the database still refused to update, delete or truncate records.
- **Two servers on one database,** 100 times each: two halves of a loop of owners, a visit or a reinstatement against its operator's withdrawal, a fix against its citation's withdrawal and a decision, and one key sent to both. Two admins also revoked each other, 15 times. No rule was broken.
- **Lost connections.** The server's connections to Postgres were cut about five times a second, during 3,000 visits that were retried under keys. Each counted once, and the ledger had no gap.
- **A real midnight,** in `America/Chicago`, with 325 decisions racing across it. Each one's day, list and evidence agreed, and a citation began to count on the right side of it.
- **Heavy reads beside writes.** At national size, 40 lists at once, or 12 of the largest evidence, failed nothing, though a visit waited up to 18 s.
- **Long windows.** With ten years and 2 million citations in the window, the list took 15 s, and a decision held other writes for 14 s. A page of 100 citations with the longest text and six appeal steps each took under 0.1 s.

### For the owner to decide
Each of these was seen, and is in addition to the seven above.

1. **Under `final_day`, a company can be listed only because its hours have left the window.** With a 365-day window, `appeal_days` 30, `min_violations` 1 and `min_per_100_hours` 10, a company had one unappealed citation in a 100-hour visit on 2025-01-10, and no later visit. That's a tenth of the rate, and it was off the list until 2026-01-09. From 2026-01-10 to 02-09 it's listed, with 0 hours.
2. **A company that's registered twice splits its record.** `C-1` and `C1` were both accepted, with one name. Each had one violation under `min_violations` 2, and nobody was listed. The mines `46-01437` and `4601437` were both accepted too. Neither kind can be withdrawn, renamed or merged.
3. **A release can't be read back.** No reply shows its company, its decision or the `reason` that it required. The ledger has only who entered it and when, so a supervisor who has to withdraw one, as in the first review's point 1, can't see which it is. An order's entry doesn't name its decision either.
4. **A fix can be dated long before the visit that cited the hazard.** One that was 299 days before it, and a day after `occurred_on`, got 201. The hazard then isn't listed even on the day that it was cited.
5. **Correcting a visit's day leaves its citations on the wrong day.** A visit of 2026-10-01 was typed as 2016, cited, withdrawn and entered again. With no warning, the citation stays in 2016, charged to the operator of that time. The inspector gets `number_taken` until an appeals officer withdraws it.
6. **Rule 6 in NOTES.md has an exception that it doesn't give.** `GET /decisions` with `as_of` and an earlier `on` showed later decisions in the first release, and now leaves them out. That's the deliberate mend in 16b648b, so it isn't counted as a bug.
