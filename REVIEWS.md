# Reviews

## 2027-01-08, at 7bbbf42 (after reinstatements)

**No bug found.**

### What was tried
All of it was on the built program, with Postgres 15. Decisions on past days and the records at national size were added by SQL.

- **Rules that meet.** A separate model, which goes day by day, ran 20 random histories of about 270 entries: late sales, joint ventures, both ways of counting, appeals, fixes, orders, a few releases, withdrawals and reinstatements. The list, figures, hazards and pages of inspections agreed at 1,600 pairs of `as_of` and `on`. Every decision's evidence was rebuilt.
- **Odd input.** Hours with three decimals or exponents, the years 1000 and 9999, the largest thresholds and ids, NUL, the longest text in emoji, misspelled and repeated fields, and bad cursors were each accepted or refused cleanly. None got a 500.
- **Strangers and repeats.** No token, a replaced token, and one `Idempotency-Key` across accounts, paths and bodies.
- **Callers at once.** Four reinstatements raced four new citations for one number, 60 times. Just one got in each time.
- **Restarts.** The server was killed four times, with changes of time zone, during 3,000 visits that were retried under keys. Each counted once, the ledger had no gap, and a decision's evidence stayed the same.
- **Size.** With 15,000 mines and 215,000 citations, nearly all fixed, the list took about 1 s, and the largest evidence 3 s. With 2 million more, a page of hazards took 7 s for a company that's over every mine, and 0.1 s for one over 132.

### For the owner to decide
Each of these was seen. None breaks a written rule, but each could hurt. Those that NOTES.md lists as settled are left out.

1. **A release outlasts its reason.** A listed company appeals late, drops off the list, is released, and loses the appeal, all on the decision's day. It's listed again, but its mine has no inspection, and nothing warns of that. The same happens if its citation is withdrawn by mistake and reinstated after the release. A supervisor has to notice, and withdraw the release.
2. **A visit that's entered twice can take a company off the list.** With `min_per_100_hours` 10, 1 violation and 8 hours, sending the same visit again without a key gets 201. The company then has 16 hours, and isn't listed. Any inspector can also withdraw another's visit.
3. **Mistaken thresholds leave their deadlines behind.** Thresholds with `appeal_days` 3000 were entered, then a citation, and then the thresholds were withdrawn. The citation stays `open_to_appeal` until 2035, and doesn't count. It has to be withdrawn and typed in again.
4. **A reinstatement can count one violation twice.** Citation `2` was withdrawn, typed in again as `02`, and reinstated. The company had 2 violations. With the same number it's 409 `number_taken`, which is the open question in NOTES.md.
5. **Thresholds can be accepted under which no unappealed citation ever counts,** such as `violation_day` with `window_days` 31 and `appeal_days` 30.
6. **A misspelled or empty query parameter is ignored.** `?asof=3`, `?as_of=` and `?ON=2020-01-01` each get today's list with a 200. A misspelled field in a body gets 400.
7. **The list of inspections has a ceiling that README.md doesn't give.** With 156 standing orders that each cover all 15,000 mines, `GET /inspections` gets 507, though `?decision_id=` still works. With 104 it takes 4 s. That's far past likely use: 260 orders of 100 companies each take about 1 s.
