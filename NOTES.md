# Notes

## Open questions
None.

## Rules that must always hold
1. A violation belongs to whoever ran the mine on the day that it occurred, and to that company's parents on that day. Selling the mine or the company never moves it to the buyer.
2. An unfixed hazard passes to the mine's new operator.
3. Only final violations count toward repeat status. A citation that is under appeal or was cancelled doesn't, and nor does one that's unappealed while there's still time to appeal it.
4. Each citation counts once in a parent company's total, however many ways the parent controls the mine.
5. A company is listed for closer inspection exactly when it meets the inspectorate's own thresholds.
6. An earlier decision, its evidence and every `as_of` answer read the same for ever, whatever is entered or corrected afterward, and whichever release they date from.
7. Only inspectors enter visits and citations, only registry staff record control, and only appeals officers decide appeals, or withdraw or reinstate citations.
8. Under `final_day`, with the window's length unchanged, a violation that's upheld and not appealed again counts for one whole window from the ruling, however long the appeal took.
9. No two standing citations share a number, even when requests race.
10. Only supervisors enter or withdraw orders and releases. A decision has at most one standing order, and one standing release of each company, even when requests race.
11. No hour of a visit serves two inspections, and no inspection gets more than it's due.
12. An order has exactly one inspection for each mine that it covered from the decision's day to `due_by`, however many listed companies lead there.
13. Selling a mine doesn't take it out of an order while it has an unfixed hazard that's charged to one of the order's companies.
14. Orders and releases change no company's figures, no decision and no evidence.
15. A reinstated citation counts just as it would have if it had never been withdrawn.
16. An inspector who sends the same visit again never adds its hours twice, even when the requests race.
17. No misspelt query name is silently ignored, on any route of the records or accounts.
18. A release's `listed` always agrees with `/repeat-offenders` for the same `on` and `as_of`.

## Settled by the owner
- An upheld citation counts at once, though the ruling can be appealed.
- A parent that buys an operator takes on none of its earlier record.
- Cancelling a citation leaves its hazard open.
- A late appeal is accepted, and the citation stops counting until there's a ruling.
- One registrar may backdate a sale, even if that moves a violation that's on record to the buyer.
- An admin is trusted with everyone's token.
- Whoever can write directly to the database is trusted too, so it has no insert rules, and evidence has no digest.
- A release while no thresholds are in force gets 409 `no_policy`, after the checks for `not_listed` and `already_released`.
- An inspection's `operator_id` is beside `mine`, and not inside it.
- Reinstating a citation whose number another standing citation has taken gets 409 `number_taken`, after the check for `no_operator`. The officer can withdraw the other citation, and then reinstate this one.
- Of the points in REVIEWS.md from 2027-01-08, a doubled visit and an ignored query are refused, and releases and orders can be read. The behavior in the others stays as it is.

## Other rules
- Control changes at the start of its day, so a violation on the day of a sale is the buyer's.
- Control and thresholds may be dated in the past or the future. A sale that's reported late gives the buyer the violations from its date on. Of two records for one day, the later entry wins.
- A joint venture's citations and hours count in full for each of its parents. Shares of ownership aren't recorded.
- A company has at most 100 direct parents, and can't be above itself on any day.
- A mine's last operator answers for it until there's another. A visit or a violation needs an operator on its day.
- Visits, appeal steps and fixes can't be dated in the future, and nor can a read's `on`.
- A citation is issued on its visit's day, even if it's entered later. It needs thresholds in force on that day, whose `appeal_days` fix its deadline for good. If it isn't appealed, it's final from the day after the deadline.
- Filings and rulings alternate, in order of date. So a ruling can itself be appealed.
- The window is `window_days` long, and ends with the day that's asked about. A company that has enough violations in it and no hours is listed.
- The thresholds in force on the day that's asked about decide how that day is counted. Their `count_by` is `final_day` if it's left out, and a null gets 400. Thresholds from before there was a choice are `violation_day`. Replies show it only when it's `final_day`.
- Under `final_day`, a final citation counts while the day that it last became final is in the window. That's the day of the latest ruling that upheld it or, if it hasn't been appealed, the day after its deadline. So one that has counted can count again after a late or a second appeal. `under_appeal` has all that are under appeal, however old. Evidence shows the citations that count, are under appeal or occurred in the window.
- Under `violation_day`, the figures and the evidence have only the citations that occurred in the window.
- Either way, hours go by the days of the visits.
- An official number is used once among companies, once among mines and once among the standing citations.
- Records of control, thresholds, visits, citations, fixes, orders, releases and a citation's last appeal step can be withdrawn. Companies, mines, decisions, withdrawals and reinstatements can't.
- A citation can't be withdrawn while it has an appeal step or a fix that isn't withdrawn. Once it is, it's gone from every day's figures, evidence and lists, and needs no operator. Its visit stands. Only the ledger, earlier decisions and an earlier `as_of` still show it.
- A withdrawn citation can be reinstated any number of times, even if its visit has been withdrawn, so long as the mine has an operator for the violation's day. It comes back unchanged for every day, and its time to appeal has run on meanwhile. No other kind of record can be reinstated.
- Reinstating a citation undoes nothing that was entered while it was withdrawn. A decision or an `as_of` from then still leaves it out, and a release from then stands.
- Every withdrawal of a citation has the citation's id in `withdraws`, even one that follows a reinstatement.
- Withdrawing a visit takes away its hours, but its citations stand. To correct the hours, withdraw the visit and enter it again.
- A withdrawal is refused if it would leave a visit or a violation with no operator, or close a loop of owners.
- `as_of` without `on` shows the day on which that entry was made.
- A decision is always for today. `on` leaves later decisions out of the list of them, but doesn't affect one that's read by its id, its evidence or its order.
- `on` doesn't shorten the ledger, the registers, or the histories of control and thresholds, which include records that are still to start. Only `as_of` does.
- An order's `due_by` may already have passed. `out_of_order` is checked before `already_ordered`.
- Releasing a company that isn't registered gets `not_listed`. A release stands if its company is listed again, or the order is withdrawn or replaced.
- Of two decisions on one day, the one that was entered first gets a visit's hours first. When their orders were entered plays no part, so a late order for an earlier decision can take hours from an inspection that was done.
- A mine that an order first covers after `due_by` has no inspection, so its visits' hours all go to other orders.
- `unknown_name` for a query comes after 401, the 403 of an admin's route, and the 404 or 405 of a route that doesn't exist. It comes before any other refusal, even for an empty value that's earlier in the query.
- An account has one role. An admin's own token can read the records, but can't enter any.
- A token stops working as soon as it's revoked or replaced, even for a request that's still being sent. A revocation waits for the changes that are already under way with that token.
