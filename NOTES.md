# Notes

README.md explains the words that these rules use.

## Rules that must always hold
1. A violation belongs to whoever ran the mine on the day that it occurred, and to that company's parents on that day. Selling the mine or the company never moves it to the buyer.
2. An unfixed hazard passes to the mine's new operator.
3. Only final violations count toward repeat status. A citation that is under appeal or was cancelled doesn't, and nor does one that's unappealed while there's still time to appeal it.
4. Each citation counts once in a parent company's total, however many ways the parent controls the mine.
5. A company is listed for closer inspection exactly when it meets the inspectorate's own thresholds.
6. An earlier decision, its evidence and every `as_of` answer read the same for ever, whatever is entered or corrected afterward, and whichever release they date from. The one exception is that the first release's `/decisions?on=` also showed later decisions, which are now left out.
7. Only inspectors enter visits and citations, and only registry staff record control. Only appeals officers decide appeals, or withdraw or reinstate citations. Only supervisors enter or withdraw orders and releases. An account has one role, and an admin's own token can read the records but can't enter any.
8. Under `final_day`, with the window's length unchanged, a violation that's upheld and not appealed again counts for one whole window from the ruling, however long the appeal took. So one that has already counted can count again after a late or a second appeal.
9. An official number is used once among companies, once among mines and once among standing citations, even when requests race.
10. A decision has at most one standing order, and one standing release of each company, even when requests race.
11. No hour of a visit serves two inspections, and no inspection gets more than it's due.
12. An order has exactly one inspection for each mine that it covered from the decision's day to `due_by`, however many listed companies lead there.
13. Selling a mine doesn't take it out of an order while it has an unfixed hazard that's charged to one of the order's companies.
14. Orders and releases change no company's figures, no decision and no evidence.
15. A reinstated citation counts just as it would have if it had never been withdrawn.
16. An inspector who sends the same visit again never adds its hours twice, even when the requests race.
17. No misspelt query name is silently ignored, on any route of the records or accounts.
18. A release's `listed` always agrees with `/repeat-offenders` for the same `on` and `as_of`.

## Other rules

### Control and thresholds
- Control changes at the start of its day, so a violation on the day of a sale is the buyer's. A mine's last operator answers for it until there's another.
- Control and thresholds may be dated in the past or the future. Of two records for one day, the later entry wins.
- One registrar may backdate a sale. The buyer then gets the violations from its date on, even those that are already on record.
- A joint venture's citations and hours count in full for each of its parents. Shares of ownership aren't recorded.
- A company has at most 100 direct parents, and can't be above itself on any day.
- The window ends with the day that's asked about. A company that has enough violations in it and no hours is listed.
- A null `count_by` gets 400.
- Under `final_day`, a company's evidence shows its citations that count, are under appeal however old, or occurred in the window. Under `violation_day`, it has only those that occurred in the window.

### Visits, citations and appeals
- A visit or a violation needs an operator on its day.
- Visits, appeal steps and fixes can't be dated in the future.
- A visit gets 409 `already_entered` if the same account has a standing visit with the same mine, day and hours. Its other refusals come first, and a retry under its key still gets the first reply. Copies that an earlier version accepted go on counting until they're withdrawn.
- A citation is issued on its visit's day, even if it's entered later. It needs thresholds in force on that day, whose `appeal_days` fix its deadline for good.
- Filings and rulings alternate, in order of date. So a ruling can itself be appealed, though an upheld citation counts at once.
- A late appeal is accepted, and the citation stops counting until there's a ruling.
- Cancelling a citation leaves its hazard open.

### Corrections
- Records of control, thresholds, visits, citations, fixes, orders, releases and a citation's last appeal step can be withdrawn. Companies, mines, decisions, withdrawals and reinstatements get 409 `permanent`.
- A withdrawal is refused if it would leave a visit or a violation with no operator, or close a loop of owners.
- Withdrawing a visit takes away its hours, but its citations stand. To correct the hours, withdraw the visit and enter it again.
- A citation's appeal steps and its fix have to be withdrawn before it can be, or the answer is 409 `citation_in_use`.
- A withdrawn citation is gone from every day's figures, evidence and lists, needs no operator, and frees its number. Its visit stands. Only the ledger, earlier decisions and an earlier `as_of` still show it.
- Only a citation can be reinstated. That can be done any number of times, even if its visit has been withdrawn, and its time to appeal has run on meanwhile.
- A reinstatement is refused with 409 `not_withdrawn`, `no_operator` or, if a standing citation now has its number, `number_taken`, in that order.
- Reinstating a citation undoes nothing that was entered while it was withdrawn, so a release from then stands.
- A reinstatement's entry has the `kind` `citation`, and the citation's id in `reinstates`. To undo it, the citation is withdrawn again, and that entry too has the citation's id in `withdraws`.

### Decisions, orders and releases
- An order applies from its decision's day, whenever it's entered. Its `due_by` may already have passed, but has to be after that day. It's refused with 409 `out_of_order` or `already_ordered`, in that order.
- A release is refused with 409 `not_listed`, `already_released`, `no_policy` or `still_listed`, in that order. A company that isn't registered gets `not_listed`.
- A decision's order shows its `id`, `hours` and `due_by`, or gets 404 if none stands. Its releases are those that had begun by the day that's asked about, by id. Each has `id`, `company_id`, `since`, `reason` and `listed`, which is false if no thresholds are then in force.
- A release stands if the order is withdrawn or replaced.
- Of two decisions on one day, the one that was entered first gets a visit's hours first. When their orders were entered plays no part, so a late order for an earlier decision can take hours from an inspection that was done.
- A mine that an order first covers after `due_by` has no inspection, so its visits' hours all go to other orders.

### Requests
- A read's `on` can't be in the future. `as_of` without `on` shows the day on which that entry was made.
- `on` leaves later decisions out of the list of them, but doesn't affect one that's read by its id, its evidence or its order.
- `on` doesn't shorten the ledger, the registers, or the histories of control and thresholds, which include records that are still to start. Only `as_of` does.
- Only the registers' lists take `number`, and only `/inspections` takes its filters. `GET /accounts` takes just `after` and `limit`, and writes take no query names. Case matters, and `unknown_name` has the first wrong name in `field`.
- An empty query value gets 400, with its name in `field`, except that an empty `after` gives the first page.
- `unknown_name` comes after 401, the 403 of an admin's route, and the 404 or 405 of a route that doesn't exist. It comes before any other refusal, even for an empty value that's earlier in the query.
- A token stops working as soon as it's revoked or replaced, even for a request that's still being sent. A revocation waits for the changes that are already under way with that token.
