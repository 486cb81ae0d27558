# Notes

## Open questions
- **Should a slow appeal be able to outlast the window?** A violation is in the window of the day that it occurred, beside the hours of that time. So one that is upheld after that day has left the window never counts. The other choice is to date it by when it became final. Each company's figures show how many citations are under appeal, so that stalling can be seen. For the same reason, under thresholds whose `appeal_days` is at least `window_days`, no citation that goes unappealed ever counts. Such thresholds are accepted.
- **Should an upheld citation wait out a further time to appeal?** Here it counts from the day of the ruling, and stops again if the ruling is appealed.
- **Does a parent that buys an operator take on its record?** Here it doesn't, since that is a sale of the operator's mines by another name. The operator keeps its own record, and so do the parents that it had at the time.
- **Does cancelling a citation close its hazard?** Here it doesn't. A citation can be cancelled on a point of procedure while the danger remains, so only an inspector closes a hazard.
- **May an appeal be filed late?** Here the appeals officer decides. The service records it, and the citation stops counting until there is a ruling.
- **Should a backdated sale need a second person's approval?** Here one registrar can date a sale on or before the day of a violation that's already on record, which moves it to the buyer. Earlier decisions don't change, and the ledger shows who did it. The other choice is to refuse that, and then a sale that's reported late couldn't be entered.
- **Should an inspector be able to withdraw a mistaken citation?** Here it takes a filing, a ruling that cancels it and a fix, none of which really happened, and its number stays used. The other choice lets an inspector erase a violation without an appeals officer.
- **Should an admin be trusted with everyone's token?** Here an admin hands out each token, and so could enter records under another person's name. Changes of token aren't in the ledger. The other choice is to have staff sign in through the inspectorate's own identity service.

## Rules that must always hold
1. A violation belongs to whoever ran the mine on the day that it occurred, and to that company's parents on that day. Selling the mine or the company never moves it to the buyer.
2. An unfixed hazard passes to the mine's new operator.
3. Only final violations count toward repeat status. A citation that is under appeal or was cancelled doesn't, and nor does one that's unappealed while there's still time to appeal it.
4. Each citation counts once in a parent company's total, however many ways the parent controls the mine.
5. A company is listed for closer inspection exactly when it meets the inspectorate's own thresholds.
6. The evidence for an earlier decision reads the same for ever, whatever is entered or corrected afterward.
7. Only inspectors enter visits and citations, only registry staff record control, and only appeals officers decide appeals.

## Other rules
- Control changes at the start of its day, so a violation on the day of a sale is the buyer's.
- Control and thresholds may be dated in the past or the future. A sale that's reported late gives the buyer the violations from its date on. Of two records for one day, the later entry wins.
- A joint venture's citations and hours count in full for each of its parents. Shares of ownership aren't recorded.
- A company has at most 100 direct parents, and can't be above itself on any day.
- A mine's last operator answers for it until there's another. A visit or a violation needs an operator on its day.
- Visits, appeal steps and fixes can't be dated in the future, and nor can a read's `on`.
- A citation is issued on its visit's day, even if it's entered later. It needs thresholds in force on that day, whose `appeal_days` fix its deadline for good. If it isn't appealed, it's final from the day after the deadline.
- Filings and rulings alternate, in order of date. So a ruling can itself be appealed.
- The window is `window_days` long, and ends with the day that's asked about. A company that has enough violations in it and no hours is listed.
- An official number is used once among companies, once among mines and once among citations.
- Records of control, thresholds, visits, fixes and a citation's last appeal step can be withdrawn. Companies, mines, citations, decisions and withdrawals can't. A mistaken citation is cancelled through an appeal.
- Withdrawing a visit takes away its hours, but its citations stand. To correct the hours, withdraw the visit and enter it again.
- A withdrawal is refused if it would leave a visit or a violation with no operator, or close a loop of owners.
- `as_of` without `on` shows the day on which that entry was made.
- A decision is always for today. `on` leaves later decisions out of the list of them, but doesn't affect one that's read by its id, or its evidence.
- `on` doesn't shorten the ledger, the registers, or the histories of control and thresholds, which include records that are still to start. Only `as_of` does.
- An account has one role. An admin's own token can read the records, but can't enter any.
- A token stops working as soon as it's revoked or replaced, even for a request that's still being sent. A revocation waits for the changes that are already under way with that token.
