# Notes

## Open questions
- **Should a slow appeal be able to outlast the window?** A violation is in the window of the day that it occurred, beside the hours of that time. So one that is upheld after that day has left the window never counts. The other choice is to date it by when it became final. Each company's figures show how many citations are under appeal, so that stalling can be seen.
- **Does a parent that buys an operator take on its record?** Here it doesn't, since that is a sale of the operator's mines by another name. The operator keeps its own record, and so do the parents that it had at the time.
- **Does cancelling a citation close its hazard?** Here it doesn't. A citation can be cancelled on a point of procedure while the danger remains, so only an inspector closes a hazard.
- **May an appeal be filed late?** Here the appeals officer decides. The service records it, and the citation stops counting until there is a ruling.

## Rules that must always hold
1. A violation belongs to whoever ran the mine on the day that it occurred, and to that company's parents on that day. Selling the mine or the company never moves it to the buyer.
2. An unfixed hazard passes to the mine's new operator.
3. Only final violations count toward repeat status. A citation that is under appeal, can still be appealed or was cancelled doesn't.
4. Each citation counts once in a parent company's total, however many ways the parent controls the mine.
5. A company is listed for closer inspection exactly when it meets the inspectorate's own thresholds.
6. The evidence for an earlier decision reads the same for ever, whatever is entered or corrected afterward.
7. Only inspectors enter visits and citations, only registry staff record control, and only appeals officers decide appeals.
