# Notes

## Open questions
- **Can a machine report before its clock is set?** Here its reports are believed. If it boots in 1970 after a swap, the new module shows as `removed`, and PAGES and TRIPS keep naming the old one, until that slot is reported with the right time. That stay then comes first in HISTORY. The alternative is to refuse reports over some age, which would also lose ones that are really that late.
- **Should a report from the future be given up?** Here it's refused, so while the collector's own clock is over five minutes slow, every fresh report is lost. `RETRY` would save them, but a machine whose clock is years fast would then repeat its reports forever.
- **Whose budget is it?** The spec doesn't say. Here it's a number of pages for each module, which the technician gives with each question.
- **How much evidence makes a fault?** The thresholds in README.md are invented, like the layout, and haven't been tuned on real modules.
- **Where did suppressed errors happen?** Nobody knows. They're credited to the address in the report that counts them, as that is a sample of the storm. So a stuck cell and one stray in its row make a failing row if any of the cell's repeats were suppressed, and not if all were reported. If rule 1 forbids that, a row should need three addresses even in a storm.
- **Should a fault ever be forgotten?** Here none expires, since a retired page goes quiet without having healed.
- **Should more errors be able to call off a trip?** Here they can. When a new failing row takes an error from a column or a bank that had just enough evidence, that fault is withdrawn until it gets more. And three columns that fail in the same rows are only ever seen as rows, with no trip until those exceed the budget. The alternative is to let a row's errors count as evidence for columns too.
- **Should a module that's full of strays justify a trip?** Here any full module does, since its new errors can't be seen. So a `full` trip can be for a module that rule 6 would otherwise leave alone.
- **Should a retired cell stay retired while its module waits for a trip?** Here its page leaves PAGES once the cell joins a column or a bank, however noisy it was. The alternative is to spend spare budget on such cells.
- **Can modules be moved while a machine's reporter keeps running?** Here that's assumed not to happen. If one leaves and returns within a boot, HISTORY shows a single stay that spans its time away, so its last line isn't where it is. Nor need it be after two moves in one second. MODULES, PAGES and TRIPS are right. An exact history would need every report's time to be saved.
- **Should HISTORY show time on the shelf?** Here a module that's taken out and later put back in the same slot has one unbroken stay. The alternative is to save each slot's history too.
- **Are serial numbers unique?** Here they're trusted. Modules that share one, such as `0000`, have their errors pooled, and all the pages go to whichever slot reported last. The alternative is to refuse known placeholders.
- **May a repeat get a different reply from the first?** Here a counted report always gets `OK`, so the collector has to remember which numbers it skipped. While a full module keeps reporting, each report from its neighbors can cost some 22 bytes for good. Refusing all of a full module's errors, even repeats, would let that be freed.
- **Should a short token stop the collector from starting, as a short key does?** Here it only logs a warning. Guesses from a private address aren't limited, so four digits fall in under a second.

## Rules that must always hold
1. Repeated errors at one address never count as a failing row.
2. Every error belongs to exactly one fault or to the strays.
3. A module's history follows its serial number when it moves to another machine.
4. An acknowledged report is counted exactly once, however often or late it arrives, and even after a crash.
5. I'm never told to retire more pages than my budget, or a page that has no fault.
6. I'm never sent to the site for strays, or for faults that my budget can retire.
7. No fault in an installed module is passed over: its pages are listed, or the module justifies a trip.

## Other rules
- PAGES gives a module's whole list, which replaces any earlier one. The collector isn't told what has been retired.
- Faults are worked out afresh for each question, so strays and cells can later become part of a row, a column or a bank.
- A bank's 7 days can begin at any address. Those that first appear in the same second are taken in order of row, and then column.
- A cell within a failing bank or column belongs to that fault, so its page isn't listed while the module waits for its trip. Failing rows still are.
- The first report that's saved under an id stands. A later one with that id is acknowledged and ignored, even if it differs or is dated in the future, unless it's malformed.
- The machines' clocks, and not the order of arrival, decide where a module is. Within one second, the greater id wins.
- A history takes a module to stay in a slot from its first report there to its last in the same boot. Successive stays in one slot are shown as one, even if it was out in between.
- Stays that begin in the same second are listed by when they end, then by machine and slot. So the last one listed may not be where the module is.
- A full module takes no more errors, even at known addresses, but can still be moved or removed.
- A technician's connection is closed after ten idle minutes, or a line of over 512 bytes.
