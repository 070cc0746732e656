# Notes

## Open questions
- **Whose budget is it?** The spec doesn't say. Here it's a number of pages for each module, which the technician gives with each question.
- **How much evidence makes a fault?** The thresholds in README.md are invented, like the layout, and haven't been tuned on real modules.
- **Where did suppressed errors happen?** Nobody knows. They're credited to the address in the report that counts them, as that is a sample of the storm.
- **Should a fault ever be forgotten?** Here none expires, since a retired page goes quiet without having healed.
- **Should more errors be able to call off a trip?** Here they can. When a new failing row takes an error from a column or a bank that had just enough evidence, that fault is withdrawn until it gets more.
- **Should a module that's full of strays justify a trip?** Here any full module does, since its new errors can't be seen. So a `full` trip can be for a module that rule 6 would otherwise leave alone.

## Rules that must always hold
1. Repeated errors at one address never count as a failing row.
2. Every error belongs to exactly one fault or to the strays.
3. A module's history follows its serial number when it moves to another machine.
4. An acknowledged report is counted exactly once, however often or late it arrives, and even after a crash.
5. I'm never told to retire more pages than my budget, or a page that has no fault.
6. I'm never sent to the site for strays, or for faults that my budget can retire.
7. No fault in an installed module is passed over: its pages are listed, or the module justifies a trip.

## Other rules
- PAGES gives a module's whole list, which replaces any earlier one. The collector isn't told what has been retired.
- Faults are worked out afresh for each question, so strays and cells can later become part of a row, a column or a bank.
- A bank's 7 days can begin at any address. Those that first appear in the same second are taken in order of row, and then column.
- A cell within a failing bank or column belongs to that fault, so its page isn't listed while the module waits for its trip. Failing rows still are.
- The first report that's saved under an id stands. A later one with that id is acknowledged and ignored, even if it differs or is dated in the future, unless it's malformed.
- The machines' clocks, and not the order of arrival, decide where a module is. Within one second, the greater id wins.
- A history takes a module to stay in a slot from its first report there to its last in the same boot. Successive stays in one slot are shown as one, even if it was out in between.
- Stays that begin in the same second are listed by when they end, then by machine and slot. So the last one listed may not be where the module is.
- A full module takes no more errors, even at known addresses, but can still be moved or removed.
- A technician's connection is closed after ten idle minutes, or a line of over 512 bytes.
