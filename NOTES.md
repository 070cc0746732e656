# Notes

## Rules that must always hold
1. Errors that are all at one address never count as a failing row, however often they repeat.
2. Every error belongs to exactly one fault or to the strays.
3. A module's history follows its serial number when it moves to another machine.
4. An acknowledged report is counted exactly once, however often or late it arrives, and even after a crash.
5. I'm never told to retire a page that has no fault, one that's retired or stuck, or one that would take the module's retired pages past my budget.
6. Unless a module is full, I'm never sent to the site for its strays, or for faults that my budget can retire. I may be sent for a stuck faulty page, or for a budget that's been spent. Pages without faults never justify a trip by themselves.
7. No fault in an installed module is passed over: unless the module justifies a trip, each of its faulty pages is listed, or is retired where the module is now.
8. When the remaining budget can pay for all the pages still needed, every address of an installed module that has had repeated errors is in a listed, retired or stuck page, whatever fault it belongs to.
9. A refused report changes no answer.
10. A row with 3 points or more is failing, with all of its errors, whatever its neighbors have.
11. A row with fewer than 3 points never fails unless a neighbor has 3 or more.
12. An error at a new address never calls off a trip for a bank or a column, unless it makes a row fail.
13. A column never fails unless 5 of its points first appeared within 90 days.
14. No copy of a report gets `OK` before that report is on disk.

## Other rules
- The budget is for each module. PAGES gives what's left to do, so a list replaces the earlier ones only for a machine that sends neither RETIRED nor STUCK.
- RETIRED and STUCK reports are kept while they don't hold. They hold, or hold again, whenever the latest report about the installed module has their machine, boot and slot.
- The limit of 100,000 pages counts retired and stuck pages together, each page once, whether or not their reports hold.
- The thresholds in README.md stand, and no fault expires.
- Faults are worked out afresh for each question, so strays and cells can later become part of a row, a column or a bank.
- Suppressed errors go to the address that reports them. So two addresses in a storm make a row, even a stuck cell and one stray.
- A row's errors are no evidence for a column or a bank, even if that calls off a trip. Otherwise a few retirable rows would cost one.
- A late report can move an address's first appearance back, out of a bank's 7 days or a column's 90, and so call off a trip. Rule 12 is only about new addresses.
- A noisy address within a failing bank or column belongs to that fault in FAULTS and ERRORS. Retiring its page never calls off the trip.
- A tight budget may be spent on any of several equally good lists, and other errors can change which.
- A report from the future is given up, and isn't retried.
- A counted report always gets `OK`. The first that's saved under an id stands. A later one with that id is acknowledged and ignored, even if it differs or would be refused, unless it's malformed.
- A report from before 2020 is `past`, even if the collector's own clock is earlier still.
- Data that's already saved counts, whatever its dates and serials. A module that was saved under a placeholder stays in its slot until that's reported empty or refilled, and its errors don't pass to its new label.
- A slot whose reports are being refused goes on showing the last module that was accepted there.
- The machines' clocks, and not the order of arrival, decide where a module is. Within one second, the greater id wins.
- A history takes a module to stay in a slot from its first report there to its last in the same boot. Successive stays in one slot are shown as one, even if it was out in between. A module that leaves and returns within one boot has a single stay there, which spans its time away.
- Stays that begin in the same second are listed by when they end, then by machine and slot. So the last one listed may not be where the module is.
- A full module takes no more errors, even at known addresses, but can still be moved or removed, and have its pages reported. While it's installed it justifies a trip, even if it has only strays.
- TOKENS may also be a JSON object from tokens to names. A token's 16 bytes are counted after its escapes are read.
- A technician's connection is closed after ten idle minutes, or a line of over 512 bytes.
