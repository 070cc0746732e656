# Notes

## Rules that must always hold
1. Errors that are all at one address never count as a failing row, however often they repeat.
2. Every error belongs to exactly one fault or to the strays.
3. A module's history follows its serial number when it moves to another machine.
4. No copy of a report gets `OK` before that report is on disk. It's then counted exactly once, however often or late it arrives, and even after a crash.
5. A refused report changes no answer.
6. A row with 3 points or more is failing, with all of its errors, whatever its neighbors have. One with fewer never fails unless a neighbor has 3 or more.
7. A column never fails unless 5 of its points first appeared within 90 days.
8. An error at a new address never calls off a trip for a bank or a column, unless it makes a row fail.
9. I'm never told to retire a page that has no fault, one that's retired or stuck, or one that would take the module's retired pages past my budget.
10. Unless a module is full, I'm never sent to the site for its strays, or for faults that my budget can retire. I may be sent for a stuck faulty page, or for a budget that's been spent. Pages without faults never justify a trip by themselves.
11. No fault in an installed module is passed over. Without a trip, each of its faulty pages is listed, or is retired where the module is now. Trip or no trip, when the remaining budget can pay for all the pages still needed, every noisy address is in a listed, retired or stuck page, whatever fault it belongs to.

## Other rules
Reports:
- A report from before 2020 is `past`, even if the collector's own clock is earlier still.
- A full module takes no more errors, even at known addresses, but can still be moved or removed, and have its pages reported.
- The limit of 100,000 pages counts retired and stuck pages together, each page once, whether or not their reports hold.
- While reports can't be saved, technicians are answered from those that were. Only the log says so.

Where modules are:
- Of reports that are dated in the same second, the one with the greater id is the later. Ids are compared by machine and boot as text, and then by sequence number.
- A slot whose reports are being refused goes on showing the last module that was accepted there.
- Data that's already saved counts, whatever its dates and serials. A module that was saved under a placeholder stays in its slot until that's reported empty or refilled, and its errors don't pass to its new label.
- A history takes a module to stay in a slot from its first report there to its last in the same boot. Successive stays in one slot are shown as one, even if it was out in between. A module that leaves and returns within one boot has a single stay there, which spans its time away.
- Stays that begin in the same second are listed by when they end, then by machine and slot. So the last one listed may not be where the module is.

Faults and repairs:
- Faults are worked out afresh for each question, from all of a module's errors. So none expires, and strays and cells can later become part of a row, a column or a bank.
- Suppressed errors go to the address that reports them. So two addresses in a storm make a row, even a stuck cell and one stray.
- A row that fails can call off a trip, by taking errors that were evidence for a column or a bank. Otherwise a few retirable rows would cost one.
- A late report at a known address can call off a trip too, by moving its first appearance back, out of a bank's 7 days or a column's 90.
- A noisy address within a failing bank or column belongs to that fault in FAULTS and ERRORS. Retiring its page never calls off the trip.
- A tight budget may be spent on any of several equally good lists, and other errors can change which.

Technicians:
- TOKENS may also be a JSON object from tokens to names. A token's 16 bytes are counted after its escapes are read.
- A connection is closed after ten idle minutes, or a line of over 512 bytes.
