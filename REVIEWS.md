# Reviews

## 2027-01-08, at 62f18a5
**No bug found.** All of this was tried on the built program:

- 400 drawn sites against a model written afresh from README.md and NOTES.md, with reports repeated and shuffled, a kill halfway, and nine budgets each. All answers agreed, and tight budgets covered the most errors. Of HISTORY, only the totals were compared.
- The edges of fields, dates, datagrams and lines; wrong signatures and tokens; odd forms of TOKENS; and a technician who never reads.
- Twelve kills and shutdowns while four senders raced. Every acknowledged report was counted once.
- A second collector on the same data, also through a link; data files cut short, damaged, removed or replaced; and data from before RETIRED and STUCK.
- Five shapes of full module, a million errors over 50,000 modules, 200,000 boots, the limit of pages, 30 questions at once and a flood. A question asked alone took about half a second at most.

Not tried: running out of memory or disk, and real power failures.

### For the owner to decide
These follow the written rules or come from the store, but could hurt a user. The worst is first. T is 1700000000, and addresses are (bank, row, column).

1. **A clock that's set back across a reboot leaves a failing row in use.** S has errors at (1, 100, 1), (1, 100, 2) and (1, 100, 3), and boot `b` reports pages 6402 and 6403 retired at T+240. The machine reboots with its clock corrected, and `HOLDS m c 1 T+120 0 S` gets `OK`. The pages are back in use, but `PAGES 64` and `TRIPS 64` are empty, and REPAIRS calls both retired, until S is reported with a later time. Likewise, if S had a failing column at T+240 and that HOLDS names its replacement, TRIPS still names S, and MODULES calls the new module `removed`. You've ruled that a slow clock is believed, but that was before RETIRED. Should machines repeat HOLDS and EMPTY every few minutes, so that this mends itself?
2. **Within one second, an old boot can beat the new one.** After `EMPTY m b9 1 T 0` and `HOLDS m b10 1 T 0 S`, S is `removed`, so it gets no pages and no trip until its next report. Boots are compared as text, so a counter or a random name can lose. This matters more now that a machine picks a new boot while it's running. Should it wait for the next second first?
3. **One more error can call off a trip for a bank, with no row involved.** For i from 1 to 16, an error at (0, 10i, i) at T+60i has 1 suppressed, and `TRIPS 64` gives `bank`. Then a late report brings a plain error at (0, 999, 16), dated T+500, and `TRIPS 64` is empty. That address is now its column's earliest, and has 1 point where the other had 2. Should a column count its best address instead?
4. **Just after a new boot, PAGES offers the whole budget again.** S has cells in pages 64 and 320, the second noisier, and 64 is retired, so `PAGES 1` is empty. Between a new boot's HOLDS and its repeat of that RETIRED, `PAGES 1` lists 320. If only the reporter restarted, following that list retires two pages on a budget of one. Should a machine finish repeating its pages before it takes a list?
5. **Acknowledged reports can be lost if the data folder is tampered with.** After a kill, a journal that was cut in half opened with 96 of 200 errors, and logged only that 22 bytes were torn. After a clean stop, the same cut exits with code 4. When the folder was swapped for a copy under a running collector, one or two more reports got `OK` before `RETRY` began, and were saved only in the old folder. Should README.md say to stop the collector before copying or replacing its data?

Still open in NOTES.md: next to failing row 100, one address seen in a storm, (1, 101, 10), stays a cell. Page 6466 is listed, and 6467 stays in use. That agrees with SPEC.md.

Already settled by you, and seen to behave as written: modules that share a serial such as `Unknown` get each other's pages; a module that returns within one boot has its retired pages again; and a row can call off a column's trip.
