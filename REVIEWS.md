# Reviews

The ticket "Send us to the site for the right modules" has settled all that these two reviews raised. The second review's bug and the first's gap 3 are fixed. The first's gap 1 and the second's gap 2 became rules for machines in README.md. The other gaps, and the question about one address in a storm, stay as the program behaves.

## 2027-01-08, at 62f18a5
**No bug found.** All of this was tried on the built program:

- 400 drawn sites against a model written afresh from README.md and NOTES.md, with reports repeated and shuffled, a kill halfway, and nine budgets each. All answers agreed, and tight budgets covered the most errors. Of HISTORY, only the totals were compared.
- The edges of fields, dates, datagrams and lines; wrong signatures and tokens; odd forms of TOKENS; and a technician who never reads.
- Twelve kills and shutdowns while four senders raced. Every acknowledged report was counted once.
- A second collector on the same data, also through a link; data files cut short, damaged, removed or replaced; and data from before RETIRED and STUCK.
- Five shapes of full module, a million errors over 50,000 modules, 200,000 boots, the limit of pages, 30 questions at once and a flood. A question asked alone took about half a second at most.

Not tried: running out of memory or disk, and real power failures.

### For the owner to decide
These follow the written rules or come from the store, but could hurt a user. The worst is first. T is 1700000000, and addresses are (bank, row, column).

1. **A clock that's set back across a reboot leaves a failing row in use.** S has errors at (1, 100, 1), (1, 100, 2) and (1, 100, 3), and boot `b` reports pages 6402 and 6403 retired at T+240. The machine reboots with its clock corrected, and `HOLDS m c 1 T+120 0 S` gets `OK`. The pages are back in use, but `PAGES 64` and `TRIPS 64` are empty, and REPAIRS calls both retired, until S is reported with a later time. Likewise, if S had a failing column at T+240 and that HOLDS names its replacement, TRIPS still names S, and MODULES calls the new module `removed`. You've ruled that a slow clock is believed, but that was before RETIRED. Should machines repeat HOLDS and EMPTY every few minutes, so that this mends itself?
2. **Within one second, an old boot can beat the new one.** After `EMPTY m b9 1 T 0` and `HOLDS m b10 1 T 0 S`, S is `removed`, so it gets no pages and no trip until its next report. Boots are compared as text, so a counter or a random name can lose. This matters more now that a machine picks a new boot while it's running. Should it wait for the next second first?
3. **One more error can call off a trip for a bank, with no row involved.** For i from 1 to 16, an error at (0, 10i, i) at T+60i has 1 suppressed, and `TRIPS 64` gives `bank`. Then a late report brings a plain error at (0, 999, 16), dated T+500, and `TRIPS 64` is empty. That address is now its column's earliest, and has 1 point where the other had 2. Should a column count its best address instead?
4. **Just after a new boot, PAGES offers the whole budget again.** S has cells in pages 64 and 320, the second noisier, and 64 is retired, so `PAGES 1` is empty. Between a new boot's HOLDS and its repeat of that RETIRED, `PAGES 1` lists 320. If only the reporter restarted, following that list retires two pages on a budget of one. Should a machine finish repeating its pages before it takes a list?
5. **Acknowledged reports can be lost if the data folder is tampered with.** After a kill, a journal that was cut in half opened with 96 of 200 errors, and logged only that 22 bytes were torn. After a clean stop, the same cut exits with code 4. When the folder was swapped for a copy under a running collector, one or two more reports got `OK` before `RETRY` began, and were saved only in the old folder. Should README.md say to stop the collector before copying or replacing its data?

Still open in NOTES.md: next to failing row 100, one address seen in a storm, (1, 101, 10), stays a cell. Page 6466 is listed, and 6467 stays in use. That agrees with SPEC.md.

Already settled by you, and seen to behave as written: modules that share a serial such as `Unknown` get each other's pages; a module that returns within one boot has its retired pages again; and a row can call off a column's trip.

## 2027-01-08, second review, at 91921a6
**One minor bug, which loses no data.** This review looked where the first didn't, on the built program:

- Memory filled to the limit with small, middling and full modules, and then a restart. Also 31 full modules with up to 40 questions at once, abandoned questions, and a shutdown during one.
- Writes and syncs that fail or hang, a start with no room to write, failing UDP calls, and kills while the journal was being rewritten. No acknowledged report was lost or counted twice.
- 300 drawn sites whose machines follow README.md, with their reports repeated and shuffled. All 8,409 lines of HISTORY matched the modules' real journeys, as did MODULES and the pages in REPAIRS.
- IPv6, a sender on port 0, a question cut short, 5,000 pipelined questions, and 900 strangers against 256 file descriptors.

Not tried: real power failures, or a disk that's really full. Disk faults came from strace and a limit on file size. T is 1700000000.

### Bug: a counted report gets `RETRY` while other reports can't be saved
**Input.** On an empty collector:

1. Send `HOLDS m b 1 T 0 S`, which gets `OK m b 1`.
2. Make the collector's writes fail, with `prlimit --pid PID --fsize=0:`.
3. Without waiting for replies, send `HOLDS w b 1 T 0 W`, `HOLDS w b 2 T 0 W`, `HOLDS w b 3 T 0 W`, and then `HOLDS m b 1 T 0 S` again.

**Right answer.** The last gets `OK m b 1`. NOTES.md says "A counted report always gets `OK`", and README.md's table gives `OK` for an id that's already been counted.

**What it did.** It replied `RETRY m b 1`, in 10 runs of 10. Sent alone, the same repeat gets `OK`, which is the case that the test "while the disk is full, a repeat still gets OK" tries. With writes failing as on a full disk (ENOSPC), and another machine sending ten reports a second, 52 of 54 repeats got `RETRY`. Failing syncs do it too. The only harm is that a machine goes on resending a report that's already safe.

### For the owner to decide
These follow the written rules or come from the store, but could hurt a user. The worst is first.

1. **An unlabeled replacement gets the old module's pages and trip.** OLD has a failing column, and a cell in page 66. After it's replaced, `HOLDS m c 1 T+100 0 0000` is refused as `serial`. `TRIPS 64` still names OLD, and `PAGES 64` lists page 66 for the slot that now holds the new module. A malformed serial such as `AB/12` does the same. Should a machine send EMPTY for that slot until it has a label?
2. **A machine that reuses a boot has its reports acknowledged and dropped.** Reports 1 to 6 of `m b` give OLD a failing column. After a swap the machine picks `b` again, and its reports 1 to 4, hours later, give NEW a failing row. All get `OK`, nothing is logged, NEW is unknown, and TRIPS still names OLD. Should README.md say to make `boot` random, since a saved counter can be reset?
3. **Technicians aren't told when reports have stopped being saved.** With no room on disk, or with three quarters of the memory limit in use, new reports get `RETRY`, and answers go on as if they were current. Only the log says so. With `STET_MEMORY=128M` and 31 full modules, an EMPTY got `RETRY` too, and PAGES and TRIPS had their connections reset. README.md warns of lost connections, but names neither that setting nor the three quarters. Should it?
4. **A full module's new noisy page stays in use until the trip.** S has single errors at 99,999 addresses of one column, and one cell. Two more errors at one of those addresses, each with a million suppressed, are refused as `full`, and `PAGES 64` never lists that page. Should a full module still count errors at the addresses that it has?
5. **A disk that hangs can stop the answers too.** While a sync was held for 12 seconds, MODULES waited about 8 seconds for it, although the data is in memory. Is that acceptable?

Also seen: a report that's refused as `future` is counted if a copy of it arrives once its date is within five minutes.
