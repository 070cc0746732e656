# Patterns in Memory Errors

A collector of corrected memory errors. Machines report errors over UDP, and the pages that they've retired. The collector saves them, tells stray flips from failing cells, rows, columns and banks, and answers technicians over TCP: which pages to retire, and which modules justify a trip to the site.

## Try it
`stet build` writes the program to tmp/main. Then, in bash:

    export REPORT_KEY=$(openssl rand -hex 16) TOKEN=$(openssl rand -hex 16)
    DATA=$(mktemp -d) TOKENS=ann:$TOKEN tmp/main --reports 127.0.0.1:9700 --listen 127.0.0.1:9701 &
    sleep 1

    report() {
      signature=$(printf %s "$*" | openssl dgst -sha256 -hmac "$REPORT_KEY" -r | cut -c-64)
      printf %s "$signature $*" > /dev/udp/127.0.0.1/9700
    }
    east_boot=$(openssl rand -hex 8) west_boot=$(openssl rand -hex 8)
    report ERROR east $east_boot 1 1700000000 0 SN42 1 2 3 0
    report ERROR east $east_boot 2 1700000060 0 SN42 9 777 5 0
    report ERROR west $west_boot 1 1700090000 7 SN42 1 2 600 250
    sleep 1

    exec 3<> /dev/tcp/127.0.0.1/9701
    printf '%s\n' "LOGIN $TOKEN" 'FAULTS SN42' 'PAGES 64' 'TRIPS 64' >&3
    head -n 7 <&3
    kill $!

The module has moved from east to west, and its errors there complete a failing row. Retiring two pages saves a trip:

    OK 0
    OK 2
    row bank=1 row=2 addresses=2 reported=2 suppressed=250
    strays addresses=1 reported=1 suppressed=0
    OK 1
    SN42 machine=west slot=7 pages=130,131
    OK 0

REPORT_KEY is shared by the machines, and needs 16 bytes or more. TOKENS has a `name:token` for each technician, with commas between them. Each token needs 16 bytes or more too. With a shorter key or token, the collector exits with code 2 before it listens. Make tokens random, since guesses from a private address aren't limited. The data goes in the folder that DATA names, or else in data/. Nothing is encrypted, so keep both ports on a private network.

Each address with errors takes about 50 bytes of memory, and each retired or stuck page about 30 for every boot that reports it. A question about a full module takes up to some 90 MB while it runs. Each gap that a lost or refused report leaves in a boot's numbers takes about 22 bytes, and nothing is ever freed. A question that runs out of memory loses its connection, and PAGES and TRIPS read every installed module, so leave room for a full one.

Data from before RETIRED and STUCK still opens, but those earlier builds refuse this one's data. Copy the folder before you upgrade, in case you need to go back.

## The layout
A module has 32 banks of 131,072 rows of 1,024 columns, all counted from 0. A row fills two pages of 4 KiB. Within its module, an address is in page `(row * 32 + bank) * 2 + column / 512`.

## Reports
A datagram has at most 512 bytes: the HMAC-SHA-256 of its text under REPORT_KEY, in hex, then a space and one of these texts.

    ERROR machine boot sequence time slot serial bank row column suppressed
    RETIRED machine boot sequence time slot serial page
    STUCK machine boot sequence time slot serial page
    HOLDS machine boot sequence time slot serial
    EMPTY machine boot sequence time slot

- `machine`, `boot` and `serial` have 1 to 64 letters, digits, `-`, `_` or `.`. `time` is in Unix seconds, and `slot` is from 0 to 255.
- `machine boot sequence` is the report's id. A machine picks a new `boot` whenever its reporter starts, and whenever a module is put in while its reporter is running. It numbers its reports consecutively from there.
- **A `boot` is never used twice, so draw it at random,** as `openssl rand -hex 8` does. A counter or a clock can be reset. A report under an id that's been used is taken for a repeat, whatever it says, so it's acknowledged with `OK` and dropped.
- A machine has to set its clock before it reports, since the reports' times decide where modules are. A report dated before 1577836800, the start of 2020, is refused as `past`, and the machine should then set its clock and report afresh. A clock that's slow but past that date is believed.
- The collector's own clock must be right. While it's over five minutes slow, every fresh report is refused as from the future, and is lost.
- A serial that's all zeros, or all letters F in either case, is a placeholder and is refused. The machine must then send a unique label for that module instead. Modules that share any other serial are pooled as one.
- `suppressed` is how many of the module's errors went unreported since its last report, up to 4,294,967,295.
- A machine sends HOLDS or EMPTY for each slot whenever it picks a new `boot`. That's how the collector learns that a quiet module has moved, or that a bad one is gone.
- **A machine also sends a fresh HOLDS or EMPTY for each slot every ten minutes,** with its next sequence number and the present time. If its clock was set back across a reboot, the collector can't tell the new boot's reports from late ones. A slot's answers can then be stale until such a report is dated after the old boot's last: they may name the old module, or take pages for retired that are back in use.
- RETIRED says that the machine has taken a page out of use, and STUCK that it tried and couldn't. `page` is from 0 to 8,388,607, and needn't have had errors. Both count as a HOLDS for MODULES and HISTORY.
- A machine has to report its retired and stuck pages again, for all of its modules, whenever it picks a new `boot`, since those of an earlier `boot` no longer count.

The reply is signed in the same way. `OK id` means that the report is on disk. After `RETRY id` or silence, send it again, since a repeat is counted once. A repeat of an acknowledged report gets `OK` even while the disk's writes or syncs are failing. A datagram without a good signature, verb and id gets no reply.

`REFUSED id why` means give that report up. It has changed nothing, and hasn't used up its id. The first of these that applies is the reply:

| Reply | The report |
|-|-|
| `REFUSED id malformed` | has a field that's missing, extra or out of range |
| `OK id` | has an id that's already been counted |
| `REFUSED id past` | is dated before 2020 |
| `REFUSED id future` | is dated over five minutes after the collector's clock |
| `REFUSED id serial` | has a serial that's a placeholder |
| `REFUSED id full` | is an ERROR in a module that has had errors at 100,000 addresses |
| `REFUSED id limit` | is a RETIRED or a STUCK of a further page, when that slot has reported 100,000 of the module's pages in that boot |

## Faults
An address with errors is worth one point, however often it repeats. It's worth two if it was seen in a storm (`suppressed` wasn't 0), since its neighbors' reports may have been suppressed. Each kind below takes its errors from those that the kinds above it left.

| Kind | Evidence | Repair |
|-|-|-|
| row | 3 points in one row of a bank, or 2 at two addresses if a neighboring row has 3 or more | retire 2 pages |
| bank | 32 points that first appeared within 7 days, counting only the best address of those days in each column | a trip |
| column | 5 points in one column of a bank that first appeared within 90 days, so at most 7,776,000 seconds apart | a trip |
| cell | 2 errors at one address, including suppressed ones | retire 1 page |
| stray | whatever is left | none |

The 7 or 90 days can begin at any address. An address *first appeared* at the earliest time that a report gives for it, and has its points then, even if its storm came later. A failing bank or column takes all of its errors that the kinds above it left, whatever their dates, and doesn't expire. Errors that an earlier build saved are judged by the same rules.

**The 90 days have a limit either way.** A column that fails more slowly is taken for strays and cells, and gets no trip of its own. And chance can still put 5 points in a sound column within 90 days, the more easily the more strays a module has.

Faults spread, which is why a row needs only 2 points next to one with 3 or more. Two rows are *neighbors* if they're in the same bank of the same module, and their numbers differ by one, so rows 0 and 131,071 each have one. The errors' times and order of arrival don't matter, and errors that an earlier build saved count.

- It goes no further. A row with only 2 points doesn't help its own neighbors, even if it's failing.
- Such a row is a failing row like any other. Its two pages are faulty, and its errors are no evidence for a column or a bank.
- One address never makes a row, even if it has 2 points from a storm and is next to a failing row.

An address with 2 errors or more, including suppressed ones, is *noisy*. In a failing column or bank, a noisy address has its page listed just as a cell would, and competes for a tight budget by its own errors. An address there with one error earns no page.

## Retired and stuck pages
A reboot or a move puts pages back into use. So a RETIRED or a STUCK holds only while its module is installed, and the latest report about that module has the same machine, boot and slot. Among those that hold for a page, the greatest sequence number decides whether it's *retired* or *stuck*, whatever their times and order of arrival. Any other page is neither.

If a module leaves a slot and comes back to it within one boot, its earlier RETIRED and STUCK reports hold again. Those pages aren't listed, even if the move put them back into use. **So a machine has to pick a new `boot` whenever a module is put in while its reporter is running.**

A page is *faulty* if it belongs to a failing cell or row, or to a noisy address in a failing column or bank. Errors in retired and stuck pages count as any others do, so those pages can be faulty too.

- A retired or stuck page is never listed.
- Every retired page, faulty or not, uses one page of its module's budget. A stuck page uses none. Only what remains can be spent, which may be nothing.
- A row with one page retired or stuck costs only its other page, and is worth all of its errors.

**For a machine that sends these reports, a list from PAGES doesn't replace the earlier ones.** It has only what's left to do, so keep the pages that are already retired out of use. Have the machine report on one list before you ask for the next, since a page uses no budget until it's reported.

## Questions
Send one to a line, beginning with `LOGIN token`. An answer is `OK n` and then n lines. Or it's `ERR unknown-module` or `ERR busy`, or else `ERR denied` or `ERR malformed`, which close the connection.

| Question | A line for each |
|-|-|
| `PAGES budget` | installed module with pages left to retire, and those pages. `budget` is the most for each module, including those already retired. If they don't all fit, it picks the whole rows, cells and noisy addresses that cover the most errors |
| `TRIPS budget` | installed module to replace, with the first reason that's true: a failing `bank`, a failing `column`, a faulty page that's `stuck`, the `budget`, or being `full`. `budget` means that it has more faulty pages than that, retired or not, or one that's neither retired nor listed |
| `MODULES` | module, with its place or `removed`, and its count of errors |
| `FAULTS serial` | fault, and a last line for the strays |
| `ERRORS serial` | address with errors, and the kind that it belongs to |
| `REPAIRS serial` | retired or stuck page, in order, with the time of the report that decided, as in `retired page=64 faulty=yes time=2023-11-14T22:13:20.000Z`. A removed module has none |
| `HISTORY serial` | place that the module has been, oldest first |

## What's proved, and what's tested
The proofs go from a parsed report to the saved data, and from there to the lists of pages and trips. They don't rule out a panic or running out of memory, and they assume that the store works as it says.

Proved about counting:
- A new report that's accepted adds its errors under its module's serial, whichever machine sent it, and changes nothing about any other address.
- Its id is never forgotten, and no other id is mistaken for it.
- Recording a repeat changes nothing. Recording refuses only a new error in a full module or a new page beyond the limit, and always refuses those.
- An address's count never goes down, and the histories gain as many errors as the addresses do. Both are also checked at every save.
- A reply says `OK` only after that very report was recorded and the store has confirmed a write to disk, or after its id was found among those that the store says are on disk. That the write includes the report, and that those ids are really on disk, is only tested.
- A reply says `RETRY` only if the report's id was looked for on disk and wasn't found. That a copy gets `OK` when its report was saved while it waited is only tested.
- A datagram whose write to disk succeeded is never answered `REFUSED`. That a later copy of a counted report is never refused is only tested.
- The checks for `past`, `future` and `serial` are exactly the table's. That a report which fails one gets that reply, in the table's order, is only tested.
- A report that's dated before 2020, or has a placeholder, is never recorded. Keeping out a report from the future is only tested.

Proved about where modules are:
- Whatever order the recorded reports arrived in, a module is in a slot exactly when one of them puts it there, and no later one is about that module or that slot.
- A report extends its module's stay in that slot and boot, and no other stay. Joining stays into a history is only tested.

Proved about retired and stuck pages:
- Whatever order the recorded reports arrived in, the greatest sequence number decides about a page, within one slot and boot.
- PAGES, TRIPS and REPAIRS count a page as retired or stuck only if its module is installed, and it was reported from the same slot and boot as that module's latest report. They miss no such page.
- REPAIRS has every retired or stuck page and no other, and says rightly whether each is faulty. That it has each once, in order, is only tested.

Proved about faults:
- Each of a module's saved errors ends up in exactly one fault or in the strays.
- A failing row or column has errors at two addresses or more, and a failing bank in two columns or more.
- A fault's errors all lie within it, and no row, bank, column or cell is found twice.
- Every fault has the points or the errors that the table asks for. A column's 5 points first appeared within 90 days. A bank's 32 did within 7 days, at just one address in each column. None of those is in a failing row.
- Every failing row is found, with all of its errors, including one that has two addresses and a neighbor with 3 points or more.
- A row with 3 points or more fails whatever its neighbors have. One with fewer never fails unless a neighbor has 3 or more.
- A noisy address is never a stray.
- Every bank or column that has those points outside failing rows is found, whatever other errors it has had, unless it's a column in a failing bank. That it then takes all of its errors, whatever their dates, is only tested.
- Errors at new addresses never call off a failing bank or column, unless they make a row fail. At most, a column becomes part of a failing bank.

Proved about repairs, going by those faults:
- Pages and trips are only for installed modules, and name the slot that each is in.
- Each listed page is faulty, and is neither retired nor stuck. A list never takes its module's retired pages past the budget. No page is listed twice, and a row's pages that are still needed are listed together or not at all.
- When the remaining budget can pay for all the pages that an installed module still needs, every noisy address is in a listed, retired or stuck page, whatever fault it belongs to.
- A cell, a row, or a noisy address in a column or a bank is left out of a list only if the pages that it still needs wouldn't fit beside the listed ones. That a tight budget covers the most errors is only tested.
- An installed module justifies a trip exactly when one of the five reasons under TRIPS is true, and the first true one is given.
- Without a trip, each faulty page of an installed module is listed, or is retired where the module is now.
- A module that has no fault and isn't full never justifies a trip, whatever pages are retired or stuck.

Proved about access: a datagram is read as a report only after its signature has been accepted, and a question is answered only after a token has been accepted on that connection. That wrong ones aren't accepted is only tested, and so is that a short token stops the collector from starting.

Also only tested: parsing and printing, the limits on connections, and that acknowledged reports survive crashes and power failures. The lines of all seven answers are compared with a slow model (src/model.tests), after drawn reports for several modules and machines have been repeated, lost and shuffled. One such test runs the whole server, with many senders at once and power failures. Another sends copies of old and new reports at once while the disk fails. test/storm.py fills five modules in the built program: with failing rows, a noisy bank, rows whose faults have spread, years of strays, and columns that are almost a bank. It also reports 100,000 pages each of two modules.
