# Patterns in Memory Errors

This program collects the corrected memory errors of a radio telescope's computers. The machines report their errors over UDP, along with the pages of memory that they've retired. The collector saves those reports, and tells stray flips from failing cells, rows, columns and banks. Technicians ask it over TCP which pages to retire, and which modules justify a trip to the site.

## Try it
Run `stet build`, which writes the program to tmp/main. Then run this in bash. It starts a collector, reports three errors in one module, and asks what to do about them.

    export REPORT_KEY=$(openssl rand -hex 16) TOKEN=$(openssl rand -hex 16)
    DATA=$(mktemp -d) TOKENS=ann:$TOKEN tmp/main --reports 127.0.0.1:9700 --listen 127.0.0.1:9701 &
    sleep 1

    report() {
      signature=$(printf %s "$*" | openssl dgst -sha256 -hmac "$REPORT_KEY" -r | cut -c-64)
      printf %s "$signature $*" > /dev/udp/127.0.0.1/9700
    }
    east_boot=$(openssl rand -hex 8) west_boot=$(openssl rand -hex 8)
    report ERROR east $east_boot 1 1700000000 0 SN42 1 2 3 0
    report ERROR east $east_boot 2 1700000060 0 SN42 9 777 5 0
    report ERROR west $west_boot 1 1700090000 7 SN42 1 2 600 250
    sleep 1

    exec 3<> /dev/tcp/127.0.0.1/9701
    printf '%s\n' "LOGIN $TOKEN" 'FAULTS SN42' 'PAGES 64' 'TRIPS 64' >&3
    head -n 7 <&3
    kill $!

The collector says where it's listening, and then come the answers:

    listening on 127.0.0.1:9701
    OK 0
    OK 2
    row bank=1 row=2 addresses=2 reported=2 suppressed=250
    strays addresses=1 reported=1 suppressed=0
    OK 1
    SN42 machine=west slot=7 pages=130,131
    OK 0

The module has moved from east to west, and its errors there complete a failing row. Retiring two pages saves a trip.

As it starts, the collector also logs three notices to standard error, which are all expected here. Those that begin with `app:` and `journal:` say that it found no data and is starting empty. The one that begins with `backup:` says that it knows of no backup.

## Running the collector
### Settings
`--reports` gives the UDP address that machines send to, and `--listen` the TCP address that technicians connect to. Nothing is encrypted, so keep both on a private network. The other settings are environment variables.

| Variable | Meaning |
|-|-|
| `REPORT_KEY` | The machines share this key. It's required, and needs 16 bytes or more. |
| `TOKENS` | This has a `name:token` for each technician, with commas between them. It's required, and each token needs 16 bytes or more. Make tokens random, since guesses from a private address aren't limited. |
| `DATA` | The data goes in this folder, or else in data/. |
| `DATA_THERE` | Set this to 1 once there's data, and the collector won't start if that's missing. |
| `BACKUP_SENT` | This names the folder that has the receipts of backups (`stet doc BACKUPS`). Set it to `none` if the data needs no backup. |

The collector's own clock must be right. While it's over five minutes slow, every fresh report is refused as from the future, and is lost.

### Exit codes
| Code | Meaning |
|-|-|
| 0 | It was asked to stop, and shut down cleanly. |
| 1 | It failed for a reason that isn't below. |
| 2 | A setting is missing or bad, such as a short key or token. It exits before it listens. |
| 3 | Another collector is using the data. |
| 4 | The data is damaged. |

### Memory
Each address with errors takes about 50 bytes of memory, and each retired or stuck page about 30 for every boot that reports it. Each gap that a lost or refused report leaves in a boot's numbers takes about 22 bytes, and nothing is ever freed.

A question about a full module takes up to some 90 MB while it runs. A question that runs out of memory loses its connection, and PAGES and TRIPS read every installed module, so leave room for a full one.

### Upgrades
Data from before RETIRED and STUCK still opens, but those earlier builds refuse this one's data. Before you upgrade, stop the collector and copy the folder, in case you need to go back.

## The layout
A module has 32 banks of 131,072 rows of 1,024 columns, all counted from 0. A row fills two pages of 4 KiB. Within its module, an address is in page `(row * 32 + bank) * 2 + column / 512`.

## Reports
A datagram has at most 512 bytes: the HMAC-SHA-256 of its text under REPORT_KEY, in hex, then a space and one of these texts.

    ERROR machine boot sequence time slot serial bank row column suppressed
    RETIRED machine boot sequence time slot serial page
    STUCK machine boot sequence time slot serial page
    HOLDS machine boot sequence time slot serial
    EMPTY machine boot sequence time slot

- `machine`, `boot` and `serial` have 1 to 64 letters, digits, `-`, `_` or `.`. `time` is in Unix seconds, and `slot` is from 0 to 255.
- `machine boot sequence` is the report's id.
- ERROR reports a corrected error. `suppressed` is how many of the module's errors went unreported since its last report, up to 4,294,967,295.
- HOLDS says which module is in a slot, and EMPTY that none is.
- RETIRED says that the machine has taken a page out of use, and STUCK that it tried and couldn't. `page` is from 0 to 8,388,607, and needn't have had errors. Both count as a HOLDS for MODULES and HISTORY.

The reply is signed in the same way. A datagram without a good signature, verb and id gets no reply, and nor does one that's too long.

- `OK id` means that the report is on disk. A repeat is counted once, and gets `OK` even while the disk's writes or syncs are failing.
- `RETRY id` means that the report couldn't be saved.
- `REFUSED id why` means that the report has changed nothing, and hasn't used up its id.

The first of these that applies is the reply:

| Reply | The report |
|-|-|
| `REFUSED id malformed` | has a field that's missing, extra or out of range |
| `OK id` | has an id that's already been counted |
| `REFUSED id past` | is dated before 2020 |
| `REFUSED id future` | is dated over five minutes after the collector's clock |
| `REFUSED id serial` | has a serial that's a placeholder |
| `REFUSED id full` | is an ERROR in a module that has had errors at 100,000 addresses |
| `REFUSED id limit` | is a RETIRED or a STUCK of a further page, when that slot has reported 100,000 of the module's pages in that boot |

## What a machine has to do
1. **Set its clock before it reports,** since the reports' times, and not their order of arrival, decide where modules are. After a refusal as `past`, set the clock and report afresh. A clock that's slow is believed, so long as it has reached 2020.
2. **Pick a new `boot` whenever its reporter starts, and whenever a module is put in** while the reporter is running. Number the boot's reports consecutively.
3. **Draw each `boot` at random,** as `openssl rand -hex 8` does, so that none is used twice. A counter or a clock can be reset. A report under an id that's been used is taken for a repeat, whatever it says, so it gets `OK` and is dropped.
4. **Begin each `boot` with HOLDS or EMPTY for every slot.** That's how the collector learns that a quiet module has moved, or that a bad one is gone.
5. **Send a fresh HOLDS or EMPTY for every slot every ten minutes,** with the next sequence number and the present time. If a clock was set back across a reboot, the collector can't tell the new boot's reports from late ones. A slot's answers can then be stale until such a report is dated after the old boot's last: they may name the old module, or take pages for retired that are back in use.
6. **Give each module a serial of its own.** One that's all zeros, or all letters F in either case, is a placeholder and is refused, so send a unique label for that module instead. Modules that share any other serial are pooled as one.
7. **Send a report again after `RETRY` or silence,** and give it up after `REFUSED`.

A machine that sends neither RETIRED nor STUCK takes each list from PAGES in place of the earlier ones. A machine that does send them has three more duties:

8. **Keep the pages that it has retired out of use,** since a list has only what's left to do.
9. **Report on one list before the next is asked for,** since a page uses no budget until it's reported.
10. **Report all of its modules' retired and stuck pages again in each new `boot`,** since those of an earlier one no longer count.

## Faults
An address with errors is worth one point, however often it repeats. It's worth two if it was seen in a storm (`suppressed` wasn't 0), since its neighbors' reports may have been suppressed. Each kind below takes its errors from those that the kinds above it left.

| Kind | Evidence | Repair |
|-|-|-|
| row | 3 points in one row of a bank, or 2 at two addresses if a neighboring row has 3 or more | retire 2 pages |
| bank | 32 points that first appeared within 7 days, counting only the best address of those days in each column | a trip |
| column | 5 points in one column of a bank that first appeared within 90 days, so at most 7,776,000 seconds apart | a trip |
| cell | 2 errors at one address, including suppressed ones | retire 1 page |
| stray | whatever is left | none |

The 7 or 90 days can begin at any address. An address *first appeared* at the earliest time that a report gives for it, and has its points then, even if its storm came later. A failing bank or column takes all of its errors that the kinds above it left, whatever their dates, and doesn't expire. Errors that an earlier build saved are judged by the same rules.

**The 90 days have a limit either way.** A column that fails more slowly is taken for strays and cells, and gets no trip of its own. And chance can still put 5 points in a sound column within 90 days, the more easily the more strays a module has.

Faults spread, which is why a row needs only 2 points next to one with 3 or more. Two rows are *neighbors* if they're in the same bank of the same module, and their numbers differ by one, so rows 0 and 131,071 each have one. The errors' times and order of arrival don't matter, and errors that an earlier build saved count.

- It goes no further. A row with only 2 points doesn't help its own neighbors, even if it's failing.
- Such a row is a failing row like any other. Its two pages are faulty, and its errors are no evidence for a column or a bank.
- One address never makes a row, even if it has 2 points from a storm and is next to a failing row.

An address with 2 errors or more, including suppressed ones, is *noisy*. In a failing column or bank, a noisy address has its page listed just as a cell would, and competes for a tight budget by its own errors. An address there with one error earns no page.

## Retired and stuck pages
A reboot or a move puts pages back into use. So a RETIRED or a STUCK holds only while its module is installed, and the latest report about that module has the same machine, boot and slot. Among those that hold for a page, the greatest sequence number decides whether it's *retired* or *stuck*, whatever their times and order of arrival. Any other page is neither.

If a module leaves a slot and comes back to it within one boot, its earlier RETIRED and STUCK reports hold again. Those pages aren't listed, even if the move put them back into use.

A page is *faulty* if it belongs to a failing cell or row, or to a noisy address in a failing column or bank. Errors in retired and stuck pages count as any others do, so those pages can be faulty too.

- A retired or stuck page is never listed.
- Every retired page, faulty or not, uses one page of its module's budget. A stuck page uses none. Only what remains can be spent, which may be nothing.
- A row with one page retired or stuck costs only its other page, and is worth all of its errors.

## Questions
Send one to a line, beginning with `LOGIN token`. An answer is `OK n` and then n lines. Or it's `ERR unknown-module` or `ERR busy`, or else `ERR denied` or `ERR malformed`, which close the connection.

| Question | A line for each |
|-|-|
| `PAGES budget` | installed module with pages left to retire, and those pages. `budget` is the most for each module, including those already retired. If they don't all fit, it picks the whole rows, cells and noisy addresses that cover the most errors |
| `TRIPS budget` | installed module to replace, with the first reason that's true: a failing `bank`, a failing `column`, a faulty page that's `stuck`, the `budget`, or being `full`. `budget` means that it has more faulty pages than that, retired or not, or one that's neither retired nor listed |
| `MODULES` | module, with its place or `removed`, and its count of errors |
| `FAULTS serial` | fault, and a last line for the strays |
| `ERRORS serial` | address with errors, and the kind that it belongs to |
| `REPAIRS serial` | retired or stuck page, in order, with the time of the report that decided, as in `retired page=64 faulty=yes time=2023-11-14T22:13:20.000Z`. A removed module has none |
| `HISTORY serial` | place that the module has been, oldest first |

## What's proved
The proofs go from a parsed report to the saved data, and from there to the lists of pages and trips. They assume that the store works as it says, and don't rule out a panic or running out of memory.

- **Counting.** Recording a report adds its errors once, under its module's serial, whichever machine sent it. A repeat changes nothing, and nor does a report that's refused. No count ever goes down.
- **Replies.** `OK` is sent only after the store has confirmed a write, or has said that the id is on disk. A report from before 2020, or with a placeholder, is never recorded.
- **Places.** The latest reports decide where a module is, and the greatest sequence number in its present slot and boot decides whether a page is retired or stuck. The order of arrival doesn't matter.
- **Faults.** Every error belongs to exactly one fault or to the strays. One address never makes a row, and a noisy address is never a stray. Every fault has the evidence that the table asks for, and every region that has it, among the errors that the kinds above it left, is found. Errors at new addresses never call off a bank or a column, unless they make a row fail, though a column can become part of a bank.
- **Pages.** Each listed page is a faulty page of an installed module, and is neither retired nor stuck. A list stays within what remains of the budget, and has every page that's still needed if they all fit.
- **Trips.** An installed module justifies a trip exactly when one of the five reasons is true, and the first true one is given. Without a trip, each of its faulty pages is listed or retired.
- **Access.** A report is read only after its signature has been accepted, and a question is answered only after a token has been accepted on that connection.

`stet prove --list-claims` lists all of the claims.

## What's only tested
- Acknowledged reports are really on disk, and survive crashes and power failures.
- A copy of a counted report always gets `OK`. A report from the future is kept out, and refusals come in the table's order.
- A tight budget covers the most errors.
- A module's stays are joined into the right history.
- Reports and questions are parsed correctly, and answers are printed correctly and in order.
- Wrong signatures and tokens are rejected, bad settings stop the collector, and the limits on datagrams and connections hold.

The tests compare all seven answers with a slow model (src/model.tests), after drawn reports have been repeated, lost and shuffled. src/main.tests runs the whole server with many senders at once, failing disks and power failures. test/storm.py fills modules to their limits in the built program.

To check everything, run `stet prove --thorough` and then `stet test --thorough --scripts`.
