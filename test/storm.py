#!/usr/bin/env python3
"""Storms the built collector up to its limits, kills it, and checks what it remembers.

A check_ function changes nothing: it only asks questions, or sends reports that are repeats or are
refused. Each boot is named for what it reports.
"""
import hmac
import itertools
import os
import socket
import subprocess
import time

KEY = "the-key-of-the-machines"
TOKEN = "the-token-of-a-technician"
ADDRESS = ("127.0.0.1", int(os.environ["PORT"]))
MAX_ADDRESSES = 100_000
MAX_PAGES = 100_000
WINDOW = 128
REPORTED_AT = 1_700_000_000


def start():
    address = "%s:%d" % ADDRESS
    server = subprocess.Popen(
        [os.environ["PROGRAM"], "--reports", address, "--listen", address],
        env={**os.environ, "REPORT_KEY": KEY, "TOKENS": f"ann:{TOKEN}", "DATA": "data"},
        stdout=subprocess.PIPE,
    )
    assert server.stdout.readline().startswith(b"listening")
    return server


def kill_and_restart(server):
    server.kill()
    server.wait()
    return start()


def tell(bodies, boot, kind="ERROR", seconds=REPORTED_AT, first=0, step=0):
    """Sends each report until it's acknowledged or refused, and returns the replies in order."""
    unsent, waiting, replies = enumerate(bodies, first), {}, {}
    deadline = time.monotonic() + 300
    with socket.socket(type=socket.SOCK_DGRAM) as udp:
        udp.connect(ADDRESS)
        udp.settimeout(0.5)
        while len(replies) < len(bodies):
            assert time.monotonic() < deadline, "the collector stopped acknowledging reports"
            for sequence, body in itertools.islice(unsent, WINDOW - len(waiting)):
                text = f"{kind} dish {boot} {sequence} {seconds + step * sequence} {body}".encode()
                waiting[sequence] = hmac.digest(KEY.encode(), text, "sha256").hex().encode() + b" " + text
                udp.send(waiting[sequence])
            try:
                _, verb, _, _, number, *reason = udp.recv(512).decode().split()
            except socket.timeout:
                for datagram in waiting.values():
                    udp.send(datagram)
                continue
            if verb != "RETRY" and waiting.pop(int(number), None):
                replies[int(number)] = " ".join([verb, *reason])
    return [replies[sequence] for sequence in sorted(replies)]


def ask(question):
    with socket.create_connection(ADDRESS, timeout=60) as tcp, tcp.makefile() as lines:
        tcp.sendall(f"LOGIN {TOKEN}\n{question}\n".encode())
        assert lines.readline() == "OK 0\n"
        status, count = lines.readline().split()
        assert status == "OK", count
        return [lines.readline().rstrip() for _ in range(int(count))]


def ask_by_serial(question):
    """For MODULES, PAGES or TRIPS, returns the rest of each line under its module's serial."""
    lines = [line.split(" ", 1) for line in ask(question)]
    serials = [serial for serial, _ in lines]
    assert serials == sorted(set(serials))
    return dict(lines)


def pages_text(pages):
    return "pages=" + ",".join(map(str, pages))


# DEAD is full of failing rows.

DEAD_PAGES = range(100_000)
SOUND_PAGES = range(100_000, 150_000)


def fill_with_failing_rows():
    # Two addresses to a row is the most faults that a module can have.
    errors = [f"0 DEAD {i // 2 % 32} {i // 64} {i % 2} 9" for i in range(MAX_ADDRESSES)]
    assert tell(errors, "failing-rows") == ["OK"] * MAX_ADDRESSES


def report_errors_in_full_and_sound_modules():
    assert tell(["0 DEAD 0 0 5 0", "1 FINE 0 0 0 0"], "new-addresses") == ["REFUSED full", "OK"]


def check_replies_about_full_module():
    assert tell(["0 DEAD 0 0 0 9"], "failing-rows") == ["OK"], "a repeat is still acknowledged"
    assert tell(["5 DEAD 0 0 0 0"], "known-address") == ["REFUSED full"]
    assert tell(["0 DEAD 0 0 5 0"], "unset-clock", seconds=30) == ["REFUSED past"], "the date is judged first"


def check_failing_rows():
    place = "machine=dish slot=0"
    assert ask("MODULES") == [f"DEAD {place} errors=1000000", "FINE machine=dish slot=1 errors=1"]
    [stay] = ask("HISTORY DEAD")
    assert stay.endswith(" errors=1000000")
    assert len(ask("FAULTS DEAD")) == MAX_ADDRESSES // 2 + 1
    assert len(set(ask("ERRORS DEAD"))) == MAX_ADDRESSES
    assert ask("PAGES 100000") == [f"DEAD {place} {pages_text(DEAD_PAGES)}"]
    assert len(ask_by_serial("PAGES 99999")["DEAD"].split(",")) == 99_998
    assert ask("TRIPS 99999") == [f"DEAD {place} reason=budget"]
    assert ask("TRIPS 100000") == [f"DEAD {place} reason=full"]


def move_and_remove_full_module():
    assert tell(["7 DEAD"], "move", "HOLDS", seconds=REPORTED_AT + 1000) == ["OK"]
    assert ask("TRIPS 100000") == ["DEAD machine=dish slot=7 reason=full"]

    assert tell(["7"], "removal", "EMPTY", seconds=REPORTED_AT + 2000) == ["OK"]
    assert ask_by_serial("MODULES")["DEAD"] == "removed errors=1000000"
    assert ask("TRIPS 100000") == ask("PAGES 100000") == []


def retire_half_of_each_row():
    # The full module comes back, with one page of each row retired, and as many sound pages.
    pages = [f"7 DEAD {page}" for page in [*DEAD_PAGES[::2], *SOUND_PAGES]]
    assert tell(pages, "half-rows", "RETIRED", seconds=REPORTED_AT + 3000) == ["OK"] * MAX_PAGES


def check_half_retired_rows():
    place = "machine=dish slot=7"
    faulty = [line.split()[2] for line in ask("REPAIRS DEAD")]
    assert faulty == ["faulty=yes"] * len(DEAD_PAGES[::2]) + ["faulty=no"] * len(SOUND_PAGES)
    assert list(ask_by_serial("PAGES 100000")) == ["LOUD"], "only DEAD's budget is spent"
    assert len(ask_by_serial("PAGES 149999")["DEAD"].split(",")) == 49_999
    assert ask_by_serial("PAGES 150000")["DEAD"] == f"{place} {pages_text(DEAD_PAGES[1::2])}"
    assert ask_by_serial("TRIPS 149999")["DEAD"] == f"{place} reason=budget"
    assert ask_by_serial("TRIPS 150000")["DEAD"] == f"{place} reason=full"


# LOUD is one failing bank, where every address has a page of its own and is noisier than the last.


def fill_with_noisy_bank():
    errors = [f"2 LOUD 0 {row} {row % 512} {row + 1}" for row in range(MAX_ADDRESSES)]
    assert tell(errors, "noisy-bank") == ["OK"] * MAX_ADDRESSES


def check_noisy_bank():
    place = "machine=dish slot=2"
    pages = [row * 64 for row in range(MAX_ADDRESSES)]
    for budget in (1, 99_999, 100_000):
        assert ask(f"PAGES {budget}") == [f"LOUD {place} {pages_text(pages[-budget:])}"]
        assert ask(f"TRIPS {budget}") == [f"LOUD {place} reason=bank"]


# S has no errors, and as many retired pages as one boot may report.


def reach_page_limit():
    pages = [f"3 S {page}" for page in range(MAX_PAGES)]
    assert tell(pages, "most-pages", "RETIRED") == ["OK"] * MAX_PAGES


def check_further_page_is_refused():
    assert tell(["3 S 100000"], "most-pages", "RETIRED", first=MAX_PAGES) == ["REFUSED limit"]
    assert tell(["3 S 100000"], "most-pages", "RETIRED", seconds=30, first=MAX_PAGES) == ["REFUSED past"]


def report_known_page_at_limit():
    assert tell(["3 S 7"], "most-pages", "STUCK", first=MAX_PAGES) == ["OK"]
    assert ask("REPAIRS S") == [
        f"{'stuck' if page == 7 else 'retired'} page={page} faulty=no time=2023-11-14T22:13:20.000Z"
        for page in range(MAX_PAGES)
    ]


def report_further_page_in_new_boot():
    assert tell(["3 S 100000"], "further-page", "RETIRED", seconds=REPORTED_AT + 100, first=1) == ["OK"]
    assert ask("REPAIRS S") == ["retired page=100000 faulty=no time=2023-11-14T22:15:00.000Z"]


# WIDE is full of rows with three addresses, which alternate with rows that have two.

ROW_SIZES = list(enumerate([3, 2] * (MAX_ADDRESSES // 5)))


def fill_with_spreading_rows():
    errors = [f"4 WIDE 0 {row} {column} 0" for row, size in ROW_SIZES for column in range(size)]
    assert tell(errors, "spreading-rows") == ["OK"] * MAX_ADDRESSES


def check_spreading_rows():
    rows = [f"row bank=0 row={row} addresses={size} reported={size} suppressed=0" for row, size in ROW_SIZES]
    assert ask("FAULTS WIDE") == rows + ["strays addresses=0 reported=0 suppressed=0"]
    assert [line.split()[0] for line in ask("ERRORS WIDE")] == ["row"] * MAX_ADDRESSES

    place = "machine=dish slot=4"
    pages = [row * 64 + half for row, _ in ROW_SIZES for half in range(2)]
    assert ask_by_serial("PAGES 80000")["WIDE"] == f"{place} {pages_text(pages)}"
    assert ask_by_serial("TRIPS 79999")["WIDE"] == f"{place} reason=budget"
    assert ask_by_serial("TRIPS 80000")["WIDE"] == f"{place} reason=full"


# YEARS has a stray every 15 minutes. That gives each bank 3 a day, and each column one in 167 days.


def fill_with_years_of_strays():
    errors = [f"5 YEARS {i % 32} {i // 32} {i // 32 % 500} 0" for i in range(MAX_ADDRESSES)]
    assert tell(errors, "years-of-strays", seconds=1_600_000_000, step=900) == ["OK"] * MAX_ADDRESSES


def check_years_of_strays():
    assert ask("FAULTS YEARS") == ["strays addresses=100000 reported=100000 suppressed=0"]
    assert ask_by_serial("TRIPS 64")["YEARS"] == "machine=dish slot=5 reason=full"


# ZONE has 31 points in every week of one bank, so the search for a bad week goes through them all.


def fill_with_almost_a_bank():
    errors = [f"6 ZONE 0 {row} {row % 31} 0" for row in range(MAX_ADDRESSES)]
    assert tell(errors, "almost-a-bank", step=1) == ["OK"] * MAX_ADDRESSES


def check_almost_a_bank():
    assert [line.split()[0] for line in ask("FAULTS ZONE")] == ["column"] * 31 + ["strays"]
    assert ask_by_serial("TRIPS 64")["ZONE"] == "machine=dish slot=6 reason=column"


def main():
    server = start()
    try:
        fill_with_failing_rows()
        server = kill_and_restart(server)
        report_errors_in_full_and_sound_modules()
        check_replies_about_full_module()
        check_failing_rows()
        move_and_remove_full_module()

        fill_with_noisy_bank()
        check_noisy_bank()

        reach_page_limit()
        server = kill_and_restart(server)
        check_further_page_is_refused()
        report_known_page_at_limit()
        report_further_page_in_new_boot()

        retire_half_of_each_row()
        check_half_retired_rows()

        fill_with_spreading_rows()
        check_spreading_rows()

        fill_with_years_of_strays()
        check_years_of_strays()

        fill_with_almost_a_bank()
        check_almost_a_bank()

        server.terminate()
        assert server.wait(20) == 0
    finally:
        server.kill()


if __name__ == "__main__":
    main()
