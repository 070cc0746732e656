#!/usr/bin/env python3
"""Storms the built collector up to its limits, kills it, and checks what it remembers."""
import hmac
import itertools
import os
import socket
import subprocess
import time

KEY = "the-key-of-the-machines"
TOKEN = "the-token-of-a-technician"
ADDRESS = ("127.0.0.1", int(os.environ["PORT"]))
MAX_ADDRESSES = 100_000
MAX_PAGES = 100_000
WINDOW = 128
REPORTED_AT = 1_700_000_000


def start():
    address = "%s:%d" % ADDRESS
    server = subprocess.Popen(
        [os.environ["PROGRAM"], "--reports", address, "--listen", address],
        env={**os.environ, "REPORT_KEY": KEY, "TOKENS": f"ann:{TOKEN}", "DATA": "data"},
        stdout=subprocess.PIPE,
    )
    assert server.stdout.readline().startswith(b"listening")
    return server


def tell(bodies, boot, kind="ERROR", seconds=REPORTED_AT, first=0, step=0):
    """Sends each report until it's acknowledged or refused, and returns the replies in order."""
    unsent, waiting, replies = enumerate(bodies, first), {}, {}
    deadline = time.monotonic() + 300
    with socket.socket(type=socket.SOCK_DGRAM) as udp:
        udp.connect(ADDRESS)
        udp.settimeout(0.5)
        while len(replies) < len(bodies):
            assert time.monotonic() < deadline, "the collector stopped acknowledging reports"
            for sequence, body in itertools.islice(unsent, WINDOW - len(waiting)):
                text = f"{kind} dish {boot} {sequence} {seconds + step * sequence} {body}".encode()
                waiting[sequence] = hmac.digest(KEY.encode(), text, "sha256").hex().encode() + b" " + text
                udp.send(waiting[sequence])
            try:
                _, verb, _, _, number, *reason = udp.recv(512).decode().split()
            except socket.timeout:
                for datagram in waiting.values():
                    udp.send(datagram)
                continue
            if verb != "RETRY" and waiting.pop(int(number), None):
                replies[int(number)] = " ".join([verb, *reason])
    return [replies[sequence] for sequence in sorted(replies)]


def ask(question):
    with socket.create_connection(ADDRESS, timeout=60) as tcp, tcp.makefile() as lines:
        tcp.sendall(f"LOGIN {TOKEN}\n{question}\n".encode())
        assert lines.readline() == "OK 0\n"
        status, count = lines.readline().split()
        assert status == "OK", count
        return [lines.readline().rstrip() for _ in range(int(count))]


def fill_module():
    # Two addresses to a row is the most faults that a module can have.
    errors = [f"0 DEAD {i // 2 % 32} {i // 64} {i % 2} 9" for i in range(MAX_ADDRESSES)]
    assert tell(errors, "first") == ["OK"] * MAX_ADDRESSES


def check_full_module():
    assert tell(["0 DEAD 0 0 0 9"], "first") == ["OK"], "a repeat is still acknowledged"
    assert tell(["0 DEAD 0 0 5 0", "1 FINE 0 0 0 0"], "second") == ["REFUSED full", "OK"]
    assert tell(["5 DEAD 0 0 0 0"], "third") == ["REFUSED full"], "a known address is refused too"
    assert tell(["0 DEAD 0 0 5 0"], "unset", seconds=30) == ["REFUSED past"], "the date is judged first"

    dead = "DEAD machine=dish slot=0"
    assert ask("MODULES") == [f"{dead} errors=1000000", "FINE machine=dish slot=1 errors=1"]
    assert ask("HISTORY DEAD")[0].endswith(" errors=1000000")
    assert len(ask("FAULTS DEAD")) == MAX_ADDRESSES // 2 + 1
    assert len(set(ask("ERRORS DEAD"))) == MAX_ADDRESSES
    assert ask("PAGES 100000") == [f"{dead} pages=" + ",".join(map(str, range(100_000)))]
    assert len(ask("PAGES 99999")[0].split(",")) == 99_998
    assert ask("TRIPS 99999") == [f"{dead} reason=budget"]
    assert ask("TRIPS 100000") == [f"{dead} reason=full"]


def move_and_remove_full_module():
    assert tell(["7 DEAD"], "fourth", "HOLDS", seconds=REPORTED_AT + 1000) == ["OK"]
    assert ask("TRIPS 100000") == ["DEAD machine=dish slot=7 reason=full"]

    assert tell(["7"], "fifth", "EMPTY", seconds=REPORTED_AT + 2000) == ["OK"]
    assert ask("MODULES")[0] == "DEAD removed errors=1000000"
    assert ask("TRIPS 100000") == ask("PAGES 100000") == []


def check_noisy_bank():
    # Every address is in one failing bank, has a page of its own, and is noisier than the last.
    errors = [f"2 LOUD 0 {row} {row % 512} {row + 1}" for row in range(MAX_ADDRESSES)]
    assert tell(errors, "sixth") == ["OK"] * MAX_ADDRESSES

    loud = "LOUD machine=dish slot=2"
    pages = [str(row * 64) for row in range(MAX_ADDRESSES)]
    for budget in (1, 99_999, 100_000):
        assert ask(f"PAGES {budget}") == [f"{loud} pages=" + ",".join(pages[-budget:])]
        assert ask(f"TRIPS {budget}") == [f"{loud} reason=bank"]


def reach_page_limit():
    pages = [f"3 S {page}" for page in range(MAX_PAGES)]
    assert tell(pages, "b", "RETIRED") == ["OK"] * MAX_PAGES


def check_page_limit():
    assert tell(["3 S 100000"], "b", "RETIRED", first=MAX_PAGES) == ["REFUSED limit"]
    assert tell(["3 S 100000"], "b", "RETIRED", seconds=30, first=MAX_PAGES) == ["REFUSED past"]
    assert tell(["3 S 7"], "b", "STUCK", first=MAX_PAGES) == ["OK"], "a known page is still taken"
    assert ask("REPAIRS S") == [
        f"{'stuck' if page == 7 else 'retired'} page={page} faulty=no time=2023-11-14T22:13:20.000Z"
        for page in range(MAX_PAGES)
    ]

    assert tell(["3 S 100000"], "c", "RETIRED", seconds=REPORTED_AT + 100, first=1) == ["OK"]
    assert ask("REPAIRS S") == ["retired page=100000 faulty=no time=2023-11-14T22:15:00.000Z"]


def check_half_retired_rows():
    # The full module comes back, with one page of each row retired, and as many sound pages.
    halves, sound = range(0, 100_000, 2), range(100_000, 150_000)
    pages = [f"7 DEAD {page}" for page in [*halves, *sound]]
    assert tell(pages, "seventh", "RETIRED", seconds=REPORTED_AT + 3000) == ["OK"] * MAX_PAGES

    dead = "DEAD machine=dish slot=7"
    faulty = [line.split()[2] for line in ask("REPAIRS DEAD")]
    assert faulty == ["faulty=yes"] * len(halves) + ["faulty=no"] * len(sound)
    assert not ask("PAGES 100000")[0].startswith(dead)
    assert len(ask("PAGES 149999")[0].split(",")) == 49_999
    assert ask("PAGES 150000")[0] == f"{dead} pages=" + ",".join(str(page + 1) for page in halves)
    assert ask("TRIPS 149999")[0] == f"{dead} reason=budget"
    assert ask("TRIPS 150000")[0] == f"{dead} reason=full"


def check_spreading_rows():
    # Rows with three addresses alternate with rows that have two, until the module is full.
    sizes = [3, 2] * (MAX_ADDRESSES // 5)
    errors = [f"4 WIDE 0 {row} {column} 0" for row, size in enumerate(sizes) for column in range(size)]
    assert tell(errors, "eighth") == ["OK"] * MAX_ADDRESSES

    rows = [f"row bank=0 row={row} addresses={size} reported={size} suppressed=0" for row, size in enumerate(sizes)]
    assert ask("FAULTS WIDE") == rows + ["strays addresses=0 reported=0 suppressed=0"]
    assert [line.split()[0] for line in ask("ERRORS WIDE")] == ["row"] * MAX_ADDRESSES

    wide = "WIDE machine=dish slot=4"
    pages = [str(row * 64 + half) for row in range(len(sizes)) for half in range(2)]
    assert ask("PAGES 80000")[-1] == f"{wide} pages=" + ",".join(pages)
    assert ask("TRIPS 79999")[-1] == f"{wide} reason=budget"
    assert ask("TRIPS 80000")[-1] == f"{wide} reason=full"


def check_slow_columns():
    # An error every 15 minutes gives each bank 3 a day, and each column one every 167 days.
    errors = [f"5 YEARS {i % 32} {i // 32} {i // 32 % 500} 0" for i in range(MAX_ADDRESSES)]
    assert tell(errors, "ninth", seconds=1_600_000_000, step=900) == ["OK"] * MAX_ADDRESSES

    assert ask("FAULTS YEARS") == ["strays addresses=100000 reported=100000 suppressed=0"]
    assert ask("TRIPS 64")[-1] == "YEARS machine=dish slot=5 reason=full"


def check_almost_a_bank():
    # Every week of the bank has 31 points, so the search for a bad one goes through them all.
    errors = [f"6 ZONE 0 {row} {row % 31} 0" for row in range(MAX_ADDRESSES)]
    assert tell(errors, "tenth", step=1) == ["OK"] * MAX_ADDRESSES

    zone = "ZONE machine=dish slot=6"
    assert [line.split()[0] for line in ask("FAULTS ZONE")] == ["column"] * 31 + ["strays"]
    assert ask("TRIPS 64")[-1] == f"{zone} reason=column"


def main():
    server = start()
    try:
        fill_module()
        server.kill()
        server.wait()

        server = start()
        check_full_module()
        move_and_remove_full_module()
        check_noisy_bank()
        reach_page_limit()
        server.kill()
        server.wait()

        server = start()
        check_page_limit()
        check_half_retired_rows()
        check_spreading_rows()
        check_slow_columns()
        check_almost_a_bank()
        server.terminate()
        assert server.wait(20) == 0
    finally:
        server.kill()


if __name__ == "__main__":
    main()
