// These tests run the real main on a simulated network, disk and clock.
import tasks
import server/scenarios {
  checkpoint, power_loss, send_sigterm, set_disk_fault, start, udp_connect_to, write_bytes,
}

with scenarios

const flags = ["--reports", "127.0.0.1:8091", "--listen", "127.0.0.1:8090"]

fn with_server(scenario: fn()) { scenarios.run(main, settings: flags, scenario) }

// Sends a report from the named socket. Returns the reply, which is empty if there wasn't one.
fn tell(text: Str, socket: Str = "machine") -> Text {
  udp_connect_to(socket, 8091)
  write_bytes(socket, text, 5s).bytes().utf8_lossy()
}

// Asks a question on the named connection, and returns the lines of the reply.
fn ask(line: Str, connection: Str = "technician") -> List<Text> {
  write_bytes(connection, "{line}\n", 5s).bytes().utf8_lossy().lines().map(each => "{each}")
}

test "acknowledged errors are added up by address, and survive a power failure" {
  with_server(() => {
    expect tell("ERROR m b 1 1000 0 S 1 2 3 0") == "OK m b 1"
    expect tell("ERROR m b 2 1001 0 S 1 2 3 40") == "OK m b 2"
    expect tell("ERROR m b 3 1001 1 S2 1 2 3 0") == "OK m b 3"

    power_loss()
    start([])
    expect ask("ERRORS S") == ["OK 1", "cell bank=1 row=2 column=3 reported=2 suppressed=40"]
  })
}

test "a malformed report is refused, and any other datagram is ignored" {
  with_server(() => {
    expect tell("ERROR m b 1 1000 0 S 32 2 3 0") == "REFUSED m b 1 malformed"
    expect tell("OK m b 1") == ""
    expect tell("ERROR m b 1 1000 0 S 1 2 3 0{" ".repeat(512)}") == ""
    expect tell("ERROR m b 1 1000 0 S 1 2 3 0") == "OK m b 1"
  })
}

test "a report that can't be saved isn't acknowledged, and can be sent again" {
  with_server(() => {
    set_disk_fault(:full)
    expect tell("ERROR m b 1 1000 0 S 1 2 3 0") == "RETRY m b 1"

    set_disk_fault(:ok)
    expect tell("ERROR m b 1 1000 0 S 1 2 3 0") == "OK m b 1"
    expect ask("ERRORS S") == ["OK 1", "stray bank=1 row=2 column=3 reported=1 suppressed=0"]
  })
}

test "a line that isn't a question closes the connection" {
  line = each("HELLO", "x".repeat(513))
  with_server(() => {
    reply = write_bytes("technician", "{line}\nERRORS S\n", 5s)
    expect reply.bytes() == "ERR malformed\n"
    expect reply.is_closed()
  })
}

test "a shutdown is clean, and doesn't wait for an idle technician" {
  with_server(() => {
    _ = ask("ERRORS S")
    since = checkpoint()
    send_sigterm()
    expect since.exit_codes() == [0]
    elapsed_ms = checkpoint().at - since.at
    expect elapsed_ms < 1000
  })
}

test "copies of a report that arrive at once are counted once" {
  with_server(() => {
    replies = simulate(only: [], () => {
      tasks.map_index(4, i => tell("ERROR m b {i / 2} 1000 0 S 1 2 3 5", "socket-{i}"))
    })

    expect replies == ["OK m b 0", "OK m b 0", "OK m b 1", "OK m b 1"]
    expect ask("ERRORS S") == ["OK 1", "cell bank=1 row=2 column=3 reported=2 suppressed=10"]
  })
}

test "whatever fails, a report that's repeated until it's acknowledged is counted once" {
  with_server(() => {
    text = "ERROR m b 1 1000 0 S 1 2 3 5"
    counted_once: List<Text> = ["OK 1", "cell bank=1 row=2 column=3 reported=1 suppressed=5"]
    if simulate(() => tell(text)) == "OK m b 1" { expect ask("ERRORS S") == counted_once }
    expect tell(text, "again") == "OK m b 1"

    power_loss()
    start([])
    expect ask("ERRORS S", "after") == counted_once
    expect tell(text, "once more") == "OK m b 1"
    expect ask("ERRORS S", "after") == counted_once
  })
}

test "a report from over five minutes in the future is refused" {
  with_server(() => {
    now = Clock.now().seconds()
    expect tell("HOLDS m b 1 {now + 302} 0 S") == "REFUSED m b 1 future"
    expect tell("HOLDS m b 2 {now + 300} 1 S") == "OK m b 2"
    expect ask("MODULES") == ["OK 1", "S machine=m slot=1 errors=0"]
  })
}
