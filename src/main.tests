// These tests run the real main on a simulated network, disk and clock.
import codec
import random
import sha256
import tasks
import server/rules
import server/scenarios {
  checkpoint, close, kill, move_clock, power_loss, run_command, send_sigterm, set_disk_fault, start,
  udp_connect_to, wait, write_bytes,
}
import ./answers
import ./model
import ./report { Report }
import ./samples

with scenarios

const flags = ["--reports", "127.0.0.1:8091", "--listen", "127.0.0.1:8090"]
const key = "the-key-of-the-machines"
const token = "the-token-of-a-technician"

fn with_server(scenario: fn()) {
  var settings: List<Str> = ["REPORT_KEY={key}", "TOKENS=ann:{token}"]
  settings.extend(flags)
  scenarios.run(main, settings: settings, other_programs: _ => save_old_report(), scenario)
}

fn signed(text: Str, with_key: Str = key) -> Text {
  "{codec.hex(sha256.hmac(with_key, text).to_send())} {text}"
}

// Sends a datagram from the named socket. Returns the reply, which is empty if there wasn't one.
fn send_datagram(datagram: Str, socket: Str = "machine") -> Text {
  udp_connect_to(socket, 8091)
  write_bytes(socket, datagram, 5s).bytes().utf8_lossy()
}

// Sends a signed report, and returns the text of the signed reply.
fn tell(text: Str, socket: Str = "machine") -> Text {
  datagram = send_datagram(signed(text), socket)
  reply = datagram.cut(' ').1 else return datagram
  expect datagram == signed(reply)
  reply
}

// Sends each report from a socket of its own, without waiting for the others' replies. The test is
// run for many orders of those tasks. Returns the replies in the order of the reports.
fn tell_at_once(texts: [Text]) -> List<Text> {
  simulate(only: [], () => tasks.map_index(texts.size, i => tell(texts[i], "socket-{i}")))
}

fn log_in() {
  expect write_bytes("technician", "LOGIN {token}\n", 5s).bytes() == "OK 0\n"
}

fn can_log_in(secret: Str) -> Bool {
  reply = write_bytes("technician", "LOGIN {secret}\n", 5s).bytes()
  close("technician")
  reply == "OK 0\n"
}

// Returns the lines of the answer, and leaves the connection open.
fn ask_logged_in(line: Str) -> List<Text> {
  write_bytes("technician", "{line}\n", 5s).bytes().utf8_lossy().lines().map(each => "{each}")
}

// Asks a question on a connection of its own.
fn ask(line: Str) -> List<Text> {
  log_in()
  lines = ask_logged_in(line)
  close("technician")
  lines
}

// ## Starting and stopping

test "the collector doesn't start without a key of 16 bytes" {
  scenarios.run(main, autostart: false, settings: flags, () => {
    refused = checkpoint()
    start(["TOKENS=ann:{token}"])
    start(["REPORT_KEY=0123456789abcde"])
    expect refused.exit_codes() == [2, 2]
    expect refused.output() == ""

    started = checkpoint()
    start(["REPORT_KEY=0123456789abcdef"])
    expect started.output() == "listening on 127.0.0.1:8090\n"
    expect can_log_in(token)
  })
}

// Restarts the collector with these tokens, which it has to refuse without showing any.
fn expect_tokens_refused(setting: Str, secrets: [Text]) {
  send_sigterm()
  since = checkpoint()
  start(["TOKENS={setting}"])
  expect since.exit_codes() == [2]
  expect since.output() == ""
  expect since.log_lines().last() == "error: each token in TOKENS needs at least 16 bytes"
  for secret in secrets { expect not since.was_logged(secret) }
}

test "the collector doesn't start with a token of under 16 bytes" {
  with_server(() => {
    expect_tokens_refused("ann:0123456789abcdef,bob:0123456789abcde", ["0123456789abcde"])

    start(["TOKENS=ann:0123456789abcdef"])
    expect can_log_in("0123456789abcdef")
  })
}

// TOKENS can also be a JSON object from tokens to names, where an escape makes a token look longer.
test "however TOKENS is written, the collector starts just when every token is long" (seed: u64) {
  var rng = random.new(seed), owners = Map<Text, Text>()
  for initial in ["X", "Y", "Z"][..1 + rng.below(3)] {
    var secret = "{initial}"
    size = if rng.below(4) == 0 { 1 + rng.below(16) } else { 15 + rng.below(3) }
    while secret.size < size { secret.add(["7", ":", "é"][rng.below(3)]) }
    owners[secret] = "n".repeat(1 + rng.below(20))
  }

  members = owners.map((secret, name) => "\"{secret}\": \"{name}\"").join(", ")
  setting = match rng.below(3) {
    0 => owners.map((secret, name) => "{name}:{secret}").join(",")
    1 => "\{{members}}"
    else => " \{ {members.replace("7", `\u0037`)} }"
  }

  with_server(() => {
    if owners.any((secret, _) => secret.size < 16) {
      expect_tokens_refused(setting, owners.keys())
    } else {
      start(["TOKENS={setting}"])
      for secret, _ in owners { expect can_log_in(secret) }
    }
  })
}

test "a second collector on the same data exits with code 3, and the first carries on" {
  with_server(() => {
    expect tell("HOLDS m b 1 1700000000 0 S") == "OK m b 1"
    expect run_command("--reports 127.0.0.1:8093 --listen 127.0.0.1:8092").exit_code == 3

    expect tell("HOLDS m b 2 1700000000 1 W") == "OK m b 2"
    expect ask("MODULES") == ["OK 2", "S machine=m slot=0 errors=0", "W machine=m slot=1 errors=0"]
  })
}

test "a shutdown is clean, and doesn't wait for an idle technician" {
  with_server(() => {
    log_in()
    since = checkpoint()
    send_sigterm()
    expect since.exit_codes() == [0]
    elapsed_ms = checkpoint().at - since.at
    expect elapsed_ms < 1000
  })
}

// ## Signatures and tokens

test "a report without the right signature is ignored" {
  text = "HOLDS m b 1 1700000000 0 S"
  forged = each(text, " {text}", signed(text, with_key: "another key"), "{signed(text)}2")
  with_server(() => {
    expect send_datagram(forged) == ""
    expect ask("MODULES") == ["OK 0"]
  })
}

test "a client without a token gets no answers" {
  line = each("MODULES", "LOGIN ", "LOGIN {key}")
  with_server(() => {
    reply = write_bytes("stranger", "{line}\nMODULES\n", 5s)
    expect reply.bytes() == "ERR denied\n"
    expect reply.is_closed()
  })
}

test "a stranger who keeps guessing is told nothing of the tokens or the modules" {
  with_server(() => {
    expect tell("ERROR m b 1 1700000000 0 S 1 2 3 0") == "OK m b 1"
    for size in 0..token.size {
      guess = token.first_bytes(size)
      reply = write_bytes("stranger", "LOGIN {guess}\nERRORS S\n", 5s)
      expect reply.is_closed()
      expect reply.bytes() == "ERR denied\n"
      close("stranger")
    }
  })
}

// ## Datagrams and connections

test "a datagram and a question can each have 512 bytes, and a longer datagram is ignored" {
  text = "HOLDS m b 1 1700000000 0 S"
  signature_size = signed("").size
  with_server(() => {
    expect tell(text.pad_end(513 - signature_size)) == ""
    expect ask("MODULES") == ["OK 0"]

    expect tell(text.pad_end(512 - signature_size)) == "OK m b 1"
    expect ask("MODULES".pad_end(512)) == ["OK 1", "S machine=m slot=0 errors=0"]
  })
}

test "a line that isn't a question closes the connection" {
  line = each("HELLO", "x".repeat(513))
  with_server(() => {
    reply = write_bytes("technician", "LOGIN {token}\n{line}\nERRORS S\n", 5s)
    expect reply.bytes() == "OK 0\nERR malformed\n"
    expect reply.is_closed()
  })
}

test "a connection outlasts an unknown module, and then sees later reports, however large" {
  with_server(() => {
    expect tell("HOLDS m b 1 1700000000 0 S") == "OK m b 1"
    log_in()
    expect ask_logged_in("FAULTS X") == ["ERR unknown-module"]

    expect tell("ERROR m b 2 1700000000 0 S 0 1 1 4294967295") == "OK m b 2"
    expect ask_logged_in("MODULES") == ["OK 1", "S machine=m slot=0 errors=4294967296"]
    expect ask_logged_in("PAGES 1") == ["OK 1", "S machine=m slot=0 pages=64"]
  })
}

test "a connection is closed after ten idle minutes" {
  with_server(() => {
    log_in()
    wait(10m - 10s)
    expect not write_bytes("technician", "", 1s).is_closed()
    wait(20s)
    expect write_bytes("technician", "", 1s).is_closed()
  })
}

// ## Refused reports

test "a malformed report is refused, and any other datagram is ignored" {
  with_server(() => {
    expect tell("ERROR m b 1 1700000000 0 S 32 2 3 0") == "REFUSED m b 1 malformed"
    expect tell("OK m b 1") == ""
    expect tell("ERROR m b 1 1700000000 0 S 1 2 3 0{" ".repeat(512)}") == ""
    expect tell("ERROR m b 1 1700000000 0 S 1 2 3 0") == "OK m b 1"
  })
}

test "a machine whose clock isn't set is told so, and can then report its new module" {
  with_server(() => {
    expect tell("HOLDS m b 1 1700000000 0 OLD") == "OK m b 1"
    expect tell("HOLDS m c 1 30 0 NEW") == "REFUSED m c 1 past"
    expect ask("HISTORY NEW") == ["ERR unknown-module"]

    expect tell("HOLDS m c 1 1700000100 0 NEW") == "OK m c 1"
    expect ask("MODULES") == ["OK 2", "NEW machine=m slot=0 errors=0", "OLD removed errors=0"]
  })
}

test "a report of any verb is believed from the first second of 2020" {
  (verb, rest) = each(
    ("EMPTY", "0"),
    ("HOLDS", "0 S"),
    ("ERROR", "0 S 1 2 3 0"),
    ("RETIRED", "0 S 64"),
    ("STUCK", "0 S 64"),
  )
  with_server(() => {
    expect tell("{verb} m b 1 1577836799 {rest}") == "REFUSED m b 1 past"
    expect tell("{verb} m b 1 1577836800 {rest}") == "OK m b 1"
  })
}

test "a report from over five minutes in the future is refused" {
  with_server(() => {
    now = Clock.now().seconds()
    expect tell("HOLDS m b 1 {now + 302} 0 S") == "REFUSED m b 1 future"
    expect tell("HOLDS m b 2 {now + 300} 1 S") == "OK m b 2"
    expect ask("MODULES") == ["OK 1", "S machine=m slot=1 errors=0"]
  })
}

test "a copy of a report from the future is counted once its date is within five minutes" {
  with_server(() => {
    text = "HOLDS m b 1 {Clock.now().seconds() + 303} 0 S"
    expect tell(text) == "REFUSED m b 1 future"

    wait(5s)
    expect tell(text) == "OK m b 1"
    expect ask("MODULES") == ["OK 1", "S machine=m slot=0 errors=0"]
  })
}

test "a serial that's all zeros or all letters F is refused, and no other" {
  (verb, rest) = each(("HOLDS", ""), ("ERROR", " 1 2 3 0"), ("RETIRED", " 64"), ("STUCK", " 64"))
  with_server(() => {
    for serial in ["0", "0000", "FFFFFFFF", "ffFF"] {
      expect tell("{verb} m b 0 1700000000 0 {serial}{rest}") == "REFUSED m b 0 serial"
    }

    expect ask("MODULES") == ["OK 0"]
    for at, serial in ["0F", "00001", "F-F"] {
      expect tell("{verb} m b {at} 1700000000 0 {serial}{rest}") == "OK m b {at}"
    }

    expect ask("MODULES")[0] == "OK 3"
  })
}

test "two modules that give a placeholder serial aren't taken for one" {
  with_server(() => {
    for column in 0..3 {
      _ = tell("ERROR east b {column} 1700000000 0 0000 1 2 {column} 0")
    }

    _ = tell("HOLDS west b 0 1700000100 0 0000")
    expect ask("PAGES 64") == ["OK 0"]
  })
}

test "a module that was replaced by an unlabeled one keeps its slot until that's reported empty" {
  with_server(() => {
    expect tell("ERROR m b 1 1700000000 0 S 0 1 1 1") == "OK m b 1"
    expect tell("HOLDS m c 1 1700000100 0 0000") == "REFUSED m c 1 serial"
    expect ask("PAGES 64") == ["OK 1", "S machine=m slot=0 pages=64"]

    expect tell("EMPTY m c 1 1700000100 0") == "OK m c 1"
    expect ask("PAGES 64") == ["OK 0"]
    expect ask("MODULES") == ["OK 1", "S removed errors=2"]
  })
}

test "a report is judged as malformed, then as a repeat, then by its date, then by its serial" {
  with_server(() => {
    expect tell("ERROR m b 1 30 0 0000 32 2 3 0") == "REFUSED m b 1 malformed"
    expect tell("ERROR m b 1 30 0 0000 1 2 3 0") == "REFUSED m b 1 past"
    expect tell("ERROR m b 1 {1 << 36} 0 0000 1 2 3 0") == "REFUSED m b 1 future"
    expect tell("ERROR m b 1 1700000000 0 0000 1 2 3 0") == "REFUSED m b 1 serial"

    expect tell("HOLDS m b 1 1700000000 0 S") == "OK m b 1"
    expect tell("ERROR m b 1 30 0 0000 32 2 3 0") == "REFUSED m b 1 malformed"
    expect tell("ERROR m b 1 30 0 0000 1 2 3 0") == "OK m b 1"
    expect tell("ERROR m b 1 1700000000 0 0000 1 2 3 0") == "OK m b 1"
    expect ask("MODULES") == ["OK 1", "S machine=m slot=0 errors=0"]
  })
}

test "a report of a page is refused, or taken for a repeat, as a HOLDS would be" {
  with_server(() => {
    expect tell("RETIRED m b 1 1700000000 0 S 8388608") == "REFUSED m b 1 malformed"
    expect tell("STUCK m b 1 1700000000 0 S") == "REFUSED m b 1 malformed"
    expect tell("RETIRED m b 1 30 0 S 64") == "REFUSED m b 1 past"
    expect tell("RETIRED m b 1 {1 << 36} 0 S 64") == "REFUSED m b 1 future"
    expect tell("STUCK m b 1 1700000000 0 0000 64") == "REFUSED m b 1 serial"
    expect ask("REPAIRS S") == ["ERR unknown-module"]

    expect tell("HOLDS m b 1 1700000000 0 S") == "OK m b 1"
    expect tell("RETIRED m b 1 1700000000 0 S 64") == "OK m b 1"
    expect ask("REPAIRS S") == ["OK 0"]
    expect tell("RETIRED m b 2 1700000000 0 S 8388607") == "OK m b 2"
  })
}

test "what can't be trusted is refused, changes no answer and leaves its id free" (seed: u64) {
  var rng = random.new(seed)
  errors = samples.traffic(edit rng, 15)
  sound = samples.with_attempts(edit rng, errors, 5)
  arrivals =
    samples.as_delivered(edit rng, sound + sound.map(each => samples.garbled(edit rng, each)))
  with_server(() => {
    var accepted = List<Report>()
    for arrival in arrivals {
      id = "{arrival.id.machine} {arrival.id.boot} {arrival.id.sequence}"
      reply = tell(samples.report_text(arrival))
      is_repeat = accepted.any(earlier => earlier.id == arrival.id)
      if not is_repeat and model.refusal(arrival, Clock.now()) is some(why) {
        expect reply == "REFUSED {id} {why}"
      } else {
        expect reply == "OK {id}"
        accepted.push(arrival)
      }
    }

    answers.expect_all(accepted, 4, line => ask(line))
  })
}

// ## Repeats, and reports that arrive at once

test "a repeat is acknowledged even if the collector's clock has since been set back" {
  with_server(() => {
    text = "ERROR m b 1 {Clock.now().seconds()} 0 S 1 2 3 0"
    expect tell(text) == "OK m b 1"

    move_clock(-1h)
    expect tell(text) == "OK m b 1"
    expect ask("MODULES") == ["OK 1", "S machine=m slot=0 errors=1"]
  })
}

test "a report under a reused boot is acknowledged and dropped, and one under a fresh boot counts" {
  with_server(() => {
    expect tell("HOLDS m b 1 1700000000 0 OLD") == "OK m b 1"
    expect tell("HOLDS m b 1 1700009000 0 NEW") == "OK m b 1"
    expect ask("MODULES") == ["OK 1", "OLD machine=m slot=0 errors=0"]

    expect tell("HOLDS m 5f3a9c0e71d24b86 1 1700009000 0 NEW") == "OK m 5f3a9c0e71d24b86 1"
    expect ask("MODULES") == ["OK 2", "NEW machine=m slot=0 errors=0", "OLD removed errors=0"]
  })
}

test "copies of a report that arrive at once are counted once" {
  with_server(() => {
    replies = tell_at_once(List.filled_by(4, i => "ERROR m b {i / 2} 1700000000 0 S 1 2 3 5"))

    expect replies == ["OK m b 0", "OK m b 0", "OK m b 1", "OK m b 1"]
    expect ask("ERRORS S") == ["OK 1", "cell bank=1 row=2 column=3 reported=2 suppressed=10"]
  })
}

test "a refused report that races a sound one with the same id is never the one that counts" {
  doubtful = each("HOLDS m b 1 30 0 T", "HOLDS m b 1 1700000100 0 0000")
  texts = [doubtful, "HOLDS m b 1 1700000000 0 S", doubtful]
  with_server(() => {
    replies = tell_at_once([doubtful, "HOLDS m b 1 1700000000 0 S", doubtful])
    expect replies[1] == "OK m b 1"
    expect ask("MODULES") == ["OK 1", "S machine=m slot=0 errors=0"]
  })
}

test "of reports about one page that arrive at once, the greatest number decides" {
  verbs = ["RETIRED", "RETIRED", "RETIRED", "STUCK"]
  texts = List.filled_by(4, i => "{verbs[i]} m b {i} {1_700_000_003 - i} 0 S 64")
  with_server(() => {
    replies = tell_at_once(texts)

    expect replies == ["OK m b 0", "OK m b 1", "OK m b 2", "OK m b 3"]
    power_loss()
    start([])
    expect ask("REPAIRS S") == ["OK 1", "stuck page=64 faulty=no time=2023-11-14T22:13:20.000Z"]
  })
}

// ## Failing disks

test "a report that can't be saved isn't acknowledged, and can be sent again" {
  with_server(() => {
    set_disk_fault(:full)
    expect tell("ERROR m b 1 1700000000 0 S 1 2 3 0") == "RETRY m b 1"

    set_disk_fault(:ok)
    expect tell("ERROR m b 1 1700000000 0 S 1 2 3 0") == "OK m b 1"
    expect ask("ERRORS S") == ["OK 1", "stray bank=1 row=2 column=3 reported=1 suppressed=0"]
  })
}

test "a copy isn't acknowledged on the strength of a report that then fails to be saved" {
  with_server(() => {
    text = "ERROR m b 1 1700000000 0 S 1 2 3 0"
    set_disk_fault(each(:full, :error))
    replies = tell_at_once([text, text, text])
    expect replies == ["RETRY m b 1", "RETRY m b 1", "RETRY m b 1"]

    set_disk_fault(:ok)
    expect tell(text) == "OK m b 1"
    power_loss()
    start([])
    expect ask("ERRORS S") == ["OK 1", "stray bank=1 row=2 column=3 reported=1 suppressed=0"]
  })
}

test "what a failed sync left behind isn't taken for a saved report after a restart" {
  text = "HOLDS m b 1 1700000000 0 S"
  with_server(() => {
    set_disk_fault(:error)
    expect tell(text) == "RETRY m b 1"

    kill()
    set_disk_fault(:ok)
    start([])
    expect tell(text) == "OK m b 1"

    power_loss()
    start([])
    expect ask("MODULES") == ["OK 1", "S machine=m slot=0 errors=0"]
  })
}

test "while the disk is full, a repeat still gets OK, and what can't be trusted is still refused" {
  with_server(() => {
    expect tell("HOLDS m b 1 1700000000 0 S") == "OK m b 1"

    set_disk_fault(:full)
    expect tell("HOLDS m b 2 1700000000 0 T") == "RETRY m b 2"
    expect tell("HOLDS m b 2 30 0 T") == "REFUSED m b 2 past"
    expect tell("HOLDS m b 2 1700000000 0 0000") == "REFUSED m b 2 serial"
    expect tell("HOLDS m b 1 1700000000 0 S") == "OK m b 1"
  })
}

test "while the disk fails, a repeat gets OK even just after new reports" {
  texts = [1, 2, 3, 1].map(n => "HOLDS w b {n} 1700000000 0 W") + ["HOLDS m b 1 1700000000 0 S"]
  with_server(() => {
    expect tell("HOLDS m b 1 1700000000 0 S") == "OK m b 1"

    set_disk_fault(each(:full, :error))
    replies = tell_at_once(texts)
    expect replies == ["RETRY w b 1", "RETRY w b 2", "RETRY w b 3", "RETRY w b 1", "OK m b 1"]
    expect ask("MODULES") == ["OK 1", "S machine=m slot=0 errors=0"]
  })
}

// Each report has a module of its own, so MODULES shows which of them were saved.
test "however the disk fails, a saved report's copies all get OK, and no other's do" (seed: u64) {
  var rng = random.new(seed), acknowledged = Set<Int>()
  with_server(() => {
    for round in 1..=4 {
      set_disk_fault(
        match rng.below(5) {
          0 => :ok
          1 => :full
          2 => :error
          else => :error_after(1 + rng.below(2))
        },
        optional: true,
      )
      numbers = List.filled_by(8, _ => rng.below(3 * round))
      replies = tell_at_once(numbers.map(n => "HOLDS m b {n} 1700000000 {n} S{n}"))

      acknowledged.extend(numbers.filter(n => replies.has("OK m b {n}")))
      expect replies
        == numbers.map(n => "{if acknowledged.has(n) { "OK" } else { "RETRY" }} m b {n}")

      // A kill leaves what wasn't synced for the next run to find.
      set_disk_fault(:ok)
      if rng.below(2) == 0 {
        kill()
        start([])
      }
    }

    power_loss()
    start([])
    modules = ask("MODULES")
    for n in acknowledged { expect modules.has("S{n} machine=m slot={n} errors=0") }
  })
}

test "whatever fails, a report that's repeated until it's acknowledged is counted once" {
  with_server(() => {
    text = "ERROR m b 1 1700000000 0 S 1 2 3 5"
    counted_once: List<Text> = ["OK 1", "cell bank=1 row=2 column=3 reported=1 suppressed=5"]
    if simulate(() => tell(text)) == "OK m b 1" { expect ask("ERRORS S") == counted_once }
    expect tell(text, "again") == "OK m b 1"

    power_loss()
    start([])
    expect ask("ERRORS S") == counted_once
    expect tell(text, "once more") == "OK m b 1"
    expect ask("ERRORS S") == counted_once
  })
}

// ## Power failures

test "acknowledged errors are added up by address, and survive a power failure" {
  with_server(() => {
    expect tell("ERROR m b 1 1700000000 0 S 1 2 3 0") == "OK m b 1"
    expect tell("ERROR m b 2 1700000001 0 S 1 2 3 40") == "OK m b 2"
    expect tell("ERROR m b 3 1700000001 1 S2 1 2 3 0") == "OK m b 3"

    power_loss()
    start([])
    expect ask("ERRORS S") == ["OK 1", "cell bank=1 row=2 column=3 reported=2 suppressed=40"]
  })
}

test "a stuck page and the advice about it survive a power failure" {
  with_server(() => {
    for at, address in ["1 2 3", "1 2 4", "1 2 5", "2 0 600", "2 0 600"] {
      expect tell("ERROR m b {at + 1} 1700000000 0 S {address} 0") == "OK m b {at + 1}"
    }

    expect tell("RETIRED m b 6 1700000000 0 S 130") == "OK m b 6"
    expect tell("STUCK m b 8 1700000000 0 S 130") == "OK m b 8"
    expect tell("RETIRED m b 7 1700000005 0 S 130") == "OK m b 7"

    power_loss()
    start([])
    expect ask("REPAIRS S") == ["OK 1", "stuck page=130 faulty=yes time=2023-11-14T22:13:20.000Z"]
    expect ask("PAGES 1") == ["OK 1", "S machine=m slot=0 pages=131"]
    expect ask("PAGES 2") == ["OK 1", "S machine=m slot=0 pages=5,131"]
    for budget in [0, 64] {
      expect ask("TRIPS {budget}") == ["OK 1", "S machine=m slot=0 reason=stuck"]
    }

    expect tell("RETIRED m b 9 1700000000 0 S 130") == "OK m b 9"
    expect ask("TRIPS 64") == ["OK 0"]
  })
}

test "errors that arrive at once make a row and its neighbor fail, even after a power failure" {
  addresses = ["1 100 1", "1 100 2", "1 100 3", "1 101 10", "1 101 20"]
  texts = List.filled_by(5, i => "ERROR m b {i + 1} 1700000000 0 S {addresses[i]} 0")
  with_server(() => {
    replies = tell_at_once(texts)

    expect replies == List.filled_by(5, i => "OK m b {i + 1}")
    power_loss()
    start([])
    expect ask("FAULTS S") == [
      "OK 3",
      "row bank=1 row=100 addresses=3 reported=3 suppressed=0",
      "row bank=1 row=101 addresses=2 reported=2 suppressed=0",
      "strays addresses=0 reported=0 suppressed=0",
    ]
    expect ask("PAGES 4") == ["OK 1", "S machine=m slot=0 pages=6402,6403,6466,6467"]
    expect ask("TRIPS 4") == ["OK 0"]
    expect ask("PAGES 3") == ["OK 1", "S machine=m slot=0 pages=6402,6403"]
    expect ask("TRIPS 3") == ["OK 1", "S machine=m slot=0 reason=budget"]
  })
}

test "a bank's trip stands after a late plain error, and after a crash" {
  with_server(() => {
    for i in 1..=16 {
      expect tell("ERROR m b {i} {1_700_000_000 + 60 * i} 0 S 0 {10 * i} {i} 1") == "OK m b {i}"
    }

    expect tell("ERROR m b 17 1700000500 0 S 0 999 16 0") == "OK m b 17"
    power_loss()
    start([])
    expect ask("TRIPS 64") == ["OK 1", "S machine=m slot=0 reason=bank"]
    expect ask("FAULTS S") == [
      "OK 2",
      "bank bank=0 addresses=17 reported=17 suppressed=16",
      "strays addresses=0 reported=0 suppressed=0",
    ]
  })
}

test "with several senders at once and a power failure, every answer is the model's" (seed: u64) {
  var rng = random.new(seed)
  errors = samples.traffic(edit rng, 30)
  sent = samples.with_attempts(edit rng, errors, 10)
  arrivals = samples.as_delivered(edit rng, sent)
  budget = rng.below(4)
  with_server(() => {
    for batch in arrivals.chunks(30) {
      replies = tell_at_once(batch.map(samples.report_text))

      expect replies == batch.map(each => "OK {each.id.machine} {each.id.boot} {each.id.sequence}")
      power_loss()
      start([])
    }

    answers.expect_all(arrivals, budget, line => ask(line))
  })
}

// ## Data from earlier builds

const old_report = "ERROR m b 1 30 0 0000 1 2 3 0"

// Saves a report without judging its date or its serial, as earlier builds did.
fn save_old_report() -> u8 {
  received = report.parse(old_report) catch _ { return 1 }
  {
    with saved_state.Store = database.open() {
      database.upkeep().run(() => {
        database.change(rules.no_caller(), (saved, _) => saved.record(received))
      })
    }
  } catch _ {
    return 1
  }

  0
}

test "data that an earlier build saved still counts, and its repeats are acknowledged" {
  with_server(() => {
    send_sigterm()
    expect run_command("", program: "earlier-build").exit_code == 0
    start([])

    modules: List<Text> = ["OK 1", "0000 machine=m slot=0 errors=1"]
    expect ask("MODULES") == modules
    expect tell(old_report) == "OK m b 1"
    expect tell("ERROR m b 2 1700000000 0 0000 1 2 3 0") == "REFUSED m b 2 serial"
    expect ask("MODULES") == modules
  })
}
