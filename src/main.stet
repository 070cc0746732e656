// REPORT_KEY=KEY TOKENS=NAME:TOKEN,… collector --reports HOST:PORT --listen HOST:PORT
//
// Collects corrected memory errors over UDP, and answers technicians' questions over TCP.
// README.md describes both protocols.
import cli
import net
import system
import tasks
import server/auth_throttle
import server/listener
import server/saved_state
import ./intake
import ./queries
import ./report
import ./signing
import ./state { database }
import ./talk
import ./tokens

// Only a text whose signature has been checked is read as a report.
claim before report.parse(text) inside intake.handle_datagram {
  last signing.Signer.verify returned some(signed) and signed == text
}

// No report is recorded from a clock that was never set, or under a serial that any unlabeled
// module might give. 1,577,836,800 is the start of 2020.
claim before state.State.record(_, received) inside intake.respond {
  received.time.seconds() >= 1_577_836_800 and not received.has_placeholder()
}

// A question is answered only on a connection whose token has been accepted.
claim before queries.answer(_, _) inside talk.handle_connection {
  auth_throttle.verify_token_text returned :valid(_)
}

data Options is cli.Cli {
  reports: net.Address,  // where machines send their reports, over UDP
  listen: net.Address,   // where technicians connect, over TCP
}

// The exit code is 2 for a bad setting, 3 if the data is in use, 4 if it's damaged, and 1 for any
// other failure.
fn main() {
  system.private_file_modes()  // so that this machine's other users can't read what it saves
  options = cli.read<Options>("collector")
  signer = signing.from_env()
  technicians = tokens.from_env()

  with saved_state.Store = database.open() {
    socket = net.listen_udp(options.reports.host, options.reports.port)
    database.upkeep().run(() => {
      has_listened = listener.serve(
        options.listen.host,
        options.listen.port,
        talk.options,
        port => Console.line("listening on {options.listen.line_with_port(port)}"),
        connection => talk.handle_connection(edit connection, technicians),
        talk.send_goodbye,
        background: () => intake.serve(socket, signer),
      )
      if not has_listened { tasks.quit(1) }
    })
  }
}
