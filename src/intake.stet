// Takes the machines' reports over UDP, and acknowledges each once it's on disk.
import net
import tasks
import server/rules
import ./report { ReportId }
import ./state { database }

const max_datagram_size = 512

// A report from the future would pin its module to one slot until that time came.
const max_clock_lead = 5m

type Datagram { sender: net.Peer, bytes: List<u8> }

// Runs until it's canceled. Each datagram has a task of its own, so that many share one disk sync.
pub fn serve(socket: net.Socket) {
  tasks.workers<Datagram>(
    limits: tasks.request_limits,
    () => next_datagram(socket),
    datagram => {
      // If the reply is lost, the machine sends its report again.
      if respond(datagram.bytes) is some(reply) { _ = Udp.reply(socket, datagram.sender, reply) }
    },
  )
  if not tasks.is_canceled() { panic("the socket for reports has failed") }
}

fn next_datagram(socket: net.Socket) -> tasks.Next<Datagram> {
  var bytes = List<u8>()
  match Udp.receive(socket, edit bytes, max_datagram_size) {
    :ok(_, sender) => :ok(Datagram { sender, bytes })
    :refused | :timed_out => :not_yet
    :closed | :canceled | :malformed => :done
  }
}

// Only reports get a reply, since two servers that answered each other's replies would never stop.
fn respond(bytes: [u8]) -> Text? {
  received = report.parse(try bytes.utf8()) catch e {
    return match e {
      :not_a_report => none
      :malformed(id) => "REFUSED {id_text(id)} malformed"
    }
  }

  id = id_text(received.id)
  if received.time > Clock.now() + max_clock_lead { return "REFUSED {id} future" }

  database.change(rules.no_caller(), (state, _) => state.record(received)) catch e {
    Log.line("can't save a report: {e}")
    return "RETRY {id}"
  }

  "OK {id}"
}

fn id_text(id: ReportId) -> Text { "{id.machine} {id.boot} {id.sequence}" }
