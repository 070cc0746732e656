// Takes the machines' reports over UDP, and acknowledges each once it's on disk.
import error
import net
import tasks
import server/rules
import server/saved_state
import ./report { Report, ReportId, Serial }
import ./signing { Signer }
import ./state { ModuleFull, State, TooManyPages, database }

const max_datagram_size = 512

// A report from the future would pin its module to one slot until that time came.
const max_clock_lead = 5m

// A report from before 2020 comes from a clock that was never set, and would lose to older news.
const earliest_time = Moment.from_seconds(1_577_836_800)

type Doubt = past | future | serial

type Datagram { sender: net.Peer, bytes: List<u8> }

// Runs until it's canceled. Each datagram has a task of its own, so that many share one disk sync.
pub fn serve(socket: net.Socket, signer: Signer) {
  tasks.workers<Datagram>(
    limits: tasks.request_limits,
    () => next_datagram(socket),
    datagram => handle_datagram(socket, signer, datagram),
  )
  if not tasks.is_canceled() { panic("the socket for reports has failed") }
}

fn next_datagram(socket: net.Socket) -> tasks.Next<Datagram> {
  var bytes = List<u8>()
  match Udp.receive(socket, edit bytes, max_datagram_size) {
    :ok(_, sender) => :ok(Datagram { sender, bytes })
    :refused | :timed_out => :not_yet
    :closed | :canceled | :malformed => :done
  }
}

fn handle_datagram(socket: net.Socket, signer: Signer, datagram: Datagram) {
  text = signer.verify(datagram.bytes) else return
  reply = respond(text) else return

  // If the reply is lost, the machine sends its report again.
  _ = Udp.reply(socket, datagram.sender, signer.sign(reply))
}

// Only reports get a reply, since two servers that answered each other's replies would never stop.
fn respond(text: Str) -> Text? {
  // OK means that this very report was recorded, or that its id was found on disk. A change returns
  // only once it's on disk.
  claim if result is some(reply) and reply.starts_with("OK") {
    any report.parse(given) returned parsed {
      given == text
        and ((saved_state.Database.change returned _ and State.record(_, parsed) returned _)
          or is_on_disk(parsed.id) returned true)
    }
  }

  // A refused report changes no answer: either no change was begun for it, or that change failed.
  claim if result is some(reply) and reply.starts_with("REFUSED") {
    saved_state.Database.change never returned _
  }

  // A machine is told to retry only if the latest look on disk didn't find its report.
  claim if result is some(reply) and reply.starts_with("RETRY") {
    any report.parse(given) returned parsed {
      given == text and last is_on_disk(parsed.id) returned false
    }
  }

  received = report.parse(text) catch e {
    return match e {
      :not_a_report => none
      :malformed(id) => "REFUSED {id_text(id)} malformed"
    }
  }

  id = id_text(received.id)

  // A repeat has been counted, so it gets OK even if our clock has been set back or the disk fails.
  if is_on_disk(received.id) { return "OK {id}" }
  if doubt_about(received, Clock.now()) is some(doubt) { return "REFUSED {id} {doubt.name}" }

  database.change(rules.no_caller(), (state, _) => state.record(received)) catch e {
    match e {
      ModuleFull(_) => return "REFUSED {id} full"
      TooManyPages(_) => return "REFUSED {id} limit"
      // The store logs why it can't save. A line for each report would flood the log in a storm.
      // Another copy may have been saved while this one waited.
      error.Error(_) => if not is_on_disk(received.id) { return "RETRY {id}" }
    }
  }

  "OK {id}"
}

// The store's state has only what has been synced, and none of the changes that are under way.
fn is_on_disk(id: ReportId) -> Bool {
  claim any saved_state.Database<State>.state returned saved { result == saved.has_recorded(id) }

  database.state().has_recorded(id)
}

fn doubt_about(received: Report, now: Moment) -> Doubt? {
  claim (result == :past) == (received.time.seconds() < 1_577_836_800)
  claim (result == :future) == (result != :past and received.time - now > 300s)
  claim (result == :serial)
    == (result != :past and result != :future and received.has_placeholder())

  if received.time < earliest_time { return :past }
  if received.time > now + max_clock_lead { return :future }
  if is_placeholder(try received.event.serial()) { :serial } else { none }
}

// Modules that were never given a serial share these, so their errors would be pooled.
fn is_placeholder(serial: Serial) -> Bool {
  serial.bytes.all(byte => byte == '0') or serial.bytes.all(byte => byte is 'F' | 'f')
}

fn id_text(id: ReportId) -> Text { "{id.machine} {id.boot} {id.sequence}" }
