// Handles one technician's connection.
import cores
import net
import server/auth_throttle
import server/config
import server/listener
import ./queries
import ./state { database }

const max_line_size = 512

pub const options: listener.Options = listener.Options { idle_timeout: 10m, shutdown_timeout: 4s }

pub fn handle_connection(edit connection: listener.Connection, tokens: config.Tokens) {
  connection.mark_idle()
  line = connection.read_line(max_line_size).utf8_lossy()
  token = line.strip_prefix("LOGIN ") else return connection.send("ERR denied\n")
  match auth_throttle.verify_token_text(connection.socket, token, tokens) {
    :invalid => connection.send("ERR denied\n")
    :try_later => connection.send("ERR busy\n")
    :valid(_) => {
      connection.send("OK 0\n")
      answer_questions(edit connection)
    }
  }
}

fn answer_questions(edit connection: listener.Connection) {
  loop {
    connection.mark_idle()  // A shutdown doesn't wait for a connection that is between requests.
    line = connection.read_line(max_line_size).utf8_lossy()

    // A bad line closes the connection, since the client may be speaking some other protocol.
    query = queries.parse(line) else return connection.send("ERR malformed\n")

    // An answer comes from one version of the state, and reports keep arriving meanwhile.
    snapshot = database.state()
    connection.send(cores.compute(() => queries.answer(snapshot, query)) else "ERR busy\n")
  }
}

pub fn send_goodbye(socket: net.Conn, reason: listener.EndReason) {
  match reason {
    :full => _ = Net.write(socket, "ERR busy\n")
    :too_long => _ = Net.write(socket, "ERR malformed\n")
    :draining | :idle | :stopped(_) | :closed | :aborted => {}
  }
}
