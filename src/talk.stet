// Handles one connection. A write gets its reply only once it's on disk.
import error
import net
import server/auth_throttle
import server/config
import server/listener
import server/rules
import server/saved_state
import server/store
import ./commands
import ./protocol
import ./queries
import ./rejection { Rejection }
import ./state { database }

const max_line_size = 8_192

pub const options: listener.Options = listener.Options {
  idle_timeout: 15m,
  request_read_timeout: 30s,
  shutdown_timeout: 4s,
}

pub fn handle_connection(edit connection: listener.Connection, tokens: config.Tokens) {
  // **Tokens.** No request is run until this connection has given a valid one.
  claim before respond(_) { auth_throttle.verify_token_text returned :valid(_) }
  claim never uses saved_state.Store except [respond]

  if not is_authorized(edit connection, tokens) { return connection.send(refusal(:denied)) }
  connection.send(success([]))
  answer_requests(edit connection)
}

fn is_authorized(edit connection: listener.Connection, tokens: config.Tokens) -> Bool {
  connection.mark_idle()
  line = connection.read_line(max_line_size)
  token = protocol.parse_auth(line) else return false
  auth_throttle.verify_token_text(connection.socket, token, tokens) is :valid(_)
}

fn answer_requests(edit connection: listener.Connection) {
  loop {
    connection.mark_idle()  // A shutdown doesn't wait for a connection that is between requests.
    line = connection.read_line(max_line_size)
    reply = success(respond(line)) catch e {
      match e {
        // The client may be speaking another protocol, so its later lines mustn't run as commands.
        Rejection(:unknown) => return connection.send(refusal(:unknown))
        Rejection(reason) => refusal(reason)
        // Readings that were sent behind this one mustn't be saved ahead of its retry.
        error.Error(failure) => {
          Log.line("the store failed: {failure}")
          return connection.send("ERR down the data could not be saved or read\n")
        }
      }
    }

    connection.send(reply)
  }
}

fn respond(line: [u8]) -> List<Text> {
  match protocol.parse(line) {
    :query(query) => store.read_state(database.state(), state => queries.run(state, query))
    :command(command) =>
      database.change(rules.no_caller(), (state, tx) => commands.run(edit state, command, tx.now))
  }
}

fn success(lines: [Text]) -> Text {
  var reply = "OK {lines.size}\n"
  for line in lines { reply.add("{line}\n") }

  reply
}

fn refusal(reason: Rejection) -> Text { "ERR {reason.name} {reason.explanation}\n" }

// The listener calls this whenever a connection ends, unless handle_connection returned normally.
pub fn send_goodbye(socket: net.Conn, reason: listener.EndReason) {
  match reason {
    :full => _ = Net.write(socket, "ERR busy the server has too many clients\n")
    :too_long => _ = Net.write(socket, "ERR long the line is too long\n")
    :draining | :idle | :stopped(_) | :closed | :aborted => {}
  }
}
