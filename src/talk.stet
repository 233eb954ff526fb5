// Handles one researcher's connection. A write gets its reply only once it's safely on disk.
import error
import net
import server/auth_throttle
import server/config
import server/listener
import server/rules
import server/store
import ./commands
import ./protocol
import ./queries
import ./rejection { Rejection }
import ./state { database }

const max_line_size = 4_096

pub const options: listener.Options = listener.Options {
  idle_timeout: 10m,
  request_read_timeout: 1m,
  shutdown_timeout: 4s,
}

pub fn handle_connection(edit connection: listener.Connection, tokens: config.Tokens) {
  // No request is carried out for a client whose token wasn't accepted.
  claim before respond(_) {
    auth_throttle.verify_token_text(tokens: tokens) returned :valid(_)
  }

  // Until then it's sent nothing but a fixed refusal, so it learns no data and no secret.
  claim before listener.Connection.send(_, bytes) {
    bytes == "ERR denied\n"
      or bytes == "ERR busy\n"
      or auth_throttle.verify_token_text(tokens: tokens) returned :valid(_)
  }

  connection.mark_idle()
  greeting = connection.read_line(max_line_size)
  token = protocol.parse_greeting(greeting) else return connection.send("ERR denied\n")
  match auth_throttle.verify_token_text(connection.socket, token, tokens) {
    :valid(_) => connection.send(listing([]))
    :invalid => return connection.send("ERR denied\n")
    :try_later => return connection.send("ERR busy\n")
  }

  loop {
    connection.mark_idle()  // A shutdown doesn't wait for a connection that is between requests.
    line = connection.read_line(max_line_size)
    reply = respond(line) catch e {
      match e {
        // The client may be speaking another protocol, so its later lines mustn't run as commands.
        Rejection(:unknown) => return connection.send("ERR unknown\n")
        Rejection(reason) => "ERR {reason.name}\n"
        error.Error(failure) => {
          Log.line("the store failed: {failure}")
          return connection.send("ERR down\n")
        }
      }
    }

    connection.send(reply)
  }
}

pub fn send_goodbye(socket: net.Conn, reason: listener.EndReason) {
  match reason {
    :full => _ = Net.write(socket, "ERR busy\n")
    :too_long => _ = Net.write(socket, "ERR long\n")
    :draining | :idle | :stopped(_) | :closed | :aborted => {}
  }
}

fn respond(line: [u8]) -> Text {
  match protocol.parse(line) {
    :query(query) => store.read_state(database.state(), state => listing(queries.run(state, query)))
    :command(command) => {
      database.change(rules.no_caller(), (state, tx) => commands.run(edit state, command, tx.now))
      listing([])
    }
  }
}

fn listing(lines: [Text]) -> Text {
  var reply = "OK {lines.size}\n"
  for line in lines { reply.add("{line}\n") }
  reply
}
