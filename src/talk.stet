// Handles one connection. A request gets its reply only once what it changed is on disk.
import error
import net
import server/auth_throttle
import server/config
import server/listener
import server/rules
import ./building { Building }
import ./protocol
import ./refusal { Refusal }
import ./relay
import ./state { database }

const max_line_size = 2_048

pub const options: listener.Options = listener.Options {
  idle_timeout: 10s,  // This applies only until a client has signed in.
  read_timeout: 30s,
  request_read_timeout: 30s,
  shutdown_timeout: 4s,
  files_per_connection: 0,
}

// What the operator has set up. It doesn't change while the relay runs.
pub data Site { building: Building, desk_tokens: config.Tokens }

pub fn handle_connection(edit connection: listener.Connection, site: Site) {
  connection.mark_idle()
  greeting = connection.read_line(max_line_size).utf8_lossy()
  token = greeting.strip_prefix("DESK ") else return connection.send("BYE bad_token\n")
  match auth_throttle.verify_token_text(connection.socket, token, site.desk_tokens) {
    :valid(name) => connection.send("OK {name}\n")
    :invalid => return connection.send("BYE bad_token\n")
    :try_later => return connection.send("BYE unavailable\n")
  }

  connection.idle_timeout = forever  // A device mostly listens. TCP keepalive drops a dead one.
  loop {
    connection.mark_idle()
    line = connection.read_line(max_line_size)
    reply = respond(site.building, line) catch e {
      match e {
        // The client may be speaking another protocol, so its later lines mustn't run.
        Refusal(:unknown_command) => return connection.send("BYE unknown_command\n")
        Refusal(reason) => "ERR {reason.name}"
        error.Error(failure) => {
          Log.line("can't save a change: {failure}")
          "ERR unavailable"
        }
      }
    }

    connection.send("{reply}\n")
  }
}

fn respond(building: Building, line: [u8]) -> Text {
  request = protocol.parse(line)
  database.change(
    rules.no_caller(),
    (state, tx) => relay.run(edit state, building, request, tx.now),
  )
}

pub fn send_goodbye(socket: net.Conn, reason: listener.EndReason) {
  match reason {
    :full | :draining => _ = Net.write(socket, "BYE unavailable\n")
    :too_long => _ = Net.write(socket, "BYE too_long\n")
    :idle | :stopped(_) | :closed | :aborted => {}
  }
}
