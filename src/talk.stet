// Handles one connection. A request gets its reply only once what it changed is on disk.
import error
import net
import tasks
import server/listener
import server/rules
import ./building { Building }
import ./presence { Presence }
import ./protocol
import ./refusal { Goodbye, Refusal }
import ./relay
import ./sessions { SessionId }
import ./sign_in { DeviceTokens }
import ./state { database }

const max_line_size = 2_048

pub const options: listener.Options = listener.Options {
  idle_timeout: 10s,  // This applies only until a client has signed in.
  read_timeout: 30s,
  request_read_timeout: 30s,
  shutdown_timeout: 4s,
  files_per_connection: 0,
}

// What the operator has set up. It doesn't change while the relay runs.
pub data Site { building: Building, tokens: DeviceTokens }

pub fn handle_connection(edit connection: listener.Connection, site: Site) {
  converse(edit connection, site) catch e {
    match e {
      listener.EndReason(reason) => fail reason
      Goodbye(reason) => send_now(edit connection, farewell(reason))
      error.Error(failure) => {
        Log.line("can't serve a session: {failure}")
        send_now(edit connection, farewell(:unavailable))
      }
    }
  }
}

fn converse(edit connection: listener.Connection, site: Site) {
  connection.mark_idle()
  greeting = connection.read_line(max_line_size)
  party = sign_in.authenticate(connection.socket, greeting, site.tokens)

  session = SessionId(Random.below(Int.max_value()))
  _presence = Presence(session)
  welcome = database.change(
    rules.no_caller(),
    (state, tx) => relay.join(edit state, session, party, tx.now),
  )
  deliver(edit connection, session, "{welcome}\n")

  connection.idle_timeout = forever  // A device mostly listens. TCP keepalive drops a dead one.
  loop {
    line = next_line(edit connection, session)
    deliver(edit connection, session, "{respond(site.building, session, line)}\n")
  }
}

// Sends the session's notices until the client's next line arrives, and fails if the session ends.
fn next_line(edit connection: listener.Connection, session: SessionId) -> List<u8> {
  loop {
    now = Clock.now()
    if relay.has_news(database.state(), session, now) { send_news(edit connection, session) }

    news = database.watch(state => relay.has_news(state, session, now))
    connection.mark_idle()
    return connection.read_line_or(max_line_size, news.key, () => news.is_due()) else continue
  }
}

fn send_news(edit connection: listener.Connection, session: SessionId) {
  notices = database.change(
    rules.no_caller(),
    (state, tx) => relay.collect_news(edit state, session, tx.now),
  )
  deliver(edit connection, session, notices.map(notice => "{notice.line()}\n").join(""))
}

fn respond(building: Building, session: SessionId, line: [u8]) -> Text {
  {
    request = protocol.parse(line)
    database.change(rules.no_caller(), (state, tx) => {
      if request.takes_access_away() { tx.allow_when_full() }
      relay.run(edit state, building, session, request, tx.now)
    })
  } catch e {
    match e {
      Goodbye(reason) => fail reason
      Refusal(reason) => "ERR {reason.name}"
      error.Error(failure) => {
        Log.line("can't save a change: {failure}")
        "ERR unavailable"
      }
    }
  }
}

// A client that has stopped reading holds a write up. If its session is over, the write is given
// up, so that the connection ends and takes its call with it.
fn deliver(edit connection: listener.Connection, session: SessionId, lines: Str) {
  tasks.cancel_when(() => send_now(edit connection, lines), () => wait_until_over(session))
}

// This sleeps first, so a client that's still reading gets its last reply, and then its BYE.
fn wait_until_over(session: SessionId) {
  while tasks.sleep(1s) is :woke {
    if relay.is_over(database.state(), session, Clock.now()) { return }
  }
}

// The listener would hold output back while it has more requests to read. An OPEN or a RING could
// then go out long after a checkout had been confirmed.
pub fn send_now(edit connection: listener.Connection, lines: Str) {
  claim if succeeds { listener.Connection.send(_, lines.bytes) returned _ }
  claim after listener.Connection.send(_, _) returned _ { listener.Connection.flush called }

  connection.send(lines)
  connection.flush()
}

fn farewell(reason: Goodbye) -> Text { "BYE {reason.name}\n" }

pub fn send_goodbye(socket: net.Conn, reason: listener.EndReason) {
  match reason {
    :full | :draining => _ = Net.write(socket, farewell(:unavailable))
    :too_long => _ = Net.write(socket, farewell(:too_long))
    :idle | :stopped(_) | :closed | :aborted => {}
  }
}
