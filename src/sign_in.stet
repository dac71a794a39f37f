// Works out who a client is, from its first line.
import net
import server/auth_throttle
import server/config
import ./names { Name }
import ./refusal { Goodbye }
import ./secrets
import ./sessions { Party }
import ./state { database }

// The tokens of the building's own devices. A guest's token comes from checking in.
pub data DeviceTokens { panels: config.Tokens, desks: config.Tokens }

pub fn authenticate(socket: net.Conn, line: [u8], tokens: DeviceTokens) -> Party fails Goodbye {
  text = line.utf8() else fail Goodbye.bad_token
  match text.split(' ').list()[..] {
    ["PANEL", token] => {
      name = accept(auth_throttle.verify_token_text(socket, token, tokens.panels))
      :panel(Name.of(name) else panic("main checks that each panel is in the plan"))
    }
    ["DESK", token] => {
      _ = accept(auth_throttle.verify_token_text(socket, token, tokens.desks))
      :desk
    }
    ["GUEST", token] => {
      source = auth_throttle.from_conn(socket).unless_long_token_text(token)
      hash = secrets.hash(token)
      :guest(accept(auth_throttle.attempt(source, () => database.state().stays.holder_of(hash))))
    }
    else => fail Goodbye.bad_token
  }
}

fn accept<T: Owned>(take outcome: auth_throttle.Outcome<T>) -> T {
  match take outcome {
    :valid(holder) => holder
    :invalid => fail Goodbye.bad_token
    :try_later => fail Goodbye.unavailable
  }
}
