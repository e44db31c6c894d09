// Who is on a connection. A terminal or an auditor shows its token once, on its first line.
import json
import net
import settings
import server/auth_throttle
import server/config
import ./refusal { Refusal }

pub type Role = terminal | auditor

// Only this module can make one, so a Caller has shown a token.
pub type Caller { pub readonly name: Text, pub readonly role: Role }

pub type Tokens { terminals: config.Tokens, auditors: config.Tokens }

pub fn tokens_from_env() -> Tokens {
  terminals = read_terminal_tokens()
  auditors = config.tokens_from_env("AUDITOR_TOKENS")
  if auditors.overlaps(terminals) {
    fail config.invalid("AUDITOR_TOKENS", "an auditor can't share a token with a terminal")
  }

  Tokens { terminals, auditors }
}

// A retry is recognized by its terminal's name, so two desks with one name could share a number.
fn read_terminal_tokens() -> config.Tokens {
  names = settings.secret("TERMINAL_TOKENS").map(listed => names_in(listed.expose())) else []
  var earlier = Set<Text>()
  for name in names {
    if not earlier.add(name) {
      fail config.invalid(
        "TERMINAL_TOKENS",
        "the name {name} is listed twice. Give each terminal its own",
      )
    }
  }

  // If the library found other names, a repeat could have been missed.
  tokens = config.tokens_from_env("TERMINAL_TOKENS")
  if earlier != Set.of(tokens.names()) {
    fail config.invalid("TERMINAL_TOKENS", "its names can't be read")
  }

  tokens
}

// Returns the name of each token, since the library's table hides repeats. The library takes
// `name:token` pairs or a JSON object from tokens to names, and it's left to refuse anything else.
fn names_in(listed: Str) -> List<Text> {
  if listed.trim_start().starts_with("\{") {
    return json.try_decode<Map<Text, Text>>(listed)?.values() else []
  }

  listed.split(',').filter(pair => pair.has(':')).map(pair => Text(pair.cut(':').0))
}

pub fn Tokens.verify(self, socket: net.Conn, role: Role, token: Str) -> Caller {
  // A caller gets a role, and its name, only from a token on that role's list.
  claim before auth_throttle.verify_token_text(_, shown, listed) {
    shown == token and identical(listed, if role is :terminal { @terminals } else { @auditors })
  }

  claim if succeeds {
    result.role == role
      and last auth_throttle.verify_token_text returned :valid(name)
      and result.name == name
  }

  outcome = match role {
    :terminal => auth_throttle.verify_token_text(socket, token, @terminals)
    :auditor => auth_throttle.verify_token_text(socket, token, @auditors)
  }

  match outcome {
    :valid(name) => Caller { name, role }
    :invalid => fail Refusal.bad_token
    :try_later => fail Refusal.try_later
  }
}

// Returns the name that a change goes under in the register. Only a terminal may make one.
pub fn Caller.terminal_name(self) -> Text {
  if @role is not :terminal { fail Refusal.forbidden }
  @name
}
