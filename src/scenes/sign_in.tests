// Who may do what, and how the tokens are listed.
import server/scenarios { checkpoint, send_sigterm, start, write_bytes }
import ./helpers/server { reconnect_all, send, token, try_start, with_server }

with scenarios

test "nothing is done for a caller without a token for its role" {
  with_server(() => {
    (line, reason) = each(
      ("ISSUE r1 1.00 Acme", "bad_request"),
      ("TERMINAL", "bad_token"),
      ("TERMINAL {token("eve")}", "bad_token"),
      ("TERMINAL {token("auditor")}", "bad_token"),
      ("AUDITOR {token("ann")}", "bad_token"),
    )
    reply = write_bytes("eve", "{line}\nISSUE r1 1.00 Acme\n", 1s)
    expect reply.bytes() == "ERR {reason}\n" and reply.is_closed()
    expect send("ann", "ISSUE r1 1.00 Acme").starts_with("OK 1001 ")
  })
}

test "a stranger learns nothing of the register, or of how close a token was" {
  with_server(() => {
    if each(false, true) {
      expect send("ann", "ISSUE r1 1.00 Acme").starts_with("OK 1001 ")
    }

    (line, reason) = each(
      ("AUDIT", "bad_request"),
      ("CANCEL 1001", "bad_request"),
      ("AUDITOR auditor", "bad_token"),
      ("AUDITOR {token("auditor")}0", "bad_token"),
      ("AUDITOR {token("auditor").trim_suffix("f")}", "bad_token"),
    )
    reply = write_bytes("eve", "{line}\nAUDIT\n", 1s)
    expect reply.bytes() == "ERR {reason}\n" and reply.is_closed()
  })
}

test "no token reaches the log, the disk or the download" {
  with_server(() => {
    since = scenarios.Checkpoint {}
    expect send("eve", "AUDITOR {token("ann")}") == "ERR bad_token"
    expect send("ann", "ISSUE r1 1.00 Acme").starts_with("OK 1001 ")
    expect send("bob", "CANCEL 1001") == "OK 1001 voided"
    download = send("auditor", "AUDIT")
    send_sigterm()
    for name in ["ann", "bob", "auditor"] {
      expect not download.contains(token(name)) and not since.was_logged(token(name))
      expect scenarios.count_writes_containing(token(name)) == 0
    }

    expect scenarios.count_writes_containing("Acme") > 0
  })
}

test "an auditor can't change the register" {
  with_server(() => {
    expect send("auditor", "ISSUE r1 1.00 Acme") == "ERR forbidden"
    expect send("ann", "ISSUE r1 1.00 Acme").starts_with("OK 1001 ")
    for verb in ["PRINTED", "SPOILED", "CANCEL"] {
      expect send("auditor", "{verb} 1001") == "ERR forbidden"
    }
  })
}

// ## The lists of tokens

test "the server won't start if an auditor has a terminal's token" {
  with_server(() => {
    send_sigterm()
    since = checkpoint()
    start(["AUDITOR_TOKENS=auditor:{token("ann")}"])
    expect since.exit_codes() == [2]
  })
}

test "two desks can't be given one name" {
  with_server(() => {
    send_sigterm()
    since = checkpoint()
    expect try_start(["TERMINAL_TOKENS=ann:first-0123456789abcdef,ann:second-0123456789abcdef"])
      == 2
    expect since.was_logged("ann")
    for part in ["first", "second", "0123456789abcdef"] { expect not since.was_logged(part) }
  })
}

test "a start names a terminal whose pair is listed twice, and logs no token of a malformed list" {
  with_server(() => {
    (listed, is_named) = each(
      ("ann:{token("x")},bob:{token("y")},ann:{token("x")}", true),
      ("{token("x")},{token("x")}", false),
      ("\{\"{token("x")}\":\"ann\",\"{token("y")}\":\"ann\",\"{token("y")}\":\"ann\"", false),
    )
    send_sigterm()
    since = checkpoint()
    expect try_start(["TERMINAL_TOKENS={listed}"]) == 2 and not since.was_logged("0123456789abcdef")
    expect since.was_logged("ann is listed twice") == is_named
  })
}

test "an auditor's name may be repeated, or be a terminal's too" {
  with_server(() => {
    start(["AUDITOR_TOKENS=ann:{token("auditor")},ann:{token("ida")}"])
    reconnect_all()
    expect send("ida", "AUDITOR {token("ida")}") == "OK"
  })
}

// Some of these differ only in case, or begin with another.
type DeskName = desk | desk2 | till

type Desks = List<(DeskName, Bool)> where 1 <= it.size <= 4

test "however the tokens are listed, desks that send one order get a number each, or none starts" (
  desks: Desks,
  is_json: Bool,
) {
  with_server(() => {
    names = desks.map(((name, is_capital)) => if is_capital {
      name.name.upper_ascii()
    } else {
      Text(name.name)
    })

    tokens = List.filled_by(names.size, index => "secret:{index}-0123456789abcdef")
    entries = List.filled_by(names.size, index => {
      if is_json {
        "\"{tokens[index]}\": \"{names[index]}\""
      } else {
        "{names[index]}:{tokens[index]}"
      }
    })

    listed = if is_json { " \{{entries.join(", ")}}" } else { entries.join(",") }
    send_sigterm()
    since = checkpoint()
    if try_start(["TERMINAL_TOKENS={listed}"]) is some(exit_code) {
      expect exit_code == 2 and not since.was_logged("secret")
      expect names.any(
        name => names.count(other => other == name) > 1 and since.was_logged(" {name} ")
      )
      return
    }

    for index, token_text in tokens {
      expect send("desk {index}", "TERMINAL {token_text}") == "OK"
      expect send("desk {index}", "ISSUE a 10.00 Acme").starts_with("OK {1001 + index} ")
    }
  })
}
