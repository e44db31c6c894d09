// Starts and stops the server in a scene, and talks to it.
import tasks
import time
import server/scenarios {
  checkpoint, close, kill, move_clock, power_loss, send_sigterm, start, wait, write_bytes,
}
import /src/main { run_main }

pub const terminals: [Str] = ["ann", "bob", "cyd"]

// Two of the terminals, for tests whose inputs are generated.
pub type Clerk = ann | bob

pub fn flags(first_number: Str, folder: Str = "data") -> List<Text> {
  ["--listen", "127.0.0.1:8090", "--data", folder, "--first-number", first_number]
}

pub fn new_register_flags() -> List<Text> { flags("1001") + ["--new-register"] }

pub fn token(name: Str) -> Text { "{name}-0123456789abcdef" }

fn token_list(names: [Str]) -> Text { names.map(name => "{name}:{token(name)}").join(",") }

// Starts the server with three terminals and an auditor, each signed in on a connection of its
// name.
pub fn with_server(scene: fn()) {
  var settings = new_register_flags()
  settings.push("TERMINAL_TOKENS={token_list(terminals)}")
  settings.push("AUDITOR_TOKENS={token_list(["auditor"])}")
  run_main(settings, () => {
    start(flags("1001"))  // Later starts repeat these flags, and mustn't ask for a new register.
    connect_all()
    scene()
  })
}

pub fn set_clock(to: Str) {
  move_clock((time.parse(to) else panic("it's a time")) - Clock.now())
}

pub fn in_january(scene: fn()) {
  with_server(() => {
    set_clock("2027-01-07T12:00:00Z")
    scene()
  })
}

// ## Connections

fn connect_all() {
  for name in terminals { expect send(name, "TERMINAL {token(name)}") == "OK" }
  expect send("auditor", "AUDITOR {token("auditor")}") == "OK"
}

pub fn reconnect_all() {
  for name in terminals { close(name) }
  close("auditor")
  connect_all()
}

// Restarts the server with twenty more terminals, signs them in and returns their names.
pub fn connect_twenty_desks() -> List<Text> {
  desks = List.filled_by(20, index => "desk{index}")
  start(["TERMINAL_TOKENS={token_list(terminals)},{token_list(desks.map(name => name[..]))}"])
  reconnect_all()
  for name in desks { expect send(name, "TERMINAL {token(name)}") == "OK" }
  desks
}

// Sends a request on the named connection, which stays open. Returns the reply, which is empty if
// there wasn't one.
pub fn send(connection: Str, request: Str) -> Text {
  write_bytes(connection, "{request}\n", 10s).bytes().utf8_lossy().trim_end()
}

pub fn send_all(terminal: Str, requests: [Str]) {
  for request in requests { expect send(terminal, request).starts_with("OK ") }
}

// Sends each request on its own connection, all at the same moment.
pub fn send_at_once(requests: [(Str, Str)]) -> List<Text> {
  tasks.map(requests, ((connection, request)) => send(connection, request))
}

// Sends each request on its own connection, `gap` after the one before, without waiting for
// replies.
pub fn send_staggered(requests: [(Str, Str)], gap: Duration) -> List<Text> {
  tasks.map_index(requests.size, index => {
    wait(gap * index)
    send(requests[index].0, requests[index].1)
  })
}

// ## Stopping and starting

// Shuts the server down if it's running, starts it and signs everyone in again.
pub fn restart() {
  start([])
  reconnect_all()
}

pub type Stop = kill | shutdown | power_loss

pub fn stop(how: Stop) {
  match how {
    :kill => kill()
    :shutdown => send_sigterm()
    :power_loss => power_loss()
  }
}

pub fn stop_and_restart(how: Stop) {
  stop(how)
  restart()
}

// Starts the stopped server with these settings, and returns its exit code if it doesn't serve.
pub fn try_start(settings: [Text]) -> Int? {
  since = checkpoint()
  start(settings)
  since.exit_codes().first()
}
