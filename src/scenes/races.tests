// Terminals that act at the same moment.
import concurrency_check
import sim
import tasks
import server/scenarios { set_disk_fault }
import /src/rows { statement_row }
import ./helpers/books { audit, audit_rows, rows_in }
import ./helpers/server { connect_twenty_desks, send, send_all, terminals, token, with_server }

with scenarios

test "terminals that ask at once get one number each, with no gap" {
  with_server(() => {
    replies =
      simulate(only: [], () => tasks.map(terminals, name => send(name, "ISSUE r1 1.00 Acme")))
    expect replies.sorted() == [1001, 1002, 1003].map(n => "OK {n} One dollar and zero cents")
  })
}

test "a retry that races its original gets the same number" {
  with_server(() => {
    expect send("ann-again", "TERMINAL {token("ann")}") == "OK"
    replies = simulate(
      only: [],
      () => tasks.map(["ann", "ann-again"], name => send(name, "ISSUE r1 1.00 Acme")),
    )
    expect replies.all(reply => reply.starts_with("OK 1001 "))
    expect audit() == ["1001 pending ann r1"]
  })
}

test "of twenty notes at once on one void, just the one that's told OK is kept" {
  with_server(() => {
    desks = connect_twenty_desks()
    send_all("ann", ["ISSUE a 5.00 Acme", "SPOILED 1001"])
    replies =
      simulate(only: [], () => tasks.map(desks, name => send(name, "NOTE 1001 Jam at {name}")))

    expect replies.count(reply => reply == "ERR already_noted") == 19
    winner = desks[replies.find("OK 1001 noted") else panic("one is taken")]
    row = audit_rows()[0]
    expect row.note == "Jam at {winner}" and row.noted_by == winner
  })
}

// ## Against a model

type Request =
  | issue(terminal: Text, reference: Text)
  | report(terminal: Text, verb: Text, number: Int)
  | note(terminal: Text, number: Int, text: Text)
  | seen(terminal: Text, number: Int)
  | close(terminal: Text, month: Text)
  | download
  | statement(period: Text)

// The model is the paper register that one clerk would keep, with a line for each number.
data Line {
  terminal: Text,
  reference: Text,
  fate: Text,
  printed_by: Text = "",
  note: Text = "",
  noted_by: Text = "",
}

// The clerk copies the whole register at each close.
data Book { lines: List<Line> = [], closes: List<(Text, List<Line>)> = [], is_behind: Bool = false }

fn model_statement(book: Book, period: Str) -> Text {
  copies = book.closes + [(Text("open"), book.lines)]
  at = copies.find_where(((name, _)) => name == period) else return "ERR unknown_month"
  earlier: List<Line> = if at == 0 { [] } else { copies[at - 1].1 }
  var rows = List<Text>()
  for index, line in copies[at].1 {
    was = earlier.get(index)
    if was != line or line.fate == "pending" {
      rows.push(
        "{1001 + index} {line.fate} {line.printed_by} {line.note} {line.noted_by} {was?.fate else ""}"
      )
    }
  }

  rows.join("\n")
}

fn model_reply(edit book: Book, request: Request) -> Text {
  if book.is_behind and request is not :download | :statement(_) { return "ERR register_behind" }
  edit lines = book.lines
  match request {
    :issue(terminal, reference) => {
      earlier = lines.find_where(line => line.terminal == terminal and line.reference == reference)
      index = earlier else lines.size
      if earlier is none { lines.push(Line { terminal, reference, fate: "pending" }) }
      if lines[index].fate != "pending" { return "ERR already_{lines[index].fate}" }
      "OK {1001 + index} One dollar and zero cents"
    }
    :report(terminal, verb, number) => {
      edit line = lines.get(number - 1001) else return "ERR unknown_number"
      if verb == "PRINTED" and line.printed_by == "" { line.printed_by = terminal }
      if verb == "PRINTED" and line.fate == "voided" { return "ERR already_voided" }
      if verb == "SPOILED" and line.fate == "printed" { return "ERR already_printed" }
      line.fate = if verb == "PRINTED" { "printed" } else { "voided" }
      "OK {number} {line.fate}"
    }
    :note(terminal, number, text) => {
      edit line = lines.get(number - 1001) else return "ERR unknown_number"
      if line.fate != "voided" { return "ERR not_voided" }
      if line.note == "" { (line.note, line.noted_by) = (text, terminal) }
      if line.note == text { "OK {number} noted" } else { "ERR already_noted" }
    }
    :seen(_, number) => {
      if number < 1001 { return "ERR unknown_number" }
      if lines.get(number - 1001) is not none { return "OK" }
      book.is_behind = true
      "ERR register_behind"
    }
    :close(_, month) => {
      if not book.closes.any(((name, _)) => name == month) {
        if book.closes.any(((name, _)) => name > month) { return "ERR wrong_month" }
        book.closes.push((month, book.lines))
      }

      "OK {month} closed"
    }
    :statement(period) => model_statement(book, period)
    :download => {
      rows = List.filled_by(
        lines.size,
        i => "{1001 + i} {lines[i].fate} {lines[i].terminal} {lines[i].reference} {lines[i].printed_by} {lines[i].note} {lines[i].noted_by}",
      )
      rows.join("\n")
    }
  }
}

fn real_reply(request: Request) -> Text {
  match request {
    :issue(terminal, reference) => send(terminal, "ISSUE {reference} 1.00 Acme")
    :report(terminal, verb, number) => send(terminal, "{verb} {number}")
    :note(terminal, number, text) => send(terminal, "NOTE {number} {text}")
    :seen(terminal, number) => send(terminal, "SEEN {number}")
    :close(terminal, month) => send(terminal, "CLOSE {month}")
    :statement(period) => {
      reply = send("auditor", "STATEMENT {period}")
      if reply.starts_with("ERR") { return reply }
      rows_in(reply)
        .map(statement_row)
        .map(row => "{row.number} {row.fate} {row.printed_by} {row.note} {row.noted_by} {row.was}")
        .join("\n")
    }
    :download => audit_rows()
      .map(
        row => "{row.number} {row.fate} {row.issued_by} {row.reference} {row.printed_by} {row.note} {row.noted_by}"
      )
      .join("\n")
  }
}

// There are few references and numbers, so that the callers' requests often meet.
fn random_request(caller: Str) -> Request {
  if caller == "auditor" { return :download }
  if Sim.below(2) == 0 { return :issue(caller, "r{Sim.below(3)}") }
  :report(caller, ["PRINTED", "SPOILED", "CANCEL"][Sim.below(3)], 1001 + Sim.below(3))
}

fn check_concurrent_callers(next_request: concurrent fn(Str) -> Request, book: Book = Book {}) {
  pace = concurrency_check.Timing { gaps: [0s, 0s, 1ms, 150ms] }
  histories = simulate(only: [], () => tasks.map(["ann", "bob", "cyd", "auditor"], caller => {
    List.filled_by(5, _ => concurrency_check.call(next_request(caller), pace, real_reply))
  }))

  violation = concurrency_check.find_violation(
    book,
    concurrency_check.merge(histories),
    (state, call) => call.result == model_reply(edit state, call.request),
  )
  expect violation is none
}

test "concurrent callers' replies fit some order of their orders, reports and audits" {
  with_server(() => check_concurrent_callers(random_request))
}

test "concurrent callers' replies fit some order when one of them sends SEEN" {
  with_server(() => {
    set_disk_fault(:slow(20ms))  // so that requests arrive while others are being saved
    check_concurrent_callers(caller => {
      if caller == "cyd" { :seen(caller, 1000 + Sim.below(4)) } else { random_request(caller) }
    })
  })
}

test "concurrent callers' replies fit some order when one closes months and one reads statements" {
  with_server(() => {
    set_disk_fault(:slow(20ms))
    check_concurrent_callers(caller => match caller {
      "auditor" => :statement(["2026-01", "2026-02", "open"][Sim.below(3)])
      "cyd" if Sim.below(8) == 0 => :seen(caller, 1001 + Sim.below(3))
      "cyd" => :close(caller, "2026-0{1 + Sim.below(3)}")
      else => random_request(caller)
    })
  })
}

test "concurrent callers' replies fit some order when they mix notes, reports, closes and halts" {
  with_server(() => {
    var book = Book {}
    for request in [
      Request.issue("ann", "r0"),
      :issue("ann", "r1"),
      :report("ann", "SPOILED", 1001),
    ] {
      expect real_reply(request) == model_reply(edit book, request)
    }

    set_disk_fault(:slow(20ms))
    check_concurrent_callers(
      caller => match caller {
        "auditor" if Sim.below(3) > 0 => :statement(["2026-01", "open"][Sim.below(2)])
        "cyd" if Sim.below(12) == 0 => :seen(caller, 1003)
        "cyd" if Sim.below(2) == 0 => :close(caller, "2026-0{1 + Sim.below(2)}")
        "ann" | "bob" if Sim.below(3) > 0 =>
          :note(caller, 1001 + Sim.below(3), ["Jam", "Torn"][Sim.below(2)])
        else => random_request(caller)
      },
      book,
    )
  })
}
