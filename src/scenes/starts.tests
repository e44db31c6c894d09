// Which folders a start opens, begins a register in or refuses.
import server/scenarios {
  checkpoint, kill, read_file_bytes, remove_file, send_sigterm, start, write_file,
}
import ./helpers/books { audit, audit_rows, months }
import ./helpers/disk { copy_data, damage, data_files, put_back }
import ./helpers/server {
  Stop, flags, in_january, new_register_flags, reconnect_all, send, send_all, stop, try_start,
  with_server,
}

with scenarios

fn remove_data() {
  send_sigterm()
  put_back([none, none, none])
}

test "a register can begin at 0" {
  in_january(() => {
    remove_data()
    expect try_start(flags("0") + ["--new-register"]) is none
    reconnect_all()
    expect send("ann", "ISSUE a 0.01 Acme") == "OK 0 Zero dollars and one cent"
    expect send("ann", "SEEN 0") == "OK"
    expect send("ann", "PRINTED 000") == "OK 0 printed"
    expect send("ann", "CLOSE 2026-12") == "OK 2026-12 closed"
    expect months() == ["2026-12,0,0,ann"]
  })
}

test "a register won't start with another first number" {
  with_server(() => {
    stop(each(Stop.shutdown, :kill))
    since = checkpoint()
    start(flags("1"))
    expect since.exit_codes() == [2] and since.was_logged("this register began at 1001")
  })
}

test "a mistyped folder doesn't begin the numbers again" {
  with_server(() => {
    expect send("ann", "ISSUE a 10.00 Acme").starts_with("OK 1001 ")
    send_sigterm()
    since = checkpoint()
    expect try_start(flags("1001", folder: "dta")) == 2 and since.was_logged("--new-register")

    expect try_start(flags("1001")) is none
    reconnect_all()
    expect send("ann", "ISSUE b 20.00 Bolt").starts_with("OK 1002 ")
  })
}

test "a folder without a register only gets one when that's asked for" {
  with_server(() => {
    remove_data()
    match each(
      "no files",
      "other files",
      "empty files",
      "one empty file",
      "a log that ends before its first record",
    ) {
      "no files" => {}
      "other files" => write_file("data/notes.txt", "not a register")
      "empty files" => for path in data_files[..2] { write_file(path, "") }
      "one empty file" => write_file(data_files[each(0, 1)], "")
      else => {
        start(new_register_flags())
        kill()
        log = read_file_bytes(data_files[0]) else panic("there's a log")
        write_file(data_files[0], log[..=(log.find_bytes("\n\n") else panic("it has a heading"))])
      }
    }

    before = copy_data()
    for setting in ["DATA_THERE=0", "DATA_THERE=1", "DATA_THERE=0"] {
      since = checkpoint()
      expect try_start(flags("1001") + [setting]) == 2 and since.was_logged("--new-register")
      expect copy_data() == before
    }

    expect try_start(new_register_flags()) is none
    reconnect_all()
    expect send("ann", "ISSUE a 10.00 Acme").starts_with("OK 1001 ")
  })
}

test "a register is never begun over another, even one with no cheques" {
  with_server(() => {
    remove_data()
    expect try_start(new_register_flags()) is none
    reconnect_all()
    count = each(0, 1)
    if count == 1 {
      expect send("ann", "ISSUE a 10.00 Acme").starts_with("OK 1001 ")
    }

    download = send("auditor", "AUDIT")
    stop(each(Stop.all))
    before = copy_data()
    expect try_start(flags(each("1001", "7")) + ["--new-register"]) == 2 and copy_data() == before

    expect try_start(flags("1001")) is none
    reconnect_all()
    expect send("auditor", "AUDIT") == download
    expect send("ann", "ISSUE b 20.00 Bolt").starts_with("OK {1001 + count} ")
  })
}

test "DATA_THERE=1 refuses an empty folder, even when a register is asked for" {
  with_server(() => {
    remove_data()
    since = checkpoint()
    expect try_start(new_register_flags() + ["DATA_THERE=1"]) == 2
    expect since.was_logged("DATA_THERE") and copy_data() == [none, none, none]
  })
}

test "whatever fails in the first start, repeating it leaves a register that opens" {
  with_server(() => {
    remove_data()
    since = checkpoint()

    // This repeats a start that fails, which is refused if the register had been saved by then.
    simulate(() => start(new_register_flags()))
    expect not since.exit_codes().has(4)

    start(flags("1001"))
    reconnect_all()
    expect send("ann", "ISSUE a 10.00 Acme").starts_with("OK 1001 ")
  })
}

// ## A damaged register

test "the server won't start on data that it can tell is damaged or missing" {
  with_server(() => {
    for payee in ["Acme", "Bolt", "Cork"] {
      expect send("ann", "ISSUE {payee.lower_ascii()} 1.00 {payee}").starts_with("OK ")
    }

    (harm, how, exit_code) = each(
      ("changed", Stop.kill, 4),
      ("changed", Stop.shutdown, 4),
      ("cut", Stop.shutdown, 4),
      ("missing", Stop.shutdown, 2),
    )
    stop(how)
    match harm {
      "changed" => damage("Bolt", (contents, at) => contents[at] ^= 1)
      "cut" => damage("Bolt", (contents, at) => contents.truncate(at))
      else => put_back([none, none, none])
    }

    since = checkpoint()
    start(["DATA_THERE=1"])
    expect since.exit_codes() == [exit_code]
  })
}

test "a damaged register isn't begun again" {
  with_server(() => {
    expect send("ann", "ISSUE a 10.00 Acme").starts_with("OK 1001 ")
    send_sigterm()
    damage("Acme", (contents, at) => contents[at] ^= 1)
    before = copy_data()
    expect try_start(new_register_flags()) == 2 and copy_data() == before
    expect try_start(flags("1001")) == 4
  })
}

test "a register that lacks one of its files is neither opened nor begun again" {
  with_server(() => {
    send_all("ann", ["ISSUE a 5.00 Acme", "SPOILED 1001", "NOTE 1001 Jam"])
    stop(each(Stop.shutdown, :kill))
    whole = copy_data()
    remove_file(data_files[each(0, 1)])
    part = copy_data()

    since = checkpoint()
    expect try_start(flags("1001")) == 4 and not since.was_logged("no register")
    expect since.was_logged("part of the register is missing")
      and since.was_logged("Keep the folder")
    expect try_start(new_register_flags()) == 2 and copy_data() == part

    put_back(whole)
    expect try_start(flags("1001")) is none
    reconnect_all()
    expect audit_rows().map(row => "{row.number} {row.fate} {row.note}") == ["1001 voided Jam"]
  })
}

type Harm = kept | removed | renamed | emptied | zeroed

fn harm_file(path: Str, harm: Harm) {
  contents = read_file_bytes(path) else panic("a register has both files")
  match harm {
    :kept => {}
    :removed => remove_file(path)
    :renamed => {
      remove_file(path)
      write_file("{path}.old", contents)
    }
    :emptied => write_file(path, "")
    :zeroed => write_file(path, List.filled(contents.size, u8(0)))
  }
}

test "whatever became of each file, a folder with anything left of a register isn't called empty" {
  with_server(() => {
    send_all("ann", ["ISSUE a 5.00 Acme"])
    stop(each(Stop.shutdown, :kill))
    harms = [each(Harm.all), each(Harm.all)]
    if harms.all(harm => harm is :removed | :emptied) { return }
    for index, harm in harms { harm_file(data_files[index], harm) }

    left = copy_data()
    expect try_start(new_register_flags()) == 2 and copy_data() == left
    if try_start(flags("1001")) is some(exit_code) {
      expect exit_code == 4 and copy_data() == left
    } else {
      reconnect_all()
      expect audit() == ["1001 pending ann a"]
    }
  })
}
