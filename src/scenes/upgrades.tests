// Registers that older builds saved.
import codec
import server/scenarios { send_sigterm, start }
import /src/rows { ChequeRow }
import ./helpers/books { audit_rows, download_rows, months, statement_rows, totals }
import ./helpers/disk { put_back, restore }
import ./helpers/server { Stop, in_january, restart, send, send_all, stop_and_restart }

with scenarios

fn from_hex(lines: Str) -> List<u8> {
  codec.from_hex(lines.replace("\n", "")) else panic("it's hex")
}

// The library writes to one of two files at a time, and leaves this in the other.
fn unused_log() -> List<u8> { concat(["\n", "-".repeat(62), "\n"]) }

// The log that the last build without closes left at a clean stop, after two orders and a printing.
const log_before_closes = """
  0a0a0a0a0a0a0a0a0a0a0a0a0a0a0a0a0a0a0a0a0a0a0a0a0a0a0a0a0a0a0a0a0a0a0a0a0a0a0a0a0a0a0a0a0a
  0a31333430303131303537202332203232330a0a3138303034363536353820302052c1b81a19e903c105c585de
  4abb63766bc38f51e282ad42bf981e1d73067478640643616e6e83cc391ba95ec219e80341614441636d6519e9
  0382ad42bf981eda66067478640643616e6ee0c105c585de4abb63766bc38f51e2e083cc391ba95ec219d00741
  6244426f6c7419ea0382ad42bf981e4b7d067478640643616e6ee00a0a323138343231333439362031200a
  """

test "a register from before there were closes opens with everything in its open period" {
  in_january(() => {
    restore([unused_log(), from_hex(log_before_closes), none])

    expect download_rows("AUDIT").map(cells => cells.join(",")) == [
      "1001,printed,10.00,Acme,a,ann,2027-01-07T10:39:25.693658Z,ann,2027-01-07T10:39:25.696797Z,,,,,,",
      "1002,pending,20.00,Bolt,b,ann,2027-01-07T10:39:25.699403Z,,,,,,,,",
    ]
    expect months().is_empty()
    expect send("ann", "CLOSE 2026-12") == "OK 2026-12 closed"
    expect totals("2026-12") == [
      "brought_forward,0,0.00", "issued,2,30.00", "printed,1,10.00", "voided,0,0.00",
      "carried_forward,1,20.00", "reversed,0,0.00",
    ]
  })
}

// What the last build without notes left after `ISSUE a 10.00 Acme`, `SPOILED 1001` and
// `CLOSE 2026-10`: at a clean stop, and at a kill. Then the statement that it gave.
const snapshot_before_notes = """
  0a0a0a0a0a0a0a0a0a0a0a0a0a0a0a0a0a0a0a0a0a0a0a0a0a0a0a0a0a0a0a0a0a0a0a0a0a0a0a0a0a0a0a0a0a
  0a31353532383130343337202332203232300a0a38313131333237323520302052c1b81a19e903c1e81c82c60d
  7fd082ad42bf981e0dab92107a640643616e6e47323032362d3130c105c588ad03de4abb63766b4d82c38f51e2
  c9ef00e083cc391ba95ec219e80341614441636d6519e9030082ad42bf981eaba692107a640643616e6e82c60d
  baa682ad42bf981eafa992107a640643616e6ec0fb4aaf000a0a323138343231333439362031200a
  """

const commands_before_notes = """
  0a323138343231333439362031200a0a313535313937333339382031352052c1b81a19e9030a0a313433383732
  3435323020333820546275696c64c60264423bde8ae00a0a33373533303832393636203338204382c60d9bea82
  ad42bf981eaba692107a640643616e6ec10d9e83cc391ba95ec219e80341614441636d650a0a32373134353632
  33383720313237204382c60d9bea82ad42bf981eafa992107a640643616e6ec236e119e903c151e2c0fb4aaf0a
  0a3232333932373630303420313830204382c60d9bea82ad42bf981e0dab92107a640643616e6ec1e81c473230
  32362d31300a
  """

const statement_before_notes = """
  OK 1
  number,fate,amount,payee,reference,issued_by,issued_at,printed_by,printed_at,void_reason,voided_by,voided_at,was
  1001,voided,10.00,Acme,a,ann,2027-01-07T12:34:47.098027Z,,,spoiled,ann,2027-01-07T12:34:47.098799Z,
  """

test "a month that was closed before there were notes keeps its statement to the byte" {
  in_january(() => {
    send_sigterm()
    if each(false, true) {
      put_back([unused_log(), from_hex(snapshot_before_notes), none])
    } else {
      put_back([from_hex(commands_before_notes), unused_log(), none])
      start(["DATA_NEW_RULES=1"])
    }

    restart()
    expect send("auditor", "STATEMENT 2026-10") == statement_before_notes
    expect audit_rows()[0].has_no_note()

    // A close that's repeated gains no columns, and a new one has them even with no note in it.
    send_all("bob", ["CLOSE 2026-10", "CLOSE 2026-11", "NOTE 1001 =Jam", "CLOSE 2026-12"])
    for how in [Stop.kill, :shutdown] {
      stop_and_restart(how)
      expect send("auditor", "STATEMENT 2026-10") == statement_before_notes
      expect send("auditor", "STATEMENT 2026-11").ends_with(",note,noted_by,noted_at,was")
      expect statement_rows("2026-12") == [ChequeRow { ..audit_rows()[0], was: "voided" }]
    }
  })
}
