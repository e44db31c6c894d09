# Cheque Run Printer
A TCP server for clerks who print cheques on pre-numbered stock. It issues the numbers in strict sequence, writes each amount in words, keeps every number's fate on disk, and gives the auditor a statement for each month that's closed.

## Running it
    stet build
    export TERMINAL_TOKENS=desk1:change-me-0123456789 AUDITOR_TOKENS=ida:change-me-9876543210
    tmp/main --listen 127.0.0.1:9000 --data data --first-number 1001 --new-register

- Each variable has `name:token` pairs, with commas between them. Give each terminal a name of its own, and a random token of at least 16 bytes. Nothing is encrypted, so use a network that you trust, or a tunnel.
- A name that's repeated in `TERMINAL_TOKENS` stops the start (exit code 2). **Two desks that share one token still can't be told apart,** so the same `ISSUE` line from both gets the same number.
- `--first-number` is the number on the stock's first sheet, and has to be the same at every start.
- Give `--new-register` at the first start only. Without it, a folder that's missing or has no register stops the start (exit code 2), and nothing is made. With it, a folder that has a register does, even one that's damaged or has no cheques yet.
- A register is two files, `state_machine.0` and `state_machine.1`, and either may be the one with the cheques. If one is missing, a start says so and stops (exit code 4, or 2 with `--new-register`), and changes nothing. **Keep that folder,** and put back the other file from the same copy.
- `DATA_THERE=1` refuses a missing or empty folder even with `--new-register`.
- Stop it with SIGTERM before an upgrade. After a crash or a kill, a new build refuses to start (exit code 2) until the old one has been started and stopped that way. A register from before `NOTE` existed opens with no notes, and one from before `CLOSE` with everything in its open period. Back it up first, since those older builds refuse (exit code 4) what this one saves.
- The register is kept in memory, at about 700 bytes a cheque, however many statements list it, and up to about 350 more for a note. The limit is `STET_MEMORY`, or else the container's or the machine's, and should be at least `32M`. When that's nearly full, orders, reports, notes and closes get `ERR unavailable` until you restart with more, and downloads still work.
- If the register leaves too little of the limit to serve it, a start stops (exit code 2), says how much to give `STET_MEMORY` and loses nothing. One that filled up under a limit still starts under it. The register is loaded before that check, so a container that's smaller than the register kills the server first.
- A download that has begun goes on to its end and needs no more memory, whatever is refused meanwhile because memory is full or the disk is full or failing. While the disk's syncs are failing, a new one may get `ERR unavailable`.

## Month end
A *period* has all that the register took since the previous close, or since it began. The cut-off is the close itself, never the clock, so a cheque that's issued on 1 November before October is closed belongs to October.

**A close can't be undone,** and nor can its name be changed. Months only go forward, so one that you skip can never be closed.

1. From a terminal, send `STATEMENT open` to find what's pending, and report on each cheque whose fate you know. The rest don't stop a close, and are carried forward. Put a `NOTE` on each void that needs one, since a later note goes on a later statement.
2. Check `TOTALS open`. Both give what a close at this moment would, so have the other desks pause if you want just those figures.
3. Check the month's name against `MONTHS`, and send `CLOSE 2026-10`. The reply is `OK 2026-10 closed`. If it's lost, send the same line again, which changes nothing.
4. The auditor downloads `STATEMENT 2026-10`, `TOTALS 2026-10` and `MONTHS`, and keeps them away from the server. That statement and those totals never change.
5. Take a backup, as below.

Orders, retries, reports and notes work as before on cheques of any period. If an October cheque is cancelled in November, October's statement still has it as it was, and November's has the void.

A statement lists, once each and in order, every number that was issued in the period, had its record changed in it, or was pending at its end. Its columns are `AUDIT`'s as they stood at the close, and then `was`: the fate at the previous close, or empty if it was issued in this period. A month that was closed before `NOTE` existed keeps the statement that it had, without `note`, `noted_by` and `noted_at`, so find `was` by its heading. The totals count and add up its rows:

| line | was | fate |
|-|-|-|
| `brought_forward` | pending | any |
| `issued` | empty | any |
| `printed` | empty or pending | printed |
| `voided` | empty or pending | voided |
| `carried_forward` | any | pending |
| `reversed` | printed | voided |

Brought forward plus issued equals printed plus voided plus carried forward, which the next period brings forward.

## Opening a download in a spreadsheet
A `'` is put before a cell that could run as a formula, and before one such as `0017` or `2027-01` that's written like a number. NOTES.md says just which. **That doesn't stop every change.** A file that's simply opened may show the reference `MAR12` or the note `3 May` as a date, `Müller` with the wrong letters, and `123456789.12` as `123456789.1`, and may be saved that way. So import it:
1. Save the header and the rows, without the `OK count` line, and keep that file as it is.
2. In Excel, choose Data, From Text/CSV. In LibreOffice Calc, opening the file brings up Text Import.
3. Set the encoding to UTF-8 (Excel's file origin 65001), since a download has no byte-order mark. Set the separator to a comma alone.
4. Import every column as text, `amount` included. In Excel, choose "Do not detect data types", and in Calc, select all the columns and set their type to Text.

Each cell then shows as it was sent, apart from any `'` that the download added. A spreadsheet won't add up text, so use `TOTALS`, or convert a copy of `amount` to numbers with two decimal places. These steps haven't been tried in a spreadsheet.

## Backups, and what to do after a restore
What a terminal was told survives a crash, a power failure, a full disk and a failed write, **as long as the disk keeps what it has saved.** The server refuses to start (exit code 4) if a record before the end of its log is damaged, or if the log was cut short after a clean stop. But a start can't detect these, even with `DATA_THERE=1`:
- An older copy of the data folder.
- A log whose end was lost or damaged after a crash or a kill. That looks like a write that the crash interrupted. The server may log that it removed some bytes, and may not.

It then starts without the later commands. **Unless a terminal stops it, it will issue the lost numbers again, a cheque whose void was lost is no longer void, a lost note can be replaced by another, and a month whose close was lost is open again.**

So after each sign-in, a terminal should send `SEEN` with the highest number that it has been given. If the register hasn't reached that number, the server logs the terminal's name, that number and its own next one, and halts. Until it's restarted, every well-formed order, report, note, close and `SEEN` from any terminal gets `ERR register_behind`, and changes nothing. Connections stay open, and signing in and the downloads still work.

A `SEEN` that gets `ERR unavailable`, as it may while the disk is failing, still counts and needn't be repeated. Its number is checked before any later request changes the register. One that's above the last is then logged and halts it, and any other holds nothing up.

`SEEN` has limits:
- It can't notice a lost report or note, since the register still has that cheque's number.
- **It can't notice a lost close, and one that's made again may give a different statement.**
- It can't notice a number that was issued again before any terminal spoke up, such as when a desk with a lower number signs in first and sends an order.
- **An order that was sent before the `SEEN` may still take its number,** even one that got `ERR unavailable`, since that may yet be saved. The `SEEN` then finds nothing wrong.
- It counts from when the server reads it, so send it straight after the sign-in. It waits behind an earlier request on its connection, and is never read if that one closes the connection.
- A restart ends the halt, whether or not anything was mended, and forgets a `SEEN` that hasn't been checked.
- The server takes a terminal's word. A mistyped number, or one from another register, halts it too.

To back up, stop the server with SIGTERM and copy the whole folder. Keep the auditor's downloads somewhere else. After a restore or an `ERR register_behind`, or whenever the disk is in doubt, do this before any clerk carries on:
1. Stop the server, and set aside any folder that you're replacing. Start the server with `--listen` on an address that the terminals don't use.
2. Send `AUDIT` and `MONTHS`. Find the highest number that was ever handed out, from the stock, the terminals, the latest download and any `SEEN` in the log. A terminal may hold a number whose sheet is still blank. Don't send `SEEN` yet, since a halt would refuse the repairs until you restart.
   Compare the months with the auditor's latest downloads and the clerks' own records. If a close is missing, do steps 3 to 5 for one period at a time, oldest first and the open one last, with just that period's numbers, reports and notes.
3. Issue each missing number up to that one, in order, and check the number in each reply. If you have its `ISSUE` line, send that with the same terminal's token, so that a late retry gets the same number. If you rebuild the line from a download, take off each `'` that the download added. If you have neither, send one such as `ISSUE lost-1003 0.00 Lost in a restore`, cancel it, stop any cheque with that number, and make sure that no terminal is still retrying its request.
4. Send each lost `PRINTED`, `SPOILED`, `CANCEL` and `NOTE` again, in the order they were made, including those for numbers that the register still had. A `PRINTED` that got `ERR already_voided` gets it again, and is recorded. If you copy a note from a download, take off any `'` that the download added.
5. If the period's close was lost, send its `CLOSE` again before you repair anything later. This can't be undone either, so first compare `STATEMENT open` and `TOTALS open` with the auditor's copies of that month.
6. Send `SEEN` with each terminal's highest number. Each has to get `OK`. If one doesn't, restart and go back to step 2.
7. Check a new download against the paper, and restart on the usual address. Tell the auditor, since these steps are on the trail with the time of the repair. A month that was closed again has those times in its statement, and may have other terminals, rows or columns, so the auditor should keep the copy that was signed off beside the new one.

## The protocol
A request is one line of UTF-8, and the reply is `OK …` or `ERR reason`. Here `>` marks what the terminal sends.

    > TERMINAL change-me-0123456789
    OK
    > ISSUE inv-17 3000.00 Acme Paper Ltd
    OK 1001 Three thousand dollars and zero cents
    > SPOILED 1001
    OK 1001 voided
    > ISSUE inv-17b 3000.00 Acme Paper Ltd
    OK 1002 Three thousand dollars and zero cents
    > PRINTED 1002
    OK 1002 printed
    > NOTE 1001 Jammed in the printer, replaced by 1002
    OK 1001 noted

| Request | What it does | Its refusals |
|-|-|-|
| `TERMINAL token`, `AUDITOR token` | Signs in, as the first line | `bad_token`, `try_later` |
| `ISSUE reference amount payee` | Gives the next number, and the amount in words | `bad_reference`, `bad_amount`, `amount_too_large`, `bad_payee`, `reference_reused`, `already_printed`, `already_voided` |
| `PRINTED number` | Confirms a pending cheque. For a void, it records the printing and is refused, so don't mail that sheet | `unknown_number`, `already_voided` |
| `SPOILED number` | Voids a pending cheque | `unknown_number`, `already_printed` |
| `CANCEL number` | Voids a pending or printed cheque | `unknown_number` |
| `NOTE number text` | Says why a cheque was voided. **A note can't be corrected** | `unknown_number`, `bad_note`, `not_voided`, `already_noted` |
| `SEEN number` | Answers `OK` if the register has that number, whatever its fate, and halts the register if it's above the last | `unknown_number`, `register_behind` |
| `AUDIT` | Sends `OK count`, a CSV header, and that many rows: every number with its fate, and who did what when. The last three columns are `note`, `noted_by` and `noted_at` | |
| `CLOSE month` | Ends the open period, names it and begins the next | `bad_month`, `wrong_month` |
| `STATEMENT month`, `STATEMENT open` | Sends that period's statement, in the same way as `AUDIT` | `bad_month`, `unknown_month` |
| `TOTALS month`, `TOTALS open` | Sends its six totals, as `line,count,amount` | `bad_month`, `unknown_month` |
| `MONTHS` | Sends the closes in order, as `month,first_number,last_number,closed_by,closed_at`. The numbers are those issued in the period, and are empty if there were none | |

- An amount is from `0.00` to `999999999.99`, always with both places. A payee has up to 200 bytes.
- A reference is up to 64 ASCII characters with no space, and the terminal makes up a new one for each cheque. If a reply is lost, send the same line again. It gets the same number while that's pending, and never a second one. The three reports are safe to repeat too.
- A note has a payee's limits, and any terminal may send it. A void takes one note, which can't be changed or removed, so check the number and the text first. The same text again gets the same `OK`, and any other gets `ERR already_noted`.
- A month is `YYYY-MM`. To be closed, it has to be after the last one closed, and not after the server's current month in UTC. Repeating any closed month gets the same `OK`.
- While the register is halted, orders, reports, notes and closes get `ERR register_behind` too.
- An auditor can only ask for the four downloads, and gets `ERR forbidden` for the rest.
- Any other line gets `ERR bad_request`. `ERR unavailable` means that the request may or may not have been saved, so send it again later. The connection closes after either, and after a failed sign-in.

## What's proved
**The register** (src/register.stet, src/cheque.stet, src/proofs/snapshot.stet)
- The numbers run on from the first, with no gap and no repeat. A new order always gets the next one. An order with a reference that the same terminal has used before never uses a number.
- A retry of a pending order gets the same cheque. An order is never answered with a number that's void, printed or another terminal's.
- No command drops a cheque or rewrites its record, and a void stays void.
- A report (`PRINTED`, `SPOILED` or `CANCEL`) is taken exactly when the number was issued, unless it would spoil a good printed cheque. It changes no other cheque, and one that isn't taken changes nothing.
- A cheque's first `PRINTED` is recorded with its terminal and time, even if the cheque is void.
- The report that voids a cheque is recorded with its reason, terminal and time, and no later report replaces those. Voiding a cheque never marks it as printed.
- A note is taken exactly when the cheque is void and has no note with another text. The first is recorded with its own text, terminal and time, and no command removes or rewrites it.
- A note changes nothing else on that cheque or any other, and uses no number. One that's refused changes nothing.
- A snapshot's rows load as the same register, with its closes. Turning them into bytes and back is only tested.

**Closes and the books** (src/closes.stet, src/register.stet, src/statement.stet, src/totals.stet, src/listing.stet)
- `CLOSE` takes a new month exactly when it's after every closed month, and isn't in the future. That no other request closes a month is only tested.
- A repeated or refused close changes nothing, and no command undoes or rewrites a close.
- No command changes which numbers a closed month's statement lists, what its rows say or its totals. That the CSV is then the same to the byte is only tested.
- A statement lists just the numbers that were issued or changed in its period, or were pending at its end. Each number has an empty `was` in exactly one statement. The last statement to list it, counting the open one, shows every change that it has had.
- A note shows from the period in which it was taken, and changes no period's totals.
- A month keeps the columns that it was closed with, and every new close has those for notes. That an older build's closes are read as having none is only tested.
- In count and amount, brought forward plus issued equals printed plus voided plus carried forward, which the next period brings forward. Each total is an exact sum of rows of the statement. That those are the rows in the table under "Month end" is only tested.

**Requests** (src/protocol.stet, src/talk.stet, src/engine.stet)
- The register is given just what the line says: its reference, its payee and its amount to the cent, its number and its report or note, or its month. Nothing else sends it a command.
- An amount above 999,999,999.99 is refused before it reaches the register, and no other is called too large.
- A well-formed request is never refused as malformed, unless its payee or its note has no visible letter or digit. Which payees, notes and references are allowed, and how long a line may be, are only tested.
- Once the register takes an order or a report, the reply gives the number of the cheque that it answered with, and that cheque's words or fate. But `PRINTED` for a void always gets `ERR already_voided`, once it's saved.
- Once the register takes a note or a close, the reply confirms that number or month.
- That a request which is refused, or can't be saved, gets its `ERR` and never an `OK` is only tested.

**`SEEN` and halts** (src/engine.stet, src/halt.stet)
- `SEEN` never sends the register a command. It's only accepted for a number that the register has, and not if it finds a halt.
- A terminal's `SEEN` is kept until it has been checked, whatever its answer. The check begins a halt exactly when one of those that are kept is above the last number issued. Nothing else begins one.
- The halt has begun by the time that the terminal is told. An order, a report, a note or a close isn't run if it finds a halt, nor while a `SEEN` that it finds is unchecked.
- That every terminal finds the same halt and the same unchecked `SEEN`s, until a restart and no longer, is only tested.

**The words** (src/words.stet)
- For every amount from zero to the maximum, the text reads back as exactly that amount, with "dollars" and "cents" and no word out of place.
- Zero cents is written out, and an exact thousand ends in "thousand dollars and zero cents", or the same with "million".
- The proof's reader ignores capitals and hyphens, and uses the code's own table of words. So those, and each word's spelling and value, are only tested, against a second version.

**The downloads** (src/download.stet, src/listing.stet)
- A download is read in pieces, and shows the register as it was at its start, whatever commands run between them.
- An `AUDIT` that finishes is the count, a header, and then every number once, in order. Read as CSV, each row has its own cheque's fate, amount, payee, reference and note, and who did what when.
- A statement has the same form, with just its own numbers. Each row shows the cheque as it stood at the end of the period that was asked for, and its fate at the close before. A month that was closed before `NOTE` existed has no cells for a note.
- `TOTALS` gives the totals of the period that was asked for.
- `MONTHS` has each close once, in order, with its terminal, its time and just the numbers that were issued in its period.
- In all of these, a cell has its exact text once any `'` that was added for a spreadsheet is taken off. Which cells get a `'`, the headings and the format of a time are only tested.

**Starting** (src/main.stet, src/data_folder.stet)
- Without `--new-register`, the folder is only opened if a register was found there. With it, only if no part of one was. Nothing stops the folder from being changed after that check.
- Finding a register, or part of one, is only tested.
- The server only listens once the runtime has found some memory to spare. That it's enough for the downloads is only tested.

**Signing in** (src/sign_in.stet, src/talk.stet)
- A caller reaches the register only after the library has accepted its token for that role. Until then, the connection's handler sends it nothing but one of three fixed `ERR` lines.
- Only a terminal can change the register, and the change goes under its own name.

**Where the proofs stop.** They're about one request, command or download at a time. They take it that the `server/state_machine` library runs each command once on this register, one at a time, saves it and returns its answer, that it never undoes one which a download has seen, and that the listener delivers what it's given. They say nothing of a disk that loses what it saved, or of memory that runs out.

## What's only tested
- That the library is started with these rules, that each list of tokens goes to its own role, and that a signed-in terminal isn't turned away.
- That terminals which act at once get replies that fit some order of their requests, notes, closes and statements included.
- That an order can't get ahead of a `SEEN` that's being answered or couldn't be, that a `SEEN` isn't refused without cause, and what a halt logs.
- That what a terminal was told survives a crash, a power failure, a full disk or a failed write, within the limits under "Backups".
- That damaged or missing data stops a start where that section says so, and that its steps bring back lost numbers, voids, notes and closes.
- That a register from before `CLOSE` existed opens, with everything in its open period.
- That a register from before `NOTE` existed opens with no notes, and gives its closed months' statements as it did, to the byte.
- That the time of a cheque, a note or a close is the time of its request.
- That a terminal's name can't be listed twice.
- Reading the sign-in line, comparing tokens, and that no token reaches the log, the disk or a download.
- That a register which fills the memory can still be downloaded, and loads again after a restart.
- That a download goes on, with the server inside its memory limit, while orders are refused or the disk fails.
- Size: 500,000 cheques with the longest payees and references took 330 MB, or 500 MB with the longest note on each, and up to about two seconds each to load and to download. `TOTALS` took 0.15 s, during which other requests wait. 100,000 short cheques with ten years of closes took under 40 MB.

## What's checked as it runs
- A snapshot's cheques have to be in sequence, with one for each request, and their periods have to fit its closes, whose months have to be in order.
- Each amount, payee, reference and note that's read from disk has to be within its limits, and only a void may have a note.
- `--first-number` has to be the register's own.
