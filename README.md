# Cheque Run Printer
This is a server for a small firm whose clerks print cheques on pre-numbered stock. A clerk's terminal connects over TCP and names a payee and an amount. The server answers with the next cheque number and the amount in words, and the terminal then reports whether the cheque printed or was spoiled. The server keeps every number and its fate on disk, in the *register*, and gives the auditor a statement for each month.

This page has an example, the [requests](#requests), [what's proved](#whats-proved), [what's only tested](#whats-only-tested) and the steps for [running a real register](#running-a-real-register).

## From a cheque to a statement
Build the server, and start a practice register whose first cheque is 1001. The two variables give a name and a token to one terminal and one auditor.

```sh
stet build
export TERMINAL_TOKENS=ann:change-me-0123456789 AUDITOR_TOKENS=ida:change-me-9876543210
tmp/main --listen 127.0.0.1:9000 --data tmp/practice --first-number 1001 --new-register
```

Once it says `listening on`, open bash in another window, in the same folder. Sign in as the terminal, issue a cheque, confirm that it printed and close the month. The comments show the replies.

```bash
ask() { echo "$1" >&3; read -r reply <&3; echo "$reply"; }
exec 3<>/dev/tcp/127.0.0.1/9000
ask 'TERMINAL change-me-0123456789'        # OK
ask 'ISSUE inv-17 3000.00 Acme Paper Ltd'  # OK 1001 Three thousand dollars and zero cents
ask 'PRINTED 1001'                         # OK 1001 printed
ask 'CLOSE 2026-12'                        # OK 2026-12 closed
```

Then sign in as the auditor, and save that month's statement. The reply counts the rows, which follow it after a CSV header.

```bash
exec 3<>/dev/tcp/127.0.0.1/9000
ask 'AUDITOR change-me-9876543210'         # OK
ask 'STATEMENT 2026-12'                    # OK 1
head -n $((${reply#OK } + 1)) <&3 > tmp/2026-12.csv
```

The file tmp/2026-12.csv now has the header and a row that begins `1001,printed,3000.00,Acme Paper Ltd,inv-17,ann,`. Stop the server with Ctrl-C. To start it again on the same register, leave out `--new-register`.

## Requests
A request is one line of UTF-8, and its reply is `OK …` or `ERR reason`.

| Request | What it does | Its refusals |
|-|-|-|
| `TERMINAL token`, `AUDITOR token` | Signs in, as the first line | `bad_token`, `try_later` |
| `ISSUE reference amount payee` | Gives the next number, and the amount in words | `bad_reference`, `bad_amount`, `amount_too_large`, `bad_payee`, `reference_reused`, `already_printed`, `already_voided` |
| `PRINTED number` | Confirms a pending cheque. For a void, it records the printing and is refused, so don't mail that sheet | `unknown_number`, `already_voided` |
| `SPOILED number` | Voids a pending cheque, and answers `OK number voided` | `unknown_number`, `already_printed` |
| `CANCEL number` | Voids a pending or printed cheque, with the same answer | `unknown_number` |
| `NOTE number text` | Says why a cheque was voided, and answers `OK number noted` | `unknown_number`, `bad_note`, `not_voided`, `already_noted` |
| `CLOSE month` | Ends the open period, and names it | `bad_month`, `wrong_month` |
| `SEEN number` | Answers `OK` if the register has that number, and [halts it](#if-the-register-has-lost-something) if that's above the last | `unknown_number`, `register_behind` |
| `AUDIT` | Downloads every number with its fate, and who did what when. The last three columns are `note`, `noted_by` and `noted_at` | |
| `STATEMENT month`, `STATEMENT open` | Downloads that period's [statement](#month-end) | `bad_month`, `unknown_month` |
| `TOTALS month`, `TOTALS open` | Downloads its six totals, as `line,count,amount` | `bad_month`, `unknown_month` |
| `MONTHS` | Downloads the closes in order, as `month,first_number,last_number,closed_by,closed_at`. The numbers are those issued in the period, and are empty if there were none | |

- An `ISSUE` is called an *order*, and `PRINTED`, `SPOILED` and `CANCEL` are *reports*. Those, notes and closes are the *changes*.
- An amount is from `0.00` to `999999999.99`, always with both places. A payee or a note has up to 200 bytes.
- A reference is up to 64 ASCII characters with no space, and the terminal makes up a new one for each cheque.
- If the reply to a change is lost, send the same line again. An order gets the same number while that's pending, and never a second one.
- **A void takes one note, which can't be corrected or removed.** Any terminal may send it, and any other text after that gets `ERR already_noted`.
- A month is written `YYYY-MM`. To be closed, it has to be after the last one closed, and not after the current month in UTC. Repeating any closed month gets `OK`.
- A download is `OK count`, a CSV header and that many rows, and shows the register at one moment. Terminals may ask for one too. An auditor gets `ERR forbidden` for anything else.
- Any other line gets `ERR bad_request`. `ERR unavailable` means that the request may or may not have been saved, so send it again later. The connection closes after either, and after a failed sign-in.

[NOTES.md](NOTES.md) has the finer rules.

## What's proved
`stet prove` checks these for every input.

**The register**
- The numbers run on from the first, with no gap and no repeat, and a new order always gets the next one.
- An order whose terminal has used its reference before never uses a number, and a retry of a pending order gets the same cheque. No order is given a number that's void, printed or another terminal's.
- No change drops a cheque or rewrites its record, and a void stays void.
- A report is taken exactly when its number was issued, unless it would spoil a cheque that's printed and isn't void. A cheque's first printing is recorded with its terminal and time, even if it's void, and its voiding with the reason too.
- A note is taken exactly when the cheque is void and has no other note. It's recorded with its text, terminal and time, and changes no total.
- A report or a note changes no other cheque, and one that isn't taken changes nothing.
- A snapshot's rows load as the same register.

**The words**
- From zero to the maximum, the words read back as exactly the amount, with none out of place. Zero cents is written out, and an exact thousand or million has nothing between that word and "dollars".
- That proof ignores capitals and hyphens, and uses the code's own table of words. So those, and each word's spelling and value, are only tested.

**The books**
- `CLOSE` takes a new month exactly when it's after every closed month and isn't in the future. A repeated or refused close changes nothing.
- No change undoes a close, or alters a closed month's rows, columns or totals.
- A statement lists just the numbers that were issued or changed in its period, or were pending at its end. Each number is new in exactly one, and the last to list it, counting the open one, shows all its changes.
- The totals are exact sums of a statement's rows. In count and amount, brought forward plus issued equals printed plus voided plus carried forward, which the next period brings forward.
- A download that finishes has its count, its header and each of its rows once, in order, and shows the register as it was when it began. A statement shows each cheque as it stood at the period's end, and `MONTHS` has just the numbers that each period issued. Read as CSV, each cell has its exact text, once any `'` that was added for a spreadsheet is taken off.

**Requests**
- A caller reaches the register only after its token has been accepted for its role, and until then its handler sends it only one of three fixed `ERR` lines. Only a terminal can make a change, under its own name.
- The register is given just what a line says, once, and nothing else sends it a change.
- An amount above the maximum is refused, and no other is called too large. A well-formed request isn't refused as malformed, unless its payee or its note has no visible letter or digit.
- Once the register takes a change, the reply gives that cheque's number, with its words or its fate for an order or a report, or else that month. But `PRINTED` for a void gets `ERR already_voided`.

**`SEEN` and starts**
- `SEEN` never changes the register. It's only accepted for a number that the register has, and not if it finds a halt.
- A terminal's `SEEN` is kept until it has been checked. That check begins a halt exactly when one is above the last number, and does so before the terminal is told. Nothing else begins one. A change isn't run if it finds a halt, nor while a `SEEN` that it finds is unchecked.
- A folder is opened only if a register was found there, or with `--new-register`, only if no part of one was. Nothing stops the folder from being changed after that check.
- The server only listens once the runtime has found some memory to spare.

**What the proofs take on trust.** They're about one request, change or download at a time. They take it that the `server/state_machine` library runs each change once on this register, one at a time, saves it and returns its answer, and that it never undoes one which a download has seen. They take it that the listener delivers what it's given. They say nothing of a disk that loses what it saved, or of memory that runs out.

## What's only tested
`stet test --scripts` tries these on a simulated machine, or on the built server.
- **Races.** Terminals that act at once get replies that fit some order of their requests. They all find the same halt and unchecked `SEEN`s until a restart, and an order can't get ahead of a `SEEN`.
- **Faults.** What a terminal was told survives a crash, a power failure, a full disk or a failed write. Damaged or missing data stops a start where this page says so, and the steps for a restore work.
- **Refusals.** A request that's refused, or can't be saved, gets its `ERR` and never an `OK`. A signed-in terminal or a `SEEN` isn't refused without cause, and only `CLOSE` closes a month.
- **Input.** The limits on lines, payees, notes and references are only tested. So are reading the sign-in line, comparing tokens, giving each list of tokens its own role and refusing a repeated name.
- **Output.** The headings, the times, which cells get a `'`, which rows each total counts and what a halt logs are only tested. So is that a closed month's CSV stays the same to the byte, and that no token reaches the log, the disk or a download.
- **Files.** The library is started with these rules, a register or part of one is found, and a snapshot's rows turn into bytes and back. Older registers open as this page says.
- **Memory.** A register that fills the memory can be downloaded, and loads again. A server that listens has room for its downloads, and they go on within the limit while orders are refused.

The server also checks a register as it loads it. The first number has to be the one that was given, the cheques and closes have to be in order and fit together, no order may have two cheques, and each amount and text has to be within its limits. Only a void may have a note.

## Running a real register
### Starting and stopping
- Each of the two variables has `name:token` pairs, with commas between them. Give each terminal its own name, and a random token of at least 16 bytes. **Two desks that share a token can't be told apart,** so the same `ISSUE` line from both gets the same number.
- Nothing is encrypted, so use a network that you trust, or a tunnel.
- `--first-number` is the number on the stock's first sheet, and has to be the same at every start.
- Give `--new-register` at the first start only. Without it, a start refuses a folder that has no register, and makes nothing. With it, a start refuses a folder that has one, even if that's damaged or has no cheques. `DATA_THERE=1` refuses a missing or empty folder even with the flag.
- **Don't move or replace the data folder while the server runs.** Orders may get `OK` for a moment and be only in the moved folder, so their numbers could be given again.
- To back up, stop the server with SIGTERM and copy the whole folder. Keep the auditor's downloads somewhere else.
- To upgrade, stop it with SIGTERM and back up, since a build from before `NOTE` refuses what this one saves. After a crash or a kill, a new build won't start until the old one has been started and stopped that way. A register from before `NOTE` opens with no notes, and one from before `CLOSE` with everything in its open period.

| Exit code | Why a start stopped |
|-|-|
| 2 | A setting is wrong, a terminal's name is repeated, the folder doesn't suit the flags, there's too little memory or the old build wasn't stopped cleanly |
| 3 | Another server is using the folder |
| 4 | The register is damaged, or a later build saved it |
| 1 | Anything else, such as a port that's taken |

A register is two files, `state_machine.0` and `state_machine.1`, and either may hold the cheques. If one is missing, a start says so and changes nothing (exit code 4, or 2 with `--new-register`). **Keep that folder,** and put back the other file from the same copy.

### Memory
The register is kept in memory, at about 700 bytes a cheque and up to 350 more for a note. 500,000 of the longest cheques took 330 MB, or 500 MB with notes, and up to two seconds to load or download. `TOTALS` on those held up other requests for 0.15 s.

The limit is `STET_MEMORY`, or else the container's or the machine's, and should be at least `32M`. When that's nearly full, changes get `ERR unavailable` until you restart with more, and downloads still work. One that has begun goes on to its end even if the disk fills or fails, but a new one may get `ERR unavailable` while syncs are failing.

A register that filled up under a limit still starts under it. Under too small a limit, a start loses nothing, and says how much to give. But it loads the register first, so a container that's smaller than the register kills the server before that.

### Month end
A *period* has all that the register took since the previous close. The cut-off is the close and never the clock, so a cheque that's issued on 1 November before October is closed belongs to October.

**A close can't be undone or renamed.** Months only go forward, so one that you skip can never be closed.

1. From a terminal, send `STATEMENT open`, and report on each pending cheque whose fate you know. The rest are carried forward. Put a `NOTE` on each void that needs one, since a later note goes on a later statement.
2. Check `TOTALS open`. Both give what a close at this moment would, so have the other desks pause if you want just those figures.
3. Check the month's name against `MONTHS`, and send `CLOSE 2026-10`.
4. Have the auditor download `STATEMENT 2026-10`, `TOTALS 2026-10` and `MONTHS`, and keep them away from the server. That statement and those totals never change.
5. Take a backup.

A close doesn't stop later changes to its cheques. If an October cheque is cancelled in November, October's statement still has it as it was, and November's has the void.

A statement's columns are `AUDIT`'s as they stood at the close, and then `was`, which is the fate at the previous close, or empty for a new cheque. A month that was closed before `NOTE` existed has no `note`, `noted_by` or `noted_at`, so find `was` by its heading. Each total counts and adds up these rows:

| line | was | fate |
|-|-|-|
| `brought_forward` | pending | any |
| `issued` | empty | any |
| `printed` | empty or pending | printed |
| `voided` | empty or pending | voided |
| `carried_forward` | any | pending |
| `reversed` | printed | voided |

### Importing a download into a spreadsheet
A download puts a `'` before a cell that could run as a formula, or that's written like a number, such as `0017`. **That doesn't stop every change.** A file that's simply opened may show `MAR12` or `3 May` as a date, `Müller` with the wrong letters and `123456789.12` as `123456789.1`, and may be saved that way. So import it:
1. Save the header and the rows, without the `OK count` line, and keep that file as it is.
2. In Excel, choose Data, From Text/CSV. In LibreOffice Calc, opening the file brings up Text Import.
3. Set the encoding to UTF-8 (Excel's file origin 65001), since a download has no byte-order mark. Set the separator to a comma alone.
4. Import every column as text, `amount` included. In Excel, choose "Do not detect data types". In Calc, select all the columns and set their type to Text.

A spreadsheet won't add up text, so use `TOTALS`, or convert a copy of `amount` to numbers with two decimal places. These steps haven't been tried in a spreadsheet.

### If the register has lost something
What a terminal was told lasts **as long as the disk keeps what it has saved.** A start refuses a register that's damaged before its last record, or was cut short after a clean stop. But even with `DATA_THERE=1`, it can't detect an older copy of the folder, or a register whose end was lost after a crash or a kill, and it may log nothing. **It will then issue the lost numbers again. A lost void is no longer void, a lost note can be replaced, and a month whose close was lost is open again.**

So straight after each sign-in, a terminal should send `SEEN` with the highest number that it has been given. If the register hasn't reached that number, the server logs the terminal, that number and its own next one, and halts. Until a restart, every well-formed change and `SEEN` from a terminal gets `ERR register_behind`. Connections stay open, and signing in and downloads still work. A `SEEN` that gets `ERR unavailable` needn't be repeated, since it's checked before any later change.

`SEEN` has limits:
- It can't notice a lost report, note or close. **A close that's made again may give a different statement.**
- It can't notice a number that was issued again before any terminal spoke up. **An order that was sent before the `SEEN` may still take its number,** even one that got `ERR unavailable`.
- It counts from when the server reads it. It waits behind an earlier request on its connection, and is never read if that one closes the connection.
- A restart ends the halt, whether or not anything was mended, and forgets a `SEEN` that hasn't been checked.
- The server takes a terminal's word, so a mistyped number halts it too.

### After a restore
After a restore or an `ERR register_behind`, or whenever the disk is in doubt, do this before any clerk carries on:
1. Stop the server, and set aside any folder that you're replacing. Start the server with `--listen` on an address that the terminals don't use.
2. Send `AUDIT`. Find the highest number that was ever handed out, from the stock, the terminals, the latest download and any `SEEN` in the log. A terminal may hold a number whose sheet is still blank. Don't send `SEEN` yet, since a halt would refuse the repairs.
3. Compare `MONTHS` with the auditor's downloads and the clerks' records. If a close is missing, do steps 4 to 6 for one period at a time, oldest first and the open one last, with just that period's changes.
4. Issue each missing number in order, and check the number in each reply. If you have its `ISSUE` line, send that with the same terminal's token, so that a late retry gets the same number. If you rebuild the line from a download, take off each `'` that the download added. If you have neither, send one such as `ISSUE lost-1003 0.00 Lost in a restore`, cancel it, stop any cheque with that number, and make sure that no terminal is still retrying it.
5. Send each lost report and note again, in the order they were made, including those for numbers that the register still had. A `PRINTED` that got `ERR already_voided` gets it again, and is recorded. Take any added `'` off a note too.
6. If the period's close was lost, send its `CLOSE` again before you repair anything later. **This can't be undone either,** so first compare `STATEMENT open` and `TOTALS open` with the auditor's copies of that month.
7. Send `SEEN` with each terminal's highest number. If one doesn't get `OK`, restart and go back to step 2.
8. Check a new download against the paper, and restart on the usual address.
9. Tell the auditor, since these steps are on the trail with the time of the repair. A month that was closed again has those times, and may have other terminals, rows or columns, so the auditor should keep the copy that was signed off beside the new one.
