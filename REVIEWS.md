# Reviews

## 2027-01-07, of 57e388b
Two small bugs. Neither lost data or gave a number twice.

### Bugs
**1. A register that lacks one of its two files is said not to exist, and `--new-register` then opens it.**
- *Input.* Begin a register at 1001. Send `ISSUE a 5.00 Acme`, `SPOILED 1001` and `NOTE 1001 Jam`, and stop with SIGTERM. Remove `state_machine.0`, which is 64 bytes, as a restore of just the larger file would. Start without `--new-register`, and then with it.
- *The right answer.* The folder still has every cheque. So the first start should open it or call it damaged, and the second should stop with exit code 2. README.md says that the flag stops the start in a folder that has a register, "even one that's damaged".
- *What it did.* The first start exited with 2: "there's no register in that folder. Check the path, or give --new-register to begin one". The second served the old register, with 1001 and its note, and logged nothing. So an operator is told that the register is gone when it's whole, and may throw it away or restore an older copy. One who follows the advice believes that the register is new, and it isn't.
- It's the same after a kill, with `state_machine.1` removed. If the file with the cheques is the one removed, the first message is the same, and the start with the flag adds a file to the folder and exits with 4.

**2. A reference or a note that reads as a date gets no `'` if its month is in letters.**
- *Input.* `ISSUE MAR12 1.00 Acme`, and the same with the references `JAN-27`, `DEC-2026`, `12-Jan` and `1-Mar-27`. Put the note `3 May` on a void, and send `AUDIT`.
- *The right answer.* Each has a `'` in front. NOTES.md promises one "wherever a spreadsheet would run it as a formula or change it". A spreadsheet turns these into dates, so the auditor no longer sees the reference that was sent.
- *What it did.* It wrote them all bare, though it marked `2027-01`. The payee `Jan 2027` was bare too. No spreadsheet was at hand, but `stet doc csv.Writer.for_people` says that `MAR12` is read as a date.
- For whoever mends it: a closed month's statement may have such a cell already, and rule 9 says that it never changes.

### For the owner to decide
Each of these was tried, and could hurt a user. README.md or NOTES.md names all but the last.
- **Should a restore be able to bring a cancelled cheque back unnoticed?** A backup was taken, and then came `NOTE 1001 Jam`, `CANCEL 1002` and `CLOSE 2026-12`. On the backup, `SEEN 1002` got `OK`. A retry was given 1002 again, `PRINTED 1002` and another note on 1001 were taken, and December closed with other totals. Nothing was logged.
- **Should orders wait after a restore until every desk has sent `SEEN`?** ann had been given 1003, which the backup lacked. bob signed in first, and was given 1003 for another payee. ann's `SEEN 1003` then got `OK`, and her `PRINTED 1003` marked bob's cheque as printed.
- **Is it acceptable that a log which loses its end after a kill still starts?** It starts without the cheques that were cut off. Most cuts were logged, and a few weren't.
- **Should one token be allowed on two connections at once?** Both sent `ISSUE a 1.00 A`, and both were given 1001.
- **Should a close that skips a month need confirming?** One mistyped `CLOSE 2027-01` was taken at once, and `CLOSE 2026-12` then gets `ERR wrong_month` for good.
- **Should README.md warn against moving the data folder while the server runs?** The folder was moved, and a copy put in its place. For about a second, 16 more orders got `OK`, and then the server logged the move and refused the rest. Those 16 were only in the moved folder, so a restart on the usual path would give their numbers again. Removing the folder or replacing its files was noticed at once.

### What was tried, and held
All of it was on the built server.
- The edges of amounts, numbers, months and line length, about 60 odd payees and notes, malformed token lists, strangers, a half-closed connection, and 900 connections that never signed in.
- 36,000 random steps against a separate model of the replies, `AUDIT`, statements and totals, through kills, clean stops and upgrades from the builds before `CLOSE` and before `NOTE`. Every closed month stayed the same to the byte.
- 30 terminals ordering, cancelling and racing to put notes on 98,000 cheques, through 40 kills and stops. Twenty notes at once on one void. A halt.
- Each data file removed, emptied, zeroed, cut short and changed along its length, after kills and clean stops. A folder reached through a link, a second server on it, and a file that couldn't grow.
- Memory filled with cheques or notes at limits from `32M` to `128M`, and then downloaded and restarted.
- A million of the longest cheques with 120 closes. A download took under 3 s and a start 2 s, and a download that stalled during cancels and a close still showed one moment.

## 2027-01-07, of 39d3763
One small bug, which lost no data. The code is the same as in the review above, so its two bugs are still open. This one looked where that one didn't.

### Bug
**A download is cut off, and the server goes far over its memory limit, if an order is undone meanwhile for lack of memory or disk.**
- *Input.* Begin a register with `STET_MEMORY=64M`. From 40 terminals, issue 131,072 cheques such as `ISSUE r000123 1.00 Acme Paper Ltd`, all of which get `OK`. The auditor sends `AUDIT`, and while its rows are arriving, a terminal sends one more order.
- *The right answer.* The order gets `ERR unavailable`, the auditor gets all 131,072 rows, and the server stays within 64 MB. README.md says that when memory is nearly full, "downloads still work". With no download under way, the same order left the peak at 56 MB.
- *What it did.* The order got `ERR unavailable`, and the auditor's connection was reset, in all six runs. That was after about 40,000 rows for a reader at full speed, and 4,000 for one that read 20,000 rows a second. The log said "task stopped: Memory". The process peaked at 67 MB with the fast reader and 92 MB with the slow one.
- *A full disk does the same,* with memory well short of full. With `128M` and 130,000 cheques of the longest payee, the process used 93 MB and still took orders. Writes were made to fail with `ENOSPC` during an `AUDIT`, and one order was sent. The download was reset, and the peak was 152 MB with a slow reader and 160 MB with a stalled one. At `64M`, it happened with 56,000 such cheques and not with 40,000.
- A second `AUDIT` worked each time. README.md lets the limit be a container's, and one that enforces it would presumably kill the server. That wasn't tried.

### For the owner to decide
- **Should a `SEEN` that can't be answered still hold up orders?** README.md names the gap, as "provided that the register can be read". The register ended at 1002, and the disk's syncs were failing. bob's order and ann's `SEEN 1003` both got `ERR unavailable`, and nothing halted. When the disk came back, bob's retry was given 1003, and ann's retry then got `OK`. The log never had her number. A full disk or a failed write didn't do this: `SEEN` halted as it should.
- **Should a start be refused when the register is larger than the memory limit?** One that needs 50 MB was started with `48M`, `40M` and `32M`. Each logged both sizes and said "listening on", and then left a sign-in unanswered for the whole minute that it was given. Nothing was lost.
- **Will the auditor open the downloads straight in Excel?** They have no byte-order mark, and amounts are bare. `stet doc csv.Writer.for_people` says that Excel then shows a payee such as `Müller` wrongly, and shows and saves `123456789.12` as `123456789.1`. The bytes are right, and no spreadsheet was at hand.

### What was tried, and held
All of it was on the built server.
- 520 runs with a kill, an I/O error or a full disk at each write, sync and truncation in turn. They covered a first start, a start after a kill or a clean stop, orders, a void, a note and the shutdown. Each folder then started, with all that a terminal had been told, and with its closed month the same to the byte.
- A start on a full disk, and a halt through a full or failing one.
- Going back to the builds before `NOTE` and before `CLOSE`, also with `DATA_NEW_RULES=1`. They refused, and left the register whole.
- Three first starts at once on one folder, 60 times. A second register on the same port, one inside another's folder, linked data files, one stale file of the two, and wrong or odd first numbers.
- 26,657 payees made of quotes, signs, separators, digits and a letter. No two came out as the same cell.
- Payees that look like requests, HTTP or a CSV header, a download sent back as requests, an order after a bad line, and a line cut short or left unfinished for 30 s. Fifteen odd token lists.
- Orders during floods of `AUDIT`, `STATEMENT`, `TOTALS` and `SEEN` on 500,000 cheques. None waited half a second. A shutdown during a download, and 24,324 closes through a kill.
