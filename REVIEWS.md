# Reviews

## 2027-01-07, of 57e388b
Two small bugs. Neither lost data or gave a number twice.

### Bugs
**1. A register that lacks one of its two files is said not to exist, and `--new-register` then opens it.**
- *Input.* Begin a register at 1001. Send `ISSUE a 5.00 Acme`, `SPOILED 1001` and `NOTE 1001 Jam`, and stop with SIGTERM. Remove `state_machine.0`, which is 64 bytes, as a restore of just the larger file would. Start without `--new-register`, and then with it.
- *The right answer.* The folder still has every cheque. So the first start should open it or call it damaged, and the second should stop with exit code 2. README.md says that the flag stops the start in a folder that has a register, "even one that's damaged".
- *What it did.* The first start exited with 2: "there's no register in that folder. Check the path, or give --new-register to begin one". The second served the old register, with 1001 and its note, and logged nothing. So an operator is told that the register is gone when it's whole, and may throw it away or restore an older copy. One who follows the advice believes that the register is new, and it isn't.
- It's the same after a kill, with `state_machine.1` removed. If the file with the cheques is the one removed, the first message is the same, and the start with the flag adds a file to the folder and exits with 4.

**2. A reference or a note that reads as a date gets no `'` if its month is in letters.**
- *Input.* `ISSUE MAR12 1.00 Acme`, and the same with the references `JAN-27`, `DEC-2026`, `12-Jan` and `1-Mar-27`. Put the note `3 May` on a void, and send `AUDIT`.
- *The right answer.* Each has a `'` in front. NOTES.md promises one "wherever a spreadsheet would run it as a formula or change it". A spreadsheet turns these into dates, so the auditor no longer sees the reference that was sent.
- *What it did.* It wrote them all bare, though it marked `2027-01`. The payee `Jan 2027` was bare too. No spreadsheet was at hand, but `stet doc csv.Writer.for_people` says that `MAR12` is read as a date.
- For whoever mends it: a closed month's statement may have such a cell already, and rule 9 says that it never changes.

### For the owner to decide
Each of these was tried, and could hurt a user. README.md or NOTES.md names all but the last.
- **Should a restore be able to bring a cancelled cheque back unnoticed?** A backup was taken, and then came `NOTE 1001 Jam`, `CANCEL 1002` and `CLOSE 2026-12`. On the backup, `SEEN 1002` got `OK`. A retry was given 1002 again, `PRINTED 1002` and another note on 1001 were taken, and December closed with other totals. Nothing was logged.
- **Should orders wait after a restore until every desk has sent `SEEN`?** ann had been given 1003, which the backup lacked. bob signed in first, and was given 1003 for another payee. ann's `SEEN 1003` then got `OK`, and her `PRINTED 1003` marked bob's cheque as printed.
- **Is it acceptable that a log which loses its end after a kill still starts?** It starts without the cheques that were cut off. Most cuts were logged, and a few weren't.
- **Should one token be allowed on two connections at once?** Both sent `ISSUE a 1.00 A`, and both were given 1001.
- **Should a close that skips a month need confirming?** One mistyped `CLOSE 2027-01` was taken at once, and `CLOSE 2026-12` then gets `ERR wrong_month` for good.
- **Should README.md warn against moving the data folder while the server runs?** The folder was moved, and a copy put in its place. For about a second, 16 more orders got `OK`, and then the server logged the move and refused the rest. Those 16 were only in the moved folder, so a restart on the usual path would give their numbers again. Removing the folder or replacing its files was noticed at once.

### What was tried, and held
All of it was on the built server.
- The edges of amounts, numbers, months and line length, about 60 odd payees and notes, malformed token lists, strangers, a half-closed connection, and 900 connections that never signed in.
- 36,000 random steps against a separate model of the replies, `AUDIT`, statements and totals, through kills, clean stops and upgrades from the builds before `CLOSE` and before `NOTE`. Every closed month stayed the same to the byte.
- 30 terminals ordering, cancelling and racing to put notes on 98,000 cheques, through 40 kills and stops. Twenty notes at once on one void. A halt.
- Each data file removed, emptied, zeroed, cut short and changed along its length, after kills and clean stops. A folder reached through a link, a second server on it, and a file that couldn't grow.
- Memory filled with cheques or notes at limits from `32M` to `128M`, and then downloaded and restarted.
- A million of the longest cheques with 120 closes. A download took under 3 s and a start 2 s, and a download that stalled during cancels and a close still showed one moment.
