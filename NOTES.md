# Notes

## Rules that must always hold
1. Numbers are issued in strict sequence, each exactly once, even when terminals ask at the same moment. A refused request uses no number.
2. A voided number is never issued again, and it stays void with its own reason, terminal and time. Its trail shows the first printing reported for it.
3. Every number issued is printed, voided or still pending, and the auditor's download has them all.
4. Whatever a terminal has been told is still true after a crash or a power failure, provided that the disk keeps what it has saved.
5. The words state the amount exactly. Zero cents is written out, and exact thousands carry no stray words. An amount above the maximum is refused.
6. A note that a terminal was told is saved is never lost or rewritten. It uses no number, and changes no cheque's fate and no total.
7. Every change to a cheque falls in exactly one period, even when terminals act during a close. So each number's latest row in the statements, the open one included, is its row in `AUDIT`, apart from `was`, and from the three empty note cells if its month was closed before `NOTE` existed.
8. A closed month's statement and totals never change by a byte, whatever is requested later, and through any crash or restart.
9. In count and amount, brought forward plus issued equals printed plus voided plus carried forward, which the next period brings forward.
10. Once the server has read a terminal's `SEEN` with a number above the last, no later order is given that number until a restart, even if the `SEEN` couldn't be answered. Once a terminal has been told `register_behind`, no request sent afterwards changes the register until a restart. `SEEN` itself never changes it.
11. No start begins a register unless `--new-register` asked for one. None replaces a register, or calls a folder empty that holds part of one.
12. A server that says "listening on" can give its downloads.

## Other rules
### Requests
- A line has at most 1,024 bytes before its line ending, and 30 seconds to arrive. A connection that's silent for an hour is closed.
- A malformed request gets its own refusal, even from an auditor or during a halt. So `CLOSE x` always gets `ERR bad_month`, and `SEEN x` gets `ERR unknown_number`, as does a report or a note whose number is too large for 64 bits. A note with a bad text gets `ERR bad_note` even if its number hasn't been issued.
- A month's year is any four digits, from `0000` on. A missing month gets `ERR bad_month`. `AUDIT` or `MONTHS` with anything after it gets `ERR bad_request`.
- Names are compared exactly, so `ann` and `Ann` are two terminals. An auditor's name may be repeated.

### Cheques
- The words are in the North American style: a capital first, hyphens as in "forty-two", and "and" only before the cents. One is singular, as in "One dollar and one cent".
- A payee or a note needs a visible letter or a digit from 0 to 9, and can't have control characters or marks that change the direction of text. Spaces of any kind around it are dropped, and two texts are then the same only if their bytes are.
- A reference belongs to its terminal's name for good, so two terminals may use the same one, and a replacement for a void needs a new one. A download's `'0017` isn't the reference `0017`, and gets a second cheque.
- A pending cheque stays pending until a terminal reports on it, even if its connection closes. Any terminal may report on any cheque, since the one that asked for it may have died.
- A retry, or a repeated report, note or close, keeps the first one's terminal, time and reason, and puts no cheque on a statement. So cancelling a spoiled cheque gets `OK`, and it stays spoiled. A repeated close gets `OK` even if the clock has since gone back before that month.
- The first `PRINTED` of a void is the only refused request that changes the register. Like a note, it puts the void on the statement of the period that's open then.

### `SEEN`
- It takes any run of digits as a number, however long, and halts the register however far above the last it is, since a threshold would be a guess.
- Each one that's above the last is logged, even during a halt. One that couldn't be answered is logged when it's checked, and only once if its terminal repeated it meanwhile. Until then, a change waits up to four seconds for the register to be readable before it gets `ERR unavailable`.

### Downloads
- Their times are in UTC.
- A payee, a reference, a note or a terminal's name gets a `'` in just these cases:
  - It has a digit, and nothing but digits, spaces, `E`, `e` and `. , : / % $ ( ) + -`, as `0017` and `2027-01` do. A whole number of up to 11 digits with no leading zero gets none.
  - It's `true` or `false`, in any mix of capitals.
  - It begins with `'` already, and what follows its `'`s is one of those words, spaces aside, or has a digit and isn't such a whole number.
  - It has `=`, `@`, `+` or `-`, or a full-width form of one, where a formula could begin: at its start, or straight after a comma or a semicolon, with at most quotation marks between. That `'` goes just before the sign. A `+` or `-` that only begins a number, as in `-£5`, isn't a formula.

### Starting
- The first number is from 0 to 999,999,999,999. The sequence never skips, so stock that doesn't follow on needs a register of its own.
- A first start that fails after saving the register, as when its port is taken, has still begun it. The next start leaves the flag out.
- If either of a register's files is missing, any file in the folder that isn't empty and whose name begins `state_machine.` counts as part of it, so a renamed one does too. Empty ones don't, since a first start that's cut off leaves those.
- Only the user who runs the server can read the folder and the files that it makes.
