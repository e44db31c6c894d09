# Notes

## Open questions
- **Should a `SEEN` far beyond the stock halt the register?** Today any number above the last does, so one terminal's typo stops every desk until a restart.

## Rules that must always hold
1. Numbers are issued in strict sequence, each exactly once, even when terminals ask at the same moment.
2. A voided number is never issued again, and it stays void with its own reason, terminal and time. Its trail shows the first printing reported for it.
3. Every number issued is printed, voided or still pending, and the auditor's download has them all.
4. Whatever a terminal has been told is still true after a crash or a power failure, provided that the disk keeps what it has saved.
5. The words state the amount exactly. Zero cents is written out, and exact thousands carry no stray words.
6. An amount above the maximum is refused, and a refused request uses no number.
7. Once a terminal has been told `register_behind`, no request sent afterwards changes the register until a restart. `SEEN` itself never changes it.
8. No start begins a register unless `--new-register` asked for one, and none replaces one.

## Other rules
- The words are in the North American style: a capital first, hyphens as in "forty-two", and "and" only before the cents. One is singular, as in "One dollar and one cent".
- A payee needs a visible letter or a digit from 0 to 9, and can't have control characters or marks that change the direction of text. Spaces of any kind around it are dropped. A cheque that's already in the register with an invisible payee stays there.
- A reference belongs to its terminal's name for good, so two terminals may use the same one. A replacement for a void needs a new reference.
- Names are compared exactly, so `ann` and `Ann` are two terminals. An auditor's name may be repeated.
- A pending cheque stays pending until a terminal reports on it, even if its connection closes. Any terminal may settle any cheque, since the one that asked for it may have died.
- A repeated report keeps the first one's terminal, time and reason. So cancelling a spoiled cheque answers `OK`, and it stays spoiled.
- The first `PRINTED` of a void is the only refused request that changes the register.
- A download is the whole register at one moment, with times in UTC. Terminals may ask for it too, which is how they find what's pending.
- In a download, a payee, a reference or a terminal's name gets a `'` wherever a spreadsheet would run it as a formula or change it, as it would `0017` or `2027-01`. So a terminal retries with its own line, since `'0017` is a new reference and gets a second cheque.
- A malformed request gets its own refusal, even from an auditor or during a halt. So `SEEN x` always gets `ERR unknown_number`, as does a report whose number is too large for 64 bits.
- `SEEN` takes any run of digits as a number, however long. Each one that's above the last is logged, even during a halt.
- A line has at most 1,024 bytes, and 30 seconds to arrive. A connection that's silent for an hour is closed.
- A first start that fails after saving the register, as when its port is taken, has still begun it. The next start leaves the flag out.
- The first number is from 0 to 999,999,999,999. The sequence never skips, so stock that doesn't follow on needs a register of its own.
