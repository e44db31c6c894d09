# Notes

## Open questions
- **What's the printable maximum, and in which currency?** The spec gives neither. It's 999,999,999.99, in dollars and cents.
- **Can a cheque be cancelled once it has printed?** Here it can, and the trail keeps both the printing and the void.
- **Who may connect?** The spec has no sign-in. Here each terminal and each auditor has a token, so that the trail can say who did what. Any terminal may settle any cheque, since the one that asked for it may have died.
- **What if the next box of stock doesn't follow on from the last?** The sequence never skips, so that stock needs a register of its own.

## Rules that must always hold
1. Numbers are issued in strict sequence, each exactly once, even when terminals ask at the same moment.
2. A voided number is never issued again, and it stays void.
3. Every number issued is printed, voided or still pending, and the auditor's download has them all.
4. Whatever a terminal has been told is still true after a crash or a power failure.
5. The words state the amount exactly. Zero cents is written out, and exact thousands carry no stray words.
6. An amount above the maximum is refused, and a refused request uses no number.
