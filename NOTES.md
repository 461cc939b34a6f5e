# Notes

## Open questions
SPEC.md is silent on each of these. The answer after it is what the program does.

- **Who are "those who paid" in a forfeiture?** The share follows the unpaid principal. The part that members covered goes to them, in proportion to their advances. The rest goes to the members who aren't in default, in proportion to their ownership. Giving it all to those who covered would let one cent buy a whole share.
- **Does a forfeiture cancel the debt?** An advance that's turned into ownership is settled, with its interest, so nobody gets both the share and the money. Everything else is still owed.
- **Does a default bear interest?** Only if the agreement gives a rate. Advances are repaid in proportion to their size, but each earns interest from its own date, so the interest on top needn't be in that proportion.
- **Is a repayment set off against the receiver's own default?** No. It's paid out in full. If the member leaves it with the consortium, the secretary records that as a payment.
- **Does one notice start every stage?** No. Each stage needs its own.
- **Does each missed call have its own default?** No. A member has one default, which lasts until nothing is overdue. A call that's missed meanwhile joins it, under the notices that were already served.

## Rules that must always hold
1. Ownership shares always add up to exactly one.
2. No sanction starts before its notice period ends.
3. I lose my votes first, then my use of the cable, and my ownership last.
4. A cure repays the members who covered the debt in proportion to what they advanced, even if one has since defaulted.
5. If I pay the amount that's reported today, my default is cured. A cent less doesn't cure it.
6. No cent of a payment is lost or made up.
7. A forfeited share goes only to members who paid, and nobody else's share shrinks.
