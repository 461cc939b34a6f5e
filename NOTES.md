# Notes

## Open questions
SPEC.md is silent on each of these. The answer after it is what the program does.

- **Does each missed call have its own default?** No. A member has one default, which lasts until nothing is overdue. A call that's missed meanwhile joins it, under the notices that were already served. So a member can pay all that its notices were about, in time, and still forfeit for a later call that's two days overdue. The alternative is that each call needs its own notices, which is the stricter reading of rule 2.
- **Does any unpaid amount forfeit the whole share?** Yes, even a cent, and whoever covered that cent gets all of it. The alternatives are a least amount, or forfeiting only the unpaid part of the share.
- **Who are "those who paid" in a forfeiture?** The share follows the unpaid principal. The part that members covered goes to them, in proportion to their advances. The rest goes to the members who aren't in default, in proportion to their ownership. So a member that paid the defaulted call, but is a day late with another, gets none of that rest. The alternatives are to ask who paid the defaulted calls, or to give it all to those who covered, however little.
- **Does a forfeiture cancel the debt?** An advance that's turned into ownership is settled, with its interest, so nobody gets both the share and the money. Everything else is still owed.
- **Can a member be covered after it has forfeited?** Yes. The lender is owed the money, and gets no ownership for it. The alternative is to refuse that cover.
- **Does a default bear interest?** Only if the agreement gives a rate. Advances are repaid in proportion to their size, but each earns interest from its own date, so the interest on top needn't be in that proportion.
- **Is a repayment set off against the receiver's own default?** No. It's paid out in full. If the member leaves it with the consortium, the secretary records that as a payment.
- **Does one notice start every stage?** No. Each stage needs its own.
- **Must a share be able to be a third?** It can't be. Shares have 9 decimal places, so one of three equal members has a billionth more, in votes too. The alternative is to give shares as whole units.

## Rules that must always hold
1. Ownership shares always add up to exactly one.
2. No sanction starts before its notice period ends.
3. I lose my votes first, then my use of the cable, and my ownership last.
4. A cure repays the members who covered the debt in proportion to what they advanced, even if one has since defaulted.
5. If I pay the amount that's reported today, my default is cured. A cent less doesn't cure it.
6. No cent of a payment is lost or made up.
7. A forfeited share goes only to members who paid, and nobody else's share shrinks.

## Other rules
Dates
- Entries are taken by date, and those of one day in the order listed. Those after the report's date have to be readable, but aren't replayed.
- A call is overdue from the day after it's due. It can't be due before it's made.
- A notice period is in calendar days, and doesn't count the day of service. Ten days' notice on the 1st ends with the 11th, and the sanction starts on the 12th, before that day's payments.
- Notices may be served together, but only in the stages' order. A stage whose period ends first waits for the one before it.
- A notice is refused if the member has nothing overdue, has forfeited, or already has that stage's notice in this default.

Money
- A call is divided by the shares of the day on which it's made. A suspended member still pays its part.
- A payment goes to interest, then to overdue principal, and only then toward calls that aren't yet overdue. It can't be earmarked for a call. What's left is held as credit.
- The consortium and the members that covered rank equally in a part payment.
- Interest is for actual days over 365, from the due date, rounded down to a cent for each creditor. It's the consortium's until the amount is covered.
- Only principal can be covered. Cover is refused beyond what's overdue and uncovered, and from the defaulter itself or a member that has forfeited. A member that's in default may cover another.
- The program records the cover that was given. Not covering isn't itself a default.
- When a sum or a share is divided, leftover cents or billionths go to the largest remainders. A tie goes to the member listed first, or in a repayment to the older creditor.
- A history's calls may add up to 9 trillion, so that any interest on them still fits in 64 bits. A member may be as much as that ahead, so a payment of what it's asked for is never refused.

Votes and forfeiture
- A member's votes equal its ownership. The text report shows them as a rounded percentage of the votes that aren't suspended.
- A forfeiture is final. Later payments reduce what's still owed, and restore nothing.
- A lender that's in default still gets its part of a forfeited share. One whose own forfeiture date has come doesn't, and is still owed its money. So is one whose advance was too small to earn a billionth.
- If part of a share would go to the members who aren't in default, and there are none, the whole forfeiture waits. It goes ahead on the first day that begins with someone paid up, or with the rest covered by members that aren't out of time, and can be cured until then.
- Names in the history must match the agreement's exactly. The command first trims plain spaces and tabs from each cell, but not no-break spaces.
