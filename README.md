# Consortium members in default

Replays a cable consortium's funding calls, payments, cover and notices, and reports each member's votes, use of the cable and ownership, and the amount that cures its default. It's a Stet library with a small command.

A member that misses a call is in default. As each notice period ends, it loses its votes, then its use of the cable, and finally its share, which goes to those who paid. Until then, paying all that's overdue restores its rights and repays the members that covered it. NOTES.md has the detailed rules, and the choices to check against your own agreement.

## The command

    stet build src/consortium/main.stet -o tmp/consortium
    tmp/consortium example/agreement.json example/history.csv --on 2026-09-01

The report begins like this, and goes on to list debts, notices, repayments and forfeitures. All of it is in example/report.txt.

    Members at the end of 2026-09-01
    Member    Standing         Cable  Ownership    Vote     To cure  Upcoming  Credit
    Atlantic  good             yes         0.45  52.94%        0.00      0.00    0.00
    Boreal    good             yes         0.28  32.94%        0.00      0.00    0.00
    Coral     votes suspended  yes         0.15       -  120,841.64      0.00    0.00
    Delta     good             yes         0.12  14.12%        0.00      0.00    0.00
    Eastlink  forfeited        no             0       -           -      0.00    0.00

Without `--on`, it's for today in UTC. `--json` prints the fields of books/report.stet, leaving out any that are none. The command exits with 1 if the agreement or history is invalid, 2 for a wrong option or a file that can't be read, and 3 if output is lost.

**The agreement** is JSON, as in example/agreement.json:

| Field | Meaning |
|-|-|
| `members` | Each has a `name` and a `share`. Shares have up to 9 decimal places, and must add up to exactly 1. |
| `notice_days` | The notice period of each stage: `votes`, `use` and `forfeiture`. |
| `interest_percent` | Yearly simple interest on what's overdue, from 0 to 100. It's 0 if left out. |

**The history** is CSV, as in example/history.csv, with the columns `date,event,member,amount,due,defaulter,stage`. Other columns, such as notes, are ignored, but no two may have the same name, and a row with only a note is refused. Dates are like 2026-02-04, and amounts like 1250.50, so 250.000 is 250.

| `event` | Its cells | Meaning |
|-|-|-|
| `call` | `amount`, `due` | The members are asked for this total, by ownership. |
| `payment` | `member`, `amount` | A member pays on its own account. |
| `cover` | `member`, `amount`, `defaulter` | A member advances money that the defaulter failed to pay. |
| `notice` | `member`, `stage` | A defaulter is served notice of a stage. |

## The library

`consortium.replay(terms, history, today)` returns a `Report`, or fails with the position of the entry that can't have happened, and why. It uses no files and no clock. Add it to your own project with `stet add DIR cable/consortium`, where DIR is this folder. consortium.stet lists the types.

```stet
import time { Date }
import cable/consortium { Agreement, Entry, Member, NoticeDays }

fn march(day: time.Day) -> Date { Date { year: 2026, month: 3, day } }

test "Bo misses a call, and loses its votes" {
  terms = Agreement {
    members: [Member { name: "Ana", share: 0.6 }, Member { name: "Bo", share: 0.4 }],
    notice_days: NoticeDays { votes: 10, use: 30, forfeiture: 60 },
  }
  entries = [
    Entry { date: march(1), event: :call(1000, march(10)) },
    Entry { date: march(9), event: :payment("Ana", 600) },
    Entry { date: march(11), event: :notice("Bo", :votes) },
  ]
  bo = consortium.replay(terms, entries, march(22)).members[1]
  expect bo.standing == :votes_suspended and bo.to_cure == 400
}
```

## What's proved, and what's tested

Proved of every report that `replay` returns:

- Ownership shares add up to exactly one, and a member that hasn't forfeited owns at least what it began with.
- A member is without its votes, its use of the cable or its share only if the history has a notice to that member for that stage, whose whole period has passed, and the member hasn't been cured since that notice.
- A member without its share is without the use of the cable, and one without the use of the cable has no votes.
- A member's standing names the last of those rights that it has lost, or else whether it's overdue. Its listed debts add up to what's overdue.
- Every cent that a member has advanced for another is shown as repaid to it, settled with ownership, or still owed to it.
- Add a payment of the reported amount on the report's date, and the member is in good standing, with its votes and the use of the cable, and no notices. Add a smaller one, and it still owes the rest and gets no right back. This is of the two reports, if both are returned. That the payment is taken is proved of that step alone.

Proved of each step of a replay:

- The entries up to the report's date are each taken once, by date and then as listed.
- A member's payment of all or part of what's overdue is never refused, and a larger one only if it would take the member past the limit on paying ahead, whose size is only tested. Every cent of a payment goes to a creditor or to the payer's credit. No other entry, such as cover, changes how much a member owes on the day.
- A cure gives each creditor all that it's owed. A part payment repays principal in proportion to what each is owed, to within a cent. The repayments that are reported are just what each lender's debt fell by, in principal and in interest, whatever that lender's standing. That a part payment goes to interest first, and how that interest is shared, are only tested.
- Every notice that's accepted is recorded. Its sanction is set to start as soon as its period and the stage before it allow, and only a cure takes a notice away. The votes and the use of the cable are gone from that day.
- A forfeiture shrinks only the defaulter's share, for good. It adds only to the shares of members that owe nothing, or that covered the defaulter and aren't out of time themselves. The share is divided by the unpaid principal, and the part that's left by ownership, each to within a billionth. The transfers that are reported are what each member gained. That it happens on the right day, and that the advances it settles are just those that earned ownership, are only tested.
- A call is booked once, with its due date. It's divided by that day's ownership, to within a cent, and its parts add up to it. Charging each part to its member on the right day is only tested.

The proofs are about what `replay` returns, and not about whether it returns. Which entries are refused and why, and that no input causes a crash, are only tested. So are the interest that each debt earns, the report's `upcoming`, `credit` and list of notices, and reading and printing.

The tests compare the library with a separate day-by-day model on random histories that are listed out of order. They compare every field of each day's report, and the position and reason of each refusal. One script runs the built command on 240,000 entries, and another runs the example above from a new project.

Checked at run time: an agreement's own rules and that amounts are above 0, when they're read or made, and any index or sum that the compiler couldn't prove safe.
