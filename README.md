# Consortium members in default

Replays a cable consortium's funding calls, payments, cover and notices, and reports each member's votes, use of the cable and ownership, and the amount that cures its default. It's a Stet library with a small command.

A member that misses a call is in default. As each notice period ends, it loses its votes, then its use of the cable, and finally its share, which goes to those who paid. Until then, paying all that's overdue restores its rights and repays the members that covered it. NOTES.md has the detailed rules, and the choices to check against your own agreement.

## The command

    stet build
    tmp/main example/agreement.json example/history.csv --on 2026-09-01

The report begins like this, and goes on to list debts, notices, repayments and forfeitures. All of it is in example/report.txt.

    Members at the end of 2026-09-01
    Member    Standing         Cable  Ownership    Vote     To cure  Upcoming  Credit
    Atlantic  good             yes         0.45  52.94%        0.00      0.00    0.00
    Boreal    good             yes         0.28  32.94%        0.00      0.00    0.00
    Coral     votes suspended  yes         0.15       -  120,841.64      0.00    0.00
    Delta     good             yes         0.12  14.12%        0.00      0.00    0.00
    Eastlink  forfeited        no             0       -           -      0.00    0.00

Without `--on`, it's for today in UTC. `--json` prints the fields of src/report.stet, leaving out any that are none. The command exits with 1 if the agreement or history is invalid, 2 for a wrong option or a file that can't be read, and 3 if output is lost.

**The agreement** is JSON, as in example/agreement.json:

| Field | Meaning |
|-|-|
| `members` | Each has a `name` and a `share`. Shares have up to 9 decimal places, and must add up to exactly 1. |
| `notice_days` | The notice period of each stage: `votes`, `use` and `forfeiture`. |
| `interest_percent` | Yearly simple interest on what's overdue, from 0 to 100. It's 0 if left out. |

**The history** is CSV, as in example/history.csv, with the columns `date,event,member,amount,due,defaulter,stage`. Other columns are ignored. Dates are like 2026-02-04, and amounts like 1250.50.

| `event` | Its cells | Meaning |
|-|-|-|
| `call` | `amount`, `due` | The members are asked for this total, by ownership. |
| `payment` | `member`, `amount` | A member pays on its own account. |
| `cover` | `member`, `amount`, `defaulter` | A member advances money that the defaulter failed to pay. |
| `notice` | `member`, `stage` | A defaulter is served notice of a stage. |

## The library

`consortium.replay(terms, history, today)` returns a `Report`, or fails with the position of the entry that can't have happened, and why. It uses no files and no clock. From a module in src/:

```stet
import time { Date }
import ./agreement { Agreement, Member, NoticeDays }
import ./consortium
import ./history { Entry }

fn march(day: time.Day) -> Date { Date { year: 2026, month: 3, day } }

test "Bo misses a call, and loses its votes" {
  terms = Agreement {
    members: [Member { name: "Ana", share: 0.6 }, Member { name: "Bo", share: 0.4 }],
    notice_days: NoticeDays { votes: 10, use: 30, forfeiture: 60 },
  }
  entries = [
    Entry { date: march(1), event: :call(1000, march(10)) },
    Entry { date: march(9), event: :payment("Ana", 600) },
    Entry { date: march(11), event: :notice("Bo", :votes) },
  ]
  bo = consortium.replay(terms, entries, march(22)).members[1]
  expect bo.standing == :votes_suspended and bo.to_cure == 400
}
```

## What's proved, and what's tested

Proved of every report that `replay` returns:

- Ownership shares add up to exactly one.
- A member is without its votes, its use of the cable or its share only if the history has a notice to that member for that stage, whose whole period has passed. That a cured default's notices no longer count, and that a sanction does start when it's due, are only tested.

Proved of each step of a replay:

- A payment of all that's overdue clears a member's debts, and a smaller one doesn't. Every cent of it goes to a creditor or to the payer's credit.
- A cure gives each creditor all that it's owed. A part payment repays principal in proportion to what each is owed, to within a cent. Recording each advance under its lender, and reporting the repayment even if that lender has since defaulted, are only tested.
- A forfeiture shrinks only the defaulter's share, and adds only to the shares of those found to have paid. Finding them, and how much each gets, is only tested.
- Notices are kept in the order votes, use, forfeiture, and none has an earlier start than the one before it.

The rest is only tested, including which days bear interest, which entries are refused, that no input causes a crash, and reading and printing. The tests compare the library with a separate day-by-day model on random histories, and run the built command on 240,000 entries.
