# Reviews
Bugs 1 and 2 have since been fixed, and so have questions 6, 7 and 10. The other questions stand.

## 2027-01-07, after decimal marks
One bug, in speed. I found no wrong file and no panic.

### What I tried
All of it went through a caller that isn't committed.
- Marks with every sign and padding, totals and hash totals at the edge of a marked field, a `:having` on a marked field, and the largest and smallest Ints with 18 places.
- Refunds, keys that look alike, odd text, dates at both ends of a century, an empty file with blocks, and the ACH demo.
- Two million random declarations, with extreme columns, starts and limits. `Format(…)` accepted 308,800, and each of those was given four lists of random records. This looked only for a panic, or a refusal with no misfit.
- 400,000 records with one key, with a different key each, all bad, and as the lines of a single record. The time grew in step with the records.
- Up to 200 totals, and up to 200 balancing lines, on a group and on the file.

### Bug 1: a batch with many balancing lines takes minutes
The input is a ledger whose batch ends with a contra for each account. Posting `i` has the account `(i % accounts).zero_pad(4)` and the amount `whole(1)`, so they all fit in one batch.
```stet
line = number("line", 21, 28).sequence(:group("batch"), :details)
money = number("amount", 5, 18, 2, :minus)
contras = List.filled_by(accounts, at => Layout { name: "contra {at}", length: 30, fields: [
  literal(1, 4, at.zero_pad(4)),
  money.balance("amount", :having("account", [at.zero_pad(4)]), is_reversed: true),
  line,
] })
file = FileLayout {
  details: [Layout { name: "pay", length: 30, fields: [text("account", 1, 4), money, line] }],
  groups: [Group {
    name: "batch",
    balancing: contras,
    trailer: Layout { name: "t", length: 30, fields: [money.total("amount")] },
  }],
}
```
It should take about twice as long for twice the accounts. README.md says that "the time grows with the number of lines times the number of computed fields that are declared".

It takes four or five times as long. With the contras and the trailer on the file instead, and the contras numbered in `:file`, the same bytes are written far sooner. Each range is two runs of a `stet build`.

| Accounts | Postings | Contras on the batch | Contras on the file |
|-|-|-|-|
| 50 | 100,000 | 2.9 s | 0.7 to 0.8 s |
| 100 | 100,000 | 13 to 15 s | 1.1 to 1.2 s |
| 200 | 100,000 | 58 to 62 s | 2.2 to 3.4 s |
| 100 | 1,000,000 | 150 to 171 s | 17 to 21 s |

### For the owner to decide
These follow README.md and NOTES.md, so I don't count them as bugs. I saw each, and each could hurt a user.

1. **A total can leave out a line with no warning.** Should `Format(…)` refuse either of these?
   - The line's field has another name. With "amount" in one detail layout and "amuont" in another, 10 and 5 give a count of 2 and a total of 10. Likewise, if a reversed balancing amount is called "offset", 10, 5 and -15 give a total of 15.
   - Two layouts pad a `:having` field differently. With the code 2 written as `02` in one and ` 2` in the other, `:having("code", ["02"])` adds up only the first.
2. **Records are refused though a single batch would hold them.** The misfit doesn't say that another order or batching could work.
   - Under a two-digit total with no sign, 60, 60 and -70 are refused, while -70, 60 and 60 are written. With a reversed balancing amount that has no sign, 60, 50, -99 and -20 are refused too.
   - Under a four-column total with a point and `:minus`, 0.05, -0.06 and 0.03 are refused. With no sign on the total, they're written as `0.02`. Should a `:minus` field that can't show any negative number be a mistake in the declaration?
3. **A split can leave a file that's refused.** With at most two records in a batch, 5, 5 and -3 leave the refund alone under a total with no sign. And a one-digit sequence of `:lines` that only a batch's header shows splits nine records in two, so a file limited to one batch is refused.
4. **Different keys can give batches with the same header.** "NORTH1" and "NORTH2" cut to five columns do, as do "A" and "A ". A receiver may take the second batch for a repeat.
5. **A declaration can be accepted though it can never be written.** A file header with an unsigned `.sequence(of: :details, start: 0)` would show -1, so `write` refuses it as negative.

## 2027-01-07, a second look at the same code
One more bug, also in speed. I found no panic, and no file or misfit that breaks a stated rule.

### What I tried
All of it went through callers that aren't committed.
- 155,000 random declarations with records, against a plain model of my own. They had text, digit, date and number keys, every sign, padding and mark, totals and `:having` on keys and file values, balancing lines, limits and blocks. Some values were missing, repeated, unexpected or bad. `Format(…)` accepted each declaration, and every line, place, split and misfit agreed. About 42% were refused, and 23% were split. I didn't compare the order of misfits.
- README.md's example in a new project, through `stet add`, `stet run` and `stet release`. One Format shared by 64 jobs of `tasks.map`.
- test/large.stet, built before and after decimal marks. It's as quick as it was.
- The time with 4,000 fields on a line, 400 detail layouts, 200 file values, 16 levels of groups, and 250,000 scattered keys that are numbers, dates or long texts. None took over 8 s.

### Bug 2: totals over long `:having` lists take minutes
The input is a ledger whose trailers total five ranges of account numbers, such as assets in 10000 to 19999. No selection takes a range, so each total lists its accounts. Posting `i` has the account `(i % accounts).zero_pad(5)`, its range's number as its class, and the amount `whole(1)`.
```stet
size = accounts / 5
totals = List.filled_by(5, at => number("total {at}", at * 12 + 1, at * 12 + 12, 2).total(
  "amount",
  :having("account", List.filled_by(size, i => (at * size + i).zero_pad(5))),
))
file = FileLayout {
  details: [Layout { name: "pay", length: 30, fields: [
    digits("account", 1, 5), text("class", 6, 6), number("amount", 7, 18, 2, :minus),
  ] }],
  groups: [Group { name: "batch", trailer: Layout { name: "t", length: 60, fields: totals } }],
  trailer: Layout { name: "ft", length: 60, fields: totals },
}
```
Every row below has a million postings and ten computed fields, so each should take a few seconds. README.md says that "the time grows with the number of lines times the number of computed fields that are declared".

The totals are right, but the time also grows with the length of the lists. There are no balancing lines, so this isn't bug 1. Each range is two runs of a `stet build`.

| The five totals select | `write` takes |
|-|-|
| One "class" each, for comparison | 1.4 to 1.5 s |
| 500 accounts in all | 3.3 to 3.6 s |
| 5,000 accounts in all | 21 to 23 s |
| 50,000 accounts in all | 205 to 222 s |

### For the owner to decide
I saw each of these. None breaks a rule in README.md or NOTES.md, but each could hurt a user.

6. **Adding a contra turns off a limit on a total, with no warning.** Under `max_total("amount", whole(1000))`, three payments of 900 get three batches. Add a reversed balancing "amount", as README.md shows, and all 2,700 go in one batch, since the limited total is now always zero. The same limit on the file refuses those payments without the contra, and lets them through with it. A limit that selects the payments by `:named` still works. Should a limit that can never be reached be a mistake in the declaration?
7. **A `:having` on a key skips a record that has that key, if its layout doesn't show it.** With batches keyed by "currency", a USD payment of 10 shows its currency, and a USD fee of 5 doesn't. Their batch's trailer says 15, but the file's total `:having("currency", ["USD"])` says 10.
8. **A balanced journal can be split into two that aren't.** Under a limit of 1,000, the postings 600, 600, -600 and -600 give batches of 600 and -600, though one batch would total zero. A group can't ask to be refused rather than split.
9. **Contras on both a batch and the file unbalance the file.** 10 and 5 get two contras of -15, and the file's total is -15.
10. **The demo's ACH layout writes bad files for codes that its payroll doesn't use.** Someone may well copy it. Beside a credit of 100.00, an entry of 30.00 with code 52, a loan credit, is written but is in no debit or credit total, and no offset. With code 27 instead, the file that demo/ach.stet calls balanced has debits of 130.00 and credits of 100.00.
11. **Balancing lines are costly even when they're left out.** A million postings in journals of two, each of which writes one contra, take 1.3 s and 1.1 GB if one contra is declared. With 100 declared, they take 47 s and 6.4 GB. And `Format(…)` alone takes 0.6 s for 500 contras on the file, 3 s for 1,000, and 17 s and 2.1 GB for 2,000.
