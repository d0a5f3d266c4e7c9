# Reviews

## 2027-01-07, after decimal marks
One bug, in speed. I found no wrong file and no panic.

### What I tried
All of it went through a caller that isn't committed.
- Marks with every sign and padding, totals and hash totals at the edge of a marked field, a `:having` on a marked field, and the largest and smallest Ints with 18 places.
- Refunds, keys that look alike, odd text, dates at both ends of a century, an empty file with blocks, and the ACH demo.
- Two million random declarations, with extreme columns, starts and limits. `Format(…)` accepted 308,800, and each of those was given four lists of random records. This looked only for a panic, or a refusal with no misfit.
- 400,000 records with one key, with a different key each, all bad, and as the lines of a single record. The time grew in step with the records.
- Up to 200 totals, and up to 200 balancing lines, on a group and on the file.

### Bug 1: a batch with many balancing lines takes minutes
The input is a ledger whose batch ends with a contra for each account. Posting `i` has the account `(i % accounts).zero_pad(4)` and the amount `whole(1)`, so they all fit in one batch.
```stet
line = number("line", 21, 28).sequence(:group("batch"), :details)
money = number("amount", 5, 18, 2, :minus)
contras = List.filled_by(accounts, at => Layout { name: "contra {at}", length: 30, fields: [
  literal(1, 4, at.zero_pad(4)),
  money.balance("amount", :having("account", [at.zero_pad(4)]), is_reversed: true),
  line,
] })
file = FileLayout {
  details: [Layout { name: "pay", length: 30, fields: [text("account", 1, 4), money, line] }],
  groups: [Group {
    name: "batch",
    balancing: contras,
    trailer: Layout { name: "t", length: 30, fields: [money.total("amount")] },
  }],
}
```
It should take about twice as long for twice the accounts. README.md says that "the time grows with the number of lines times the number of computed fields that are declared".

It takes four or five times as long. With the contras and the trailer on the file instead, and the contras numbered in `:file`, the same bytes are written far sooner. Each range is two runs of a `stet build`.

| Accounts | Postings | Contras on the batch | Contras on the file |
|-|-|-|-|
| 50 | 100,000 | 2.9 s | 0.7 to 0.8 s |
| 100 | 100,000 | 13 to 15 s | 1.1 to 1.2 s |
| 200 | 100,000 | 58 to 62 s | 2.2 to 3.4 s |
| 100 | 1,000,000 | 150 to 171 s | 17 to 21 s |

### For the owner to decide
These follow README.md and NOTES.md, so I don't count them as bugs. I saw each, and each could hurt a user.

1. **A total can leave out a line with no warning.** Should `Format(…)` refuse either of these?
   - The line's field has another name. With "amount" in one detail layout and "amuont" in another, 10 and 5 give a count of 2 and a total of 10. Likewise, if a reversed balancing amount is called "offset", 10, 5 and -15 give a total of 15.
   - Two layouts pad a `:having` field differently. With the code 2 written as `02` in one and ` 2` in the other, `:having("code", ["02"])` adds up only the first.
2. **Records are refused though a single batch would hold them.** The misfit doesn't say that another order or batching could work.
   - Under a two-digit total with no sign, 60, 60 and -70 are refused, while -70, 60 and 60 are written. With a reversed balancing amount that has no sign, 60, 50, -99 and -20 are refused too.
   - Under a four-column total with a point and `:minus`, 0.05, -0.06 and 0.03 are refused. With no sign on the total, they're written as `0.02`. Should a `:minus` field that can't show any negative number be a mistake in the declaration?
3. **A split can leave a file that's refused.** With at most two records in a batch, 5, 5 and -3 leave the refund alone under a total with no sign. And a one-digit sequence of `:lines` that only a batch's header shows splits nine records in two, so a file limited to one batch is refused.
4. **Different keys can give batches with the same header.** "NORTH1" and "NORTH2" cut to five columns do, as do "A" and "A ". A receiver may take the second batch for a repeat.
5. **A declaration can be accepted though it can never be written.** A file header with an unsigned `.sequence(of: :details, start: 0)` would show -1, so `write` refuses it as negative.
