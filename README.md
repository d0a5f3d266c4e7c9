# fixedwidth
fixedwidth is a Stet package that writes batch files in which each field has exact columns, as many banks and older systems require. You declare the layout of each line and the keys that group the records, and then you supply the records. The package pads the fields, encodes signs and decimal points, starts a new batch when one is full, and fills in sequence numbers, counts and control totals. You get either the whole file, or a list of every field that wouldn't fit.

## Your first file
Run these commands in an empty folder. Replace `../fixedwidth` with the path to this package.
```sh
stet new . tool empty
stet add ../fixedwidth local/fixedwidth
```
Replace src/main.stet with this program. `Format(…)` checks the declaration once, and `write` turns records into a file.
```stet
import local/fixedwidth { FileLayout, Format, Group, Layout, Record, amount, literal, number, text }

type Usd = Decimal(2)

fn payment(bank: Str, name: Str, dollars: Usd) -> Record {
  Record("payment", [("bank", :text(bank)), ("name", :text(name)), ("amount", amount(dollars))])
}

fn main() {
  format = Format(FileLayout {
    details: [Layout { name: "payment", length: 16, fields: [
      literal(1, 1, "D"),
      number("line", 2, 4).sequence(:group("batch")),
      text("name", 5, 10, overflow: :cut),
      number("amount", 11, 16, places: 2, sign: :trailing),
    ] }],
    groups: [Group {
      name: "batch",
      keys: ["bank"],
      header: Layout { name: "header", length: 16, fields: [
        literal(1, 1, "H"),
        number("batch", 2, 4).sequence(),
        text("bank", 5, 10),
      ] },
      trailer: Layout { name: "trailer", length: 16, fields: [
        literal(1, 1, "T"),
        number("payments", 2, 4).count(),
        number("total", 11, 16, places: 2, sign: :trailing).total("amount"),
      ] },
    }],
  })

  file = format.write([
    payment("NORTH", "Annette", 600),
    payment("SOUTH", "Bo", 12.5),
    payment("NORTH", "Cy", -0.75),
    payment("NORTH", "Di", 450),
  ])

  for line in file.lines { Console.print(line.text) }
}
```
Now run `stet run`, which prints the file below. Di's payment would take the first total past 999.99, so it starts a new batch.
```
H001NORTH       
D001Annett60000+
D002Cy    00075-
T002      59925+
H002NORTH       
D001Di    45000+
T001      45000+
H003SOUTH       
D001Bo    01250+
T001      01250+
```
To save or send the file, call `file.text()`, which returns all of it with its line endings.

## The demo
demo/ is a larger program. It prints a payroll as a US ACH file, and then logs why a second payroll is refused. Run it from this package's folder:
```sh
stet run demo/main.stet
```
Its layout, in demo/ach.stet, can also end each batch with offsets that balance it. Its credits are the codes 21-24, 31-34, 41-44 and 51-54, and its debits are 26-29, 36-39, 46-49, 55 and 56. Any other code is in neither total, and has no offset.

## Fields
A `Layout` is one kind of line, with a name, a length and fields. Your records are written with the layouts in `details`, so their lines are called detail lines. A field has a name, and its first and last columns, counted from 1. Columns that no field covers are blank.

| Field | Its value | Options |
|-|-|-|
| `text(name, first, last)` | `:text(s)`, in printable ASCII | `overflow: :cut`, `align: :right` |
| `digits(name, first, last)` | `:text(s)`, all digits. It's padded with zeros | |
| `number(name, first, last)` | `whole(n)`, or `amount(d)` for any Decimal | `places`, `sign`, `padding: :spaces`, `mark` |
| `date(name, first, last, :yyyymmdd)` | `:date(d)` | Seven other orders, and `first_year` for a two-digit year (2000 by default) |
| `literal(first, last, characters)` | None | |

| `sign` | `:unsigned` | `:minus` | `:leading` | `:trailing` | `:trailing_minus` | `:overpunch` | `:leading_overpunch` |
|-|-|-|-|-|-|-|-|
| 12 | `0012` | `0012` | `+012` | `012+` | `012` and a space | `001B` | `{012` |
| -12 | Refused | `-012` | `-012` | `012-` | `012-` | `001K` | `}012` |

A number's decimal point is implied, unless its field asks for a `mark`, as in `number("amount", 1, 7, places: 2, sign: :minus, mark: :point)`.

| `mark` | `:implied` | `:point` | `:comma` | `:point`, with `padding: :spaces` |
|-|-|-|-|-|
| 12.5 | `0001250` | `0012.50` | `0012,50` | `12.50` after two spaces |
| -0.05 | `-000005` | `-000.05` | `-000,05` | `-0.05` after two spaces |

The mark takes a column. It always has a digit before it, and all the decimal places after it, so the field needs `places`, and room for zero. Signs go where they do without it. Each field chooses for itself, so a total can have a mark where its amounts have none. An optional number that's left out has no mark.

A field takes the value of its name, from the record or the file, unless one of these says otherwise. If you call more than one, only the last counts.

| Method | The field shows |
|-|-|
| `.optional()`, `.optional(:zeros)` | Spaces or zeros, if the value is left out |
| `.fixed(value)` | That value |
| `.count(of)` | A count for the group or the file. On a detail line, it's for the record |
| `.total(field, of)` | The total of a detail field, in the same way |
| `.hash_total(field, of)` | The last digits of such a total, as a checksum. A negative total is refused |
| `.sequence(within, of, start)` | A number that goes up by one for each line of its own layout, or for each thing that `of` selects. It restarts in each `:file`, `:group(name)` or `:record` |
| `.balance(field, of, is_reversed)` | A balancing line's amount: the total of a detail field over the group's records |
| `.block_count()` | The number of blocks, if the FileLayout has `blocks` |

`of` selects `:details`, which is the default for a count, a total or an amount, all `:lines`, the layouts and groups that are `:named([…])`, or the detail lines `:having("code", ["22", "32"])` in a field's columns.

Only a number field can be computed. A total needs the same decimal places as the fields that it adds up, and a count or a sequence can't have decimal places. A hash total can't have a sign, and it keeps as many digits as fit beside any mark.

## Groups and records
A `Group` gathers records, as a batch does. Each group can have a header and a trailer, and so can the file.
- `groups` nest from the outside in. Records with equal `keys` go together, in the order that those first appear.
- A record's keys are among its values. The FileLayout's `values` names those that the whole file shares, which you pass to `write`. A header, a trailer or a balancing line can show either kind.
- Each record has to give every key of every group, on its first line, even if no line shows that key. An empty text counts. A key that it lacks is a misfit, such as `records[1], payment, bank: has no value`.
- To make a key optional, show it in an optional field on any line, as in `text("bank", 5, 10).optional()`. Records that leave it out are then grouped together. A field that shows it and isn't optional still needs it.
- `record.followed_by(layout, values)` adds a line that always stays with the record, such as an addenda line.
- A new group starts when a count, a total, an amount or a sequence of the open one would overflow its field, or pass one of its `limits`, such as `max_count(500)` or `max_total("amount", whole(1_000_000))`. The file itself can't be split, so it's refused if it overflows.
- A limit can split a balanced journal into batches that aren't balanced. Under a limit of 1,000 on their total, the postings 600, 600, -600 and -600 give one batch that comes to 600, and one that comes to -600.

## Balancing lines
A group, or the file, can end with lines that balance it, such as a bank's offset or a ledger's contra. Add this to the Group in the first example:
```stet
balancing: [Layout { name: "offset", length: 16, fields: [
  literal(1, 1, "O"),
  number("line", 2, 4).sequence(:group("batch"), :details),
  text("bank", 5, 10),
  number("amount", 11, 16, places: 2, sign: :trailing).balance("amount", is_reversed: true),
] }],
```
Each batch then comes to zero. Di still starts a new one, since the first offset would overflow:
```
H001NORTH       
D001Annett60000+
D002Cy    00075-
O003NORTH 59925-
T003      00000+
H002NORTH       
D001Di    45000+
O002NORTH 45000-
T002      00000+
H003SOUTH       
D001Bo    01250+
O002SOUTH 01250-
T002      00000+
```
- Exactly one field is the amount. It adds up your own records in the group, and never a balancing line. The other fields can be fixed or computed, or show a key or a file value, as in the group's header.
- The lines come just before the trailer, in the order declared. One whose amount is zero is left out.
- A written line counts as a record with one detail line, for counts, totals, sequences, limits and blocks. A total adds up its amount by that field's name. A count or a total on the line itself covers just that line.
- A limit on a total has to hold twice: with the balancing lines counted, and for your own records alone. So a contra that brings a batch to zero doesn't turn its limit off.
- A record joins a group only if that group, and each one around it, would still fit with its balancing lines. That includes each amount fitting its field.
- Contras on both a batch and the file offset the same records twice. Payments of 10 and 5 get two contras of -15, so the file's total is -15.

## What's refused
`Format(…)` fails with `BadLayout`, which lists the declaration's mistakes, such as fields that overlap, a total of a field that isn't there, a file value that no field takes, or a count that could never cover anything.

A misfit is a value that doesn't fit its field, is missing, is given twice or has no field or key to take it. A group or a file that's beyond a limit is one too. `write` fails with `Misfits`, which has each one's place, layout, field and reason, and prints like this:
```
records[0], entry, amount: is negative, and the field has no sign
records[1], entry, amount: needs 11 columns, and has 10
```

A total, a hash total, a balancing amount or a limit on a total is also a mistake if its `:having` selects by a key or a file value, and one of your detail layouts has the field to add but no field of that key's or value's name. Add such a field to the layout that the mistake names:
```
end, total: would skip the amount in fee, where no field shows currency
```

These lines can still be skipped, with no warning:
- A total or an amount skips a line that has no field of the name to add.
- A `:having` skips a line whose columns differ from your text, even by padding. So it goes by what a fixed or cut field shows, and not by the key of that name.
- A `:having` skips a line that has no field of its name, if the name isn't a key or a file value, if it's for a count or a sequence, or if the line is a balancing line.

## Speed and memory
The whole file is built in memory. An ACH file of a million entries takes about 4 seconds and 1.4 GB, including the records, and a little longer with offsets.

The time for `write` grows with the number of lines times the number of computed fields that are declared. The length of a `:having` list hardly affects it, and twice the balancing lines take about twice as long, wherever they're declared. Three things cost more than you might expect:
- A balancing line that's left out takes about as much time as one that's written, and it takes memory too.
- On a group, a record takes a step for each balancing line that it changes, times the different counts and totals that could take in that line.
- `Format(…)` takes seconds for a thousand balancing lines, so make a Format once and use it for every file.

## What's proved
It's proved that `Format(…)` accepts no total, hash total, amount or limit on a total that would skip one of your detail layouts for not showing a key or a file value.

These are proved of `write` as a whole, for every declaration that `Format(…)` accepts and any records. src/promises.stet has the exact words.

If it returns a file:
- Every line has exactly its declared length, and only printable ASCII. No fields overlap or run off the line.
- Each line of each record is there exactly once, and a record's lines are together and in order. The only other lines are each group's header, balancing lines and trailer, and just enough filler to end a block.
- Each record gave every key, apart from those that an optional field shows.
- A record is only in groups that have its keys, and those are the keys that their headers, balancing lines and trailers show.
- Each supplied or fixed field shows its value. A number reads back exactly, whatever its sign and mark. A date has its year, month and day in the declared order. Text is whole, or cut to its width if the field allows that.
- If a field asks for a point or a comma, each number in it has exactly one of that mark, computed numbers included. A digit comes before the mark. After it come exactly the field's decimal places, and then any trailing sign. Such a field has decimal places, and room for zero.
- Each value was given once, under the name of a key or of a field that takes it.
- Each balancing line's amount is exactly the sum of your lines that it selects in its group, reversed if you asked. The line is missing just when that's zero. Otherwise it's there once, after the group's records and before its trailer, in the order declared.
- Each count, total, hash total, sequence and block count is what you'd get from the text of the lines that it covers, balancing lines included. A total or an amount has the decimal places of what it adds up.
- No group is beyond a limit, and nor is the file, with their balancing lines counted. Your own lines alone are never beyond a limit on a total either.
- `file.text()` is the lines in order, each with its ending.

Counts and totals cover just what you declared, so they leave out the skipped lines that are listed above. No count includes the filler, apart from a block count.

If it fails, at least one of these is true:
- A record names an unknown layout, or a value is bad. A bad value is missing, repeated, not expected or doesn't fit. A number also has to fit in an Int once it has its field's decimal places.
- A count, a total, an amount or a sequence that covers the whole file is too big for its field, or the file is beyond a limit.
- A single record, with its balancing lines, is too much for its own fields or for an empty batch. Or without them, it's beyond a batch's limit on a total.
- A computed number is negative, in a sequence or in a field with no sign.

The writer starts a new batch before any other overflow. But a refusal doesn't mean that your records can't be written: the last three need only be true of one way to batch them, and another way might fit. NOTES.md has examples.

## What's only tested
- That records with equal keys are gathered, in the order that they came, and that a batch isn't closed while it has room. The proofs would allow more batches than are needed, and a refusal that only those cause.
- That a balancing line which is left out has no misfits. The proof counts a key or a file value that such a line couldn't show as a bad value.
- That a failure lists every misfit, and their order and wording. It's proved only a step at a time that each field is written or reported.
- That `Format(…)` accepts a good declaration, and lists each mistake in a bad one, such as a count that could never cover anything.
- That fields which share a name agree, if a total or a `:having` uses it. The proofs read the first of them.
- That `text`, `number`, `amount`, `.total`, `.balance` and the like build the declaration or the value that you asked for. The proofs start from what they return.
- That columns with no field are blank, and whether a number is padded with zeros or spaces.
- That nothing panics. The proofs are about calls that return or fail, and indexes and sums are checked at run time.

Beside the examples, the tests compare the writer with two plain models, one of them on random declarations with up to four levels of groups, with and without balancing lines and decimal marks. Scripts audit an ACH file with a million entries, with and without offsets, and a ledger of a million postings with marks. Two more compare the times for long and short lists, and for many and few contras.

## Working on the package
Run both of these before you commit. Each takes about a minute.
```sh
stet prove --thorough
stet test --thorough --scripts
```
- fixedwidth.stet has the public names, and src/ has the code. Start at src/formats.stet, which leads to checking.stet for a declaration and to writing.stet for a file.
- src/promises.stet and src/promises/ say what's proved, and src/proofs/ has the lemmas. The promises, the tests' two models and the audits restate the rules on purpose. Keep them apart from the code that they check, or one slip would change both.
- tests/ has the tests that `stet test` runs, with a file for each subject and for each model. Their shared helpers are in tests/support/. A few modules in src/ and demo/ also have a .tests file beside them.
- test/ has scripts, which are programs that check large files and speed in a real build. They run only with `--scripts`, which looks for a folder of that name.
- NOTES.md has the rules that must always hold, and the finer ones that this page leaves out.
