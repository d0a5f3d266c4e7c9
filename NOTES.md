# Notes

## Open questions
None.

## Rules that must always hold
1. Every line has exactly its declared length, and every field is in its own columns.
2. A number reads back as exactly what I gave, and is never truncated or rounded. In a field with a decimal mark, it has exactly one mark, followed by exactly the field's decimal places.
3. Text is cut only where my layout allows it.
4. Counts and totals equal the lines that were actually written, balancing lines included. A total that selects by a key or a file value never skips one of my lines just because its layout doesn't show it.
5. A new batch starts before a count, a total or a limit would overflow. No written group or file passes a limit with its balancing lines counted, and my own records alone never pass a limit on their total.
6. Each of my records is written exactly once, under a header with its own keys. One that lacks a key is never written, unless my layout makes that key optional.
7. I get either the whole file, or every field that wouldn't fit.
8. Each balancing line's amount is exactly the sum of my records that it selects in its group, reversed if I asked. It's missing only when that's zero.

## Other rules

### Values and fields
- A decimal with more places than its field is refused, unless the extra ones are zeros.
- A total or a balancing amount can be larger than an Int, though a supplied number can't.
- Padding spaces run past an implied decimal point, so -0.05 in six columns is `    -5`.
- An optional number that's left out has no sign, and adds nothing to a total.
- Trailing spaces count toward a text's length. A character that can't be written is refused even in the part that would be cut.

### Keys
- Keys are compared as they're supplied, before any padding or cutting, so "7" and "007" in a `digits` field get two batches with the same header. Numbers are compared by value.
- A fixed or computed field that's named after a key doesn't give that key, or make it optional.

### Where a batch ends
- Batches are filled in order, by their running totals, with no looking ahead. So under a two-digit total with no sign, -70, 60 and 60 are written, but 60, 60 and -70 are refused. With at most two records in a batch, 5, 5 and -3 are refused too, since the refund is left alone.
- A record that's too much for an empty batch, with its balancing lines or without, is reported against that batch, unless the next record brings the total back in range.
- A limit on a total applies on both sides of zero.
- A file with no records has its own header and trailer, and no groups.

### Negative totals
- A negative total or balancing amount in a field with no sign never starts a new batch. It's reported if it's still negative when the batch ends. So is a hash total, even if its last digits are zeros.
- While a balancing amount is negative in such a field, the totals that decide on room leave it out. So under a two-digit total, with a reversed amount that has no sign, 60, 50, -99 and -20 are refused, though one batch would have held them.
- A `:minus` field with a mark and just enough columns for zero is accepted, and no negative number fits it. It does have a sign, so a negative total in it starts a new batch.

### Sequences
- Before the first thing that it numbers, a sequence shows one less than its start. If that's -1 in a field with no sign, `Format(…)` accepts the declaration, and `write` refuses the file.
- A sequence that restarts in a group limits that group to as many of its selection as it could number, including any that come after the last line that shows it. So it can start a batch that no written field needed, and the file is refused if that's one batch too many.

### Mistakes in a selection
- A count, a total, a sequence or a limit can't select nothing. Nor can it name the filler, or a group, a header, a trailer or a balancing line from further out. A group does cover itself, as a count of one.
- A `:having` text is a mistake if its field is never written that way, such as `"2 "` for a number that's padded with zeros, or a date that doesn't exist. In a total, each text has to be possible on a line that has the field to add.
- A layout may repeat a field's name. That's a mistake only if a total uses the name and the fields can have different values, or a `:having` uses it and they differ in more than their position.
- A total by a key or a file value is a mistake once for each detail layout that it would skip. These come after all other mistakes, and a field that has another mistake gets both. That goes even for a total on a balancing line, which covers none of my lines.

### Declaring a balancing line
- Only a balancing layout has an amount. It's checked as a total of my own lines would be, so it can't name a balancing layout, or ask for a text that only those have.
- Any other count or total is checked against my detail layouts and the balancing layouts that it could cover. So a `:having` can't use the name of such a line's amount, which is computed.
- On a balancing line, a count, a total or a sequence that restarts in each `:record` can't name a group, a header, a trailer or another balancing line. A count or a total there may select only my own lines, and then shows zero, so an ACH offset can have an entry's count of addenda.
- A sequence on a balancing line can't restart in a group that's further in, and a block count can't go on one.

### How misfits are listed
- Misfits come in this order: file values, records as they were supplied, headers and trailers, balancing lines and then other computed fields, and limits. Their messages never quote a supplied value.
- A missing key is listed once for its record, under the layout of its first line. Such keys come before that line's fields, from the outside in. If any of those fields need the key, each of them is reported instead. A header, a trailer, a written balancing line or a following line that needs it is reported too. A record whose first layout is unknown isn't listed for its keys.
- A supplied or balancing amount that doesn't fit its own field is reported there, and is added to no total, though its line is still counted. Any field that doesn't fit counts as blank for a `:having`. Either can cause another misfit, such as a negative total, which goes once the first is mended.
- A balancing line's misfits have its group's place, or the file's.
- A group or a file that passes a limit both with and without its balancing lines is listed once.
- The columns that a misfit says a number needs include any decimal mark, and the digit before it.
