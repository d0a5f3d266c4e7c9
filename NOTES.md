# Notes

## Open questions
None.

## Rules that must always hold
1. Every line has exactly its declared length, and every field is in its own columns.
2. A number reads back as exactly what I gave. It's never truncated or rounded.
3. Text is cut only where my layout allows it.
4. Counts and totals equal the lines that were actually written, balancing lines included.
5. A new batch starts before a count, a total or a limit would overflow.
6. Each of my records is written exactly once, under a header with its own keys.
7. I get either the whole file, or every field that wouldn't fit.
8. A record that lacks a key is never written, unless my layout makes that key optional.
9. Each balancing line's amount is exactly the sum of my records that it selects in its group, reversed if I asked. It's missing only when that's zero.
10. A balancing line never takes a written group past a limit.
11. A number in a field with a decimal mark has exactly one mark, followed by exactly the field's decimal places.
12. Layouts that ask for no mark give the same answers as they did before there were marks, as quickly, and keep what's proved of them.
13. My own records in a written group or file never pass a limit on their total, whatever balancing lines there are.
14. A total that selects by a key or a file value never skips one of my lines just because its layout doesn't show it.

## Other rules
- A value that no field or key takes is refused, and so is one that's given twice, since either would be lost. For the same reason, a name in a FileLayout's `values` that no field takes is a mistake in the declaration.
- A missing key is listed once for its record, under the layout of its first line. Such keys come before that line's fields, from the outside in. If any of those fields need the key, each of them is reported instead. A header, a trailer, a written balancing line or a following line that needs it is reported too. A record whose first layout is unknown isn't listed for its keys.
- A fixed or computed field that's named after a key doesn't give that key, or make it optional.
- Records with equal keys needn't arrive together. They're gathered, in the order that each key first appears.
- Keys are compared as they're supplied, before any padding or cutting, so "7" and "007" in a `digits` field get two batches with the same header. Numbers are compared by value.
- A decimal with more places than its field is refused, unless the extra ones are zeros. Nothing is rounded.
- A supplied number has to fit in an Int once it has its field's decimal places, so 10 is refused in a field with 18 places, however wide. A total or a balancing line's amount can be larger.
- Padding spaces run past an implied decimal point, so -0.05 in six columns is `    -5`. With a mark, they stop at the digit before it.
- A decimal mark takes a column, so a total or a balancing line's amount with one has room for a digit less, and starts a new batch sooner. The columns that a misfit says it needs include the mark and the digit before it.
- A `:minus` field with a mark and just enough columns for zero is accepted, and no negative number fits it. It does have a sign, so a negative total in it starts a new batch, as any overflow does.
- Trailing spaces count toward a text's length. A character that can't be written is refused even in the part that would be cut.
- A total has the same decimal places as the fields that it adds up. An optional amount that's left out adds nothing.
- A hash total keeps only the last digits of its sum, as many as fit beside any decimal mark. An ordinary total never does.
- The hash total of a negative sum is refused as negative, even if its last digits are zeros. Negative amounts are fine while the sum isn't negative.
- An overflow in one of the file's own fields or balancing lines is reported, since no new batch could help.
- A count, a total, a sequence or a limit is a mistake in the declaration if it selects nothing, or names something that it could never cover: the filler, or a group, a header, a trailer or a balancing line from further out. A group does cover itself, as a count of one.
- A layout may repeat a field's name. That's a mistake only if a total uses the name and the fields can have different values, or a `:having` uses it and they differ in more than their position.
- A `:having` text is a mistake if its field is never written that way, such as `"2 "` for a number that's padded with zeros, or a date that doesn't exist. In a total, each text has to be possible on a line that has the field to add.
- A total by a key or a file value is a mistake once for each detail layout that has the field to add and doesn't show that value. These come after all other mistakes, and a field that has another mistake gets both. That goes even for a total on a balancing line, which covers none of my lines.
- An amount that doesn't fit its own field is reported there, and isn't added to any total. Any field that doesn't fit counts as blank for a `:having`. Either can cause another misfit, such as a negative total, which goes once the first is mended.
- An optional number that's left out is all spaces or all zeros, with no sign and no decimal mark.
- Batches are filled in order, by their running totals, with no looking ahead. A batch isn't kept open in the hope that a later refund will bring its total back in range. So 60, 60 and -70 are refused under a two-digit total with no sign. So are 5, 5 and -3 with at most two records in a batch, since the refund is left alone.
- A negative total or balancing amount in a field with no sign never starts a new batch. It's reported if it's still negative when the batch ends.
- While a balancing line's amount is negative in a field with no sign, the totals that decide on room leave it out. So a total can start a batch that a signed amount would have kept open. Under a two-digit total, with a reversed amount that has no sign, 60, 50, -99 and -20 are refused, though one batch would have held them.
- A record that's too much for an empty batch, with its balancing lines or without, is reported against that batch, unless the next record brings the total back in range.
- A sequence that restarts in a group limits that group to as many of its selection as it could number, including any that come after the last line that shows it. So it can start a batch that no written field needed, and the file is refused if that's one batch too many.
- Before the first thing that it numbers, a sequence shows one less than its start.
- A limit on a total applies on both sides of zero. A group or a file that passes it both with and without its balancing lines is listed once.
- A file with no records has its own header and trailer, and no groups.
- Misfits come in this order: file values, records as they were supplied, headers and trailers, balancing lines and then other computed fields, and limits. Their messages never quote a supplied value.
- A balancing line's misfits have its group's place, or the file's. One that's left out has none. If its amount doesn't fit, it still counts as a line, but the amount is added to no total.
- A balancing layout has exactly one amount, and no other layout has any. The amount is checked as a total of my own lines would be, so it can't name a balancing layout, or ask for a text that only those have.
- Any other count or total is checked against my detail layouts and the balancing layouts that it could cover. So a `:having` can't use the name of such a line's amount, which is computed.
- A count or a total on a balancing line, or a sequence that restarts in each `:record`, can't name a group, a header, a trailer or another balancing line. A new batch starts before such a total would overflow.
- A count or a total on a balancing line may select only my own lines, and then shows zero. So an ACH offset can have an entry's count of addenda.
- A sequence on a balancing line can't restart in a group that's further in, and a block count can't go on one.
