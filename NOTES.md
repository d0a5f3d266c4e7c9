# Notes

## Open questions
SPEC.md doesn't settle these. Each says what the package does for now.
- **Does a hash total count as truncating a number?** ACH and similar formats want the last ten digits of a sum. A field keeps only the last digits if it's declared as a hash total. An ordinary total never does.
- **What happens when the file's own count or total would overflow?** No batch can help, and the writer returns one file, so it reports that field.
- **Must records with the same keys arrive together?** No. They're gathered, in the order that each key first appears.

## Rules that must always hold
1. Every line has exactly its declared length, and every field is in its own columns.
2. A number reads back as exactly what I gave. It's never truncated or rounded.
3. Text is cut only where my layout allows it.
4. Counts and totals equal the detail records that were actually written.
5. A new batch starts before a count, a total or a limit would overflow.
6. Each of my records is written exactly once, under a header with its own keys.
7. I get either the whole file, or every field that wouldn't fit.
