// A layout may have several fields of one name, such as an amount that's shown twice. A total or a
// condition that uses the name has to be true of them all.
import fixedwidth { Field, FileLayout, Record, number, text, whole }
import ./support/helpers { layout, lines_of, mistakes_in }

fn file_with(take fields: List<Field>, take summary: Field) -> FileLayout {
  FileLayout { details: [layout("item", 8, fields)], trailer: layout("end", 4, [summary]) }
}

test "a total can't name two fields that have different values" {
  fields: List<Field> = [number("amount", 1, 2).fixed(whole(0)), number("amount", 3, 4)]
  expect mistakes_in(file_with(fields, number("n", 1, 4).total("amount")))
    == ["end, n: the fields called amount in item can have different values"]
}

test "a condition can't name two fields that are written differently" {
  fields: List<Field> = [text("code", 1, 2), text("code", 3, 4, align: :right)]
  expect mistakes_in(file_with(fields, number("n", 1, 4).count(:having("code", [" A"]))))
    == ["end, n: the fields called code in item can be written differently"]
}

// The ways to declare a field called x.
type Style = plain | narrow | spaced | optional | optional_zeros | zero | seven | numbered

fn Style.field(self, first: Int) -> Field {
  plain = number("x", first, first + 2)
  match self {
    :plain => plain
    :narrow => number("x", first, first + 1)
    :spaced => number("x", first, first + 2, padding: :spaces)
    :optional => plain.optional()
    :optional_zeros => plain.optional(:zeros)
    :zero => plain.fixed(whole(0))
    :seven => plain.fixed(whole(7))
    :numbered => plain.sequence()
  }
}

fn records_for(fields: [Field]) -> List<Record> {
  is_required = fields.any(field => field.source is :supplied)
  is_taken = is_required or fields.any(field => field.source is :optional(_))
  given = if is_taken { [5, 7, 7].map(n => Record("item", [("x", whole(n))])) } else { [] }
  if is_required { given } else { given + [Record("item", [])] }
}

// Returns what the field's columns have on each detail line, and the number in the trailer.
fn read_back(file: FileLayout, field: Field) -> (List<Text>, Int?) {
  lines = lines_of(file, records_for(file.details[0].fields))
  details = lines[..lines.size - 1]
  (details.map(line => Text(line[field.first - 1..field.last])), lines[details.size].to_int())
}

test "a total is that of every field with its name" {
  (a, b) = (each(Style.all), each(Style.all))
  fields: List<Field> = [a.field(1), b.field(5)]
  file = file_with(fields, number("n", 1, 4).total("x"))
  if not mistakes_in(file).is_empty() {
    expect a is :numbered or a != b
    expect fields.any(field => field.source is not :supplied | :optional(_))
    return
  }

  for field in fields {
    (columns, total) = read_back(file, field)
    expect total == columns.sum(it => if it.is_blank() { 0 } else { digits_in(it) })
  }
}

fn digits_in(columns: Str) -> Int { columns.trim().to_int() else panic("x is a number") }

test "a condition selects the same lines by every field with its name" {
  (a, b) = (each(Style.all), each(Style.all))
  wanted = each("007", "  7", "07", "000", "   ")
  fields: List<Field> = [a.field(1), b.field(5)]
  count = number("n", 1, 4).count(:having("x", [wanted]))
  file = file_with(fields, count)
  if not mistakes_in(file).is_empty() {
    expect a != b or not mistakes_in(file_with([a.field(1)], count)).is_empty()
    return
  }

  for field in fields {
    (columns, counted) = read_back(file, field)
    expect counted == columns.count(it => it == wanted)
  }
}
