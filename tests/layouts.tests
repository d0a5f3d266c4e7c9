import fixedwidth {
  Blocks, Field, FileLayout, Group, date, literal, max_count, number, text, whole,
}
import ./support/helpers { layout, mistakes_in }

fn mistakes_in_line(take fields: List<Field>) -> List<Text> {
  mistakes_in(FileLayout { details: [layout("item", 10, fields)] })
}

test "fields may come in any order, and leave gaps" {
  expect mistakes_in_line([number("n", 8, 10), literal(1, 1, "D"), text("t", 2, 5)]).is_empty()
}

test "a field has to be inside its line" {
  (first, last) = each((0, 3), (8, 11), (5, 4), (Int.min_value(), Int.max_value()))
  expect mistakes_in_line([text("t", first, last)])
    == ["item, t: columns {first} to {last} aren't a range within 1 to 10"]
}

test "fields can't share a column" {
  (first, last) = each((1, 3), (6, 9), (4, 5), (1, 10))
  expect mistakes_in_line([text("a", 3, 6), text("b", first, last)]) == ["item, b: overlaps a"]
}

test "every field's mistake is reported" {
  fields: List<Field> = [
    literal(1, 1, "AB"),
    number("n", 2, 2, sign: :trailing),
    date("due", 3, 8, :yyyymmdd),
    number("version", 9, 10).fixed(whole(100)),
  ]

  expect mistakes_in_line(fields) == [
    `item, "AB": its fixed value needs 2 columns, and has 1`,
    "item, n: the sign leaves no column for a digit",
    "item, due: yyyymmdd takes 8 columns, and not 6",
    "item, version: its fixed value needs 3 columns, and has 2",
  ]
}

test "a layout needs a length and a name of its own" {
  expect mistakes_in(FileLayout { details: [layout("item", 0, []), layout("item", 5, [])] })
    == ["item: more than one layout or group has this name", "item: a line can't have 0 columns"]
}

test "a date's field can't be wider than its order" {
  expect mistakes_in_line([date("due", 1, 8, :yymmdd)])
    == ["item, due: yymmdd takes 6 columns, and not 8"]
}

test "a file value needs a field that takes it" {
  field = each(
    text("sendr", 1, 2).optional(),
    text("sender", 1, 2).fixed(:text("HQ")),
    number("sender", 1, 2).sequence(),
  )

  expect mistakes_in(FileLayout { values: ["sender"], details: [layout("item", 2, [field])] })
    == ["sender: no field takes this file value"]
}

test "one call reports every kind of mistake" {
  file = FileLayout {
    values: ["bank", "day"],
    groups: [Group { name: "item", keys: ["bank"], limits: [max_count(-1)] }],
    details: [layout("item", 1, [text("bank", 1, 2)])],
    trailer: layout("end", 2, [text("id", 1, 1), number("total", 2, 2).total("amount")]),
    blocks: Blocks { lines: 0, filler: layout("filler", 1, []) },
  }

  expect mistakes_in(file) == [
    "item: more than one layout or group has this name",
    "bank: more than one key or file value has this name",
    "item, bank: columns 1 to 2 aren't a range within 1 to 1",
    "day: no field takes this file value",
    "end, id: isn't a file value, or a key of this group or one around it",
    "file: a block can't have 0 lines",
    "end, total: no selected detail layout has a field amount",
    "item, limit on count: can't be negative",
  ]
}
