// A layout may have several fields of one name, such as an amount that's shown twice. A total or a
// condition that uses the name has to be true of them all.
import fixedwidth { Field, FileLayout, number, text, whole }
import ./helpers { layout, mistakes_in }

fn file_with(take fields: List<Field>, take summary: Field) -> FileLayout {
  FileLayout { details: [layout("item", 8, fields)], trailer: layout("end", 4, [summary]) }
}

test "a total can't name two fields that have different values" {
  fields: List<Field> = [number("amount", 1, 2).fixed(whole(0)), number("amount", 3, 4)]
  expect mistakes_in(file_with(fields, number("n", 1, 4).total("amount")))
    == ["end, n: the fields called amount in item can have different values"]
}

test "a condition can't name two fields that are written differently" {
  fields: List<Field> = [text("code", 1, 2), text("code", 3, 4, align: :right)]
  expect mistakes_in(file_with(fields, number("n", 1, 4).count(:having("code", [" A"]))))
    == ["end, n: the fields called code in item can be written differently"]
}
