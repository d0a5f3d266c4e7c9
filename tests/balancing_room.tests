// A record joins a group only if its fields still have room, with the balancing lines.
import fixedwidth { Group, Record, Sign, literal, number, whole }
import ./support/helpers { layout, lines_of, misfits_in }
import ./support/balanced_formats { batch, credits, journal, post, transfers }

test "a batch ends before its amount would overflow" {
  records = [post("OPS", 60), post("LAB", 7), post("OPS", -2), post("LAB", -7), post("OPS", 50)]
  expect lines_of(journal(:leading), records)
    == ["P+60", "P-02", "X-58OPS", "T+00", "P+50", "X-50OPS", "T+00", "P+07", "P-07", "T+00"]
}

// Returns the lines of a journal that has no trailer, so that only its contra can start a batch.
fn contras(sign: Sign, amounts: [Int]) -> Text {
  var file = journal(sign)
  file.groups[0].trailer = none
  lines_of(file, amounts.map(amount => post("A", amount))).map(line => line[..4]).join(" ")
}

test contras {
  :minus, [98, 1, 1]                => "P+98 P+01 X-99 P+01 X-01"
  :minus, [-98, -1, -1]             => "P-98 P-01 P-01 X100"
  :unsigned, [99, 99, -99, -99, -1] => "P+99 P+99 P-99 P-99 P-01 X001"
}

test "a negative amount with no sign is reported once, when its batch ends" {
  expect misfits_in(journal(:unsigned), [post("OPS", 60), post("OPS", -2), post("OPS", 5)])
    == ["group from records[0], contra, amount: is negative, and the field has no sign"]
}

test "while an amount is negative with no sign, a total has to fit without it" {
  records = [60, 50, -99, -20].map(amount => post("OPS", amount))
  expect misfits_in(journal(:unsigned), records)
    == ["group from records[0], contra, amount: is negative, and the field has no sign"]
}

test "an amount that's too much for one record is reported, unless the next brings it back" {
  var file = journal(:leading)
  file.groups[0].balancing[0].fields[1].last = 3
  expect misfits_in(file, [post("OPS", 60)])
    == ["group from records[0], contra, amount: needs 3 columns, and has 2"]
  expect lines_of(file, [post("OPS", 60), post("OPS", -55)]) == ["P+60", "P-55", "X-5 OPS", "T+00"]
}

test "a batch ends before a total on its balancing line would overflow" {
  var file = transfers()
  file.groups[0].balancing[0].fields[3] = number("again", 6, 7).total("amount")
  expect lines_of(file, credits([60, 39, 1])).filter(line => line.starts_with("D"))
    == ["D099999", "D001901"]
}

test "a section stays open if a new batch would bring it back in range" {
  var file = transfers()
  file.groups[0].balancing[0].fields[2] = number("bank", 5, 5, sign: :overpunch).fixed(whole(-9))
  file.groups[0].trailer = none
  banks = number("banks", 2, 2, sign: :overpunch).total("bank")
  trailer = layout("section end", 2, [literal(1, 1, "S"), banks])
  file.groups.insert(0, Group { name: "section", trailer })
  record = Record("pay", [("code", :text("C")), ("amount", whole(1)), ("bank", whole(6))])
  expect lines_of(file, List.filled(4, record)).map(line => line[..1]).join("") == "CCCDCDS"
}
