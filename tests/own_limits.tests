// A limit on a total holds for the caller's own records, as well as with the balancing lines.
import fixedwidth { FileLayout, max_total, number, whole }
import ./support/helpers { lines_of, misfits_in }
import ./support/ledgers { Usd, contra, ledger, payments }

type Limited = batch | file

// Each batch ends with a contra. Either it or the file is limited to a total of 1,000.
fn limited_ledger(limited: Limited, is_reversed: Bool) -> FileLayout {
  amount = number("amount", 2, 7, sign: :minus)
  var file = ledger(amount, amount.total("amount"))
  file.groups[0].balancing = [contra(amount, is_reversed)]
  edit limits = if limited is :batch { file.groups[0].limits } else { file.limits }
  limits.push(max_total("amount", whole(1000)))
  file
}

fn written(limited: Limited, is_reversed: Bool, amounts: [Usd]) -> Text {
  lines_of(limited_ledger(limited, is_reversed), payments(amounts)).join(" ")
}

test written {
  :batch, true, [900, 900, 900]  =>
    "P000900 X-00900 T000000 P000900 X-00900 T000000 P000900 X-00900 T000000"
  :batch, true, [600, 400, 1]    => "P000600 P000400 X-01000 T000000 P000001 X-00001 T000000"
  :batch, true, [-600, -400, -1] => "P-00600 P-00400 X001000 T000000 P-00001 X000001 T000000"
  :batch, true, [1001, -1]       => "P001001 P-00001 X-01000 T000000"
  :file, true, [600, 400]        => "P000600 P000400 X-01000 T000000"
  :batch, false, [300, 200, 100] => "P000300 P000200 X000500 T001000 P000100 X000100 T000200"
}

test "a payment that's beyond a batch's limit is reported once, with either contra" {
  expect misfits_in(limited_ledger(:batch, each(true, false)), payments([each(Usd(1001), -1001)]))
    == ["group from records[0], batch, total of amount: is beyond its limit of 1000"]
}

test "payments that are beyond the file's limit are reported once, with either contra" {
  amounts = List.filled(each(2, 3), each(Usd(900), -900))
  expect misfits_in(limited_ledger(:file, each(true, false)), payments(amounts))
    == ["file, total of amount: is beyond its limit of 1000"]
}
