// Makes a random declaration and random records for it. The fields are narrow and the values few,
// so that keys repeat and groups often fill up.
import fixedwidth {
  Blocks, DecimalMark, Field, FileLayout, Group, Layout, Limit, Number, Record, Scope, Selection,
  Sign, Value, literal, max_count, max_total, number, text, whole,
}
import random { Rng }
import ./helpers { layout }

pub data Sample { file: FileLayout, records: List<Record>, values: List<(Text, Value)> }

pub fn sample(seed: u64, has_balancing: Bool) -> Sample {
  var rng = random.new(seed)
  file = declaration(has_balancing, edit rng)
  has_misfits = rng.chance(0.15)
  lowest = pick([0, 0, -9], edit rng)
  var records = List<Record>()
  for _ in 0..rng.below(30) { records.push(record(file, lowest, has_misfits, edit rng)) }
  Sample { file, records, values: file.values.map(name => (name, Value.text("S"))) }
}

// Returns a sample with a tight limit on a total, and a line inside that limit which balances it.
pub fn sample_with_limit(seed: u64) -> Sample {
  var given = sample(seed, true), rng = random.new(~seed)
  edit file = given.file
  limited = rng.between(0, file.groups.size)
  balanced = rng.between(limited, file.groups.size)
  edit limits = if limited == 0 { file.limits } else { file.groups[limited - 1].limits }
  limits.push(max_total("amount", whole(rng.between(20, 60)), amounts(edit rng)))
  edit lines = if balanced == 0 { file.balancing } else { file.groups[balanced - 1].balancing }
  lines.push(balancing(showing("contra", [], edit rng), edit rng))
  given
}

// Returns a sample whose amounts are in tenths. Each field that shows one picks its own mark.
pub fn sample_with_marks(seed: u64) -> Sample {
  var given = sample(seed, true), rng = random.new(~seed)
  edit file = given.file
  for edit line in file.details { add_marks(edit line, edit rng) }
  for edit line in file.balancing { add_marks(edit line, edit rng) }
  if edit file.header is some(line) { add_marks(edit line, edit rng) }
  if edit file.trailer is some(line) { add_marks(edit line, edit rng) }
  limit_in_tenths(edit file.limits)

  for edit group in file.groups {
    for edit line in group.balancing { add_marks(edit line, edit rng) }
    if edit group.header is some(line) { add_marks(edit line, edit rng) }
    if edit group.trailer is some(line) { add_marks(edit line, edit rng) }
    limit_in_tenths(edit group.limits)
  }

  given.records = given.records.map(record_in_tenths)
  given
}

fn in_tenths(value: Value) -> Value {
  if value is :number(n) { :number(Number(n.units, 1)) } else { value }
}

fn limit_in_tenths(edit limits: [Limit]) {
  for edit it in limits {
    if it.measure.field is not none { it.most = in_tenths(it.most) }
  }
}

fn record_in_tenths(original: Record) -> Record {
  lines = original.details.map(
    line => (line.layout, line.values.map(((name, value)) => (name, in_tenths(value))))
  )
  var made = Record(lines[0].0, lines[0].1)
  for (name, values) in lines[1..] { made = made.followed_by(name, values) }
  made
}

// Lays the line out again, after its name, since a field with a mark is wider.
fn add_marks(edit line: Layout, edit rng: Rng) {
  fields = line.fields.split_off(1)
  line.length = line.fields[0].last
  for field in fields {
    add_field(
      edit line,
      with_mark(Field { ..field, first: 1, last: field.last - field.first + 1 }, edit rng),
    )
  }
}

fn with_mark(take field: Field, edit rng: Rng) -> Field {
  :number(picture) = field.picture else return field
  is_total = field.source is :summary(measure) | :hash(measure) and measure.field is not none
  if not is_total and field.name is not "amount" | "sum" { return field }

  mark = pick(DecimalMark.all, edit rng)

  // Every amount has room for -0.9, but a total may have room for no negative number.
  has_sign = picture.sign is :trailing or picture.sign is :minus and not is_total
  last = if mark is :implied { field.last } else { max(field.last + 1, 3 + Int(has_sign)) }
  Field {
    ..number(field.name, 1, last, 1, picture.sign, mark: mark),
    source: if field.source is :fixed(value) { :fixed(in_tenths(value)) } else { field.source },
  }
}

fn pick<T: Copy>(choices: [T], edit rng: Rng) -> T { choices[rng.below(choices.size)] }

// The lines and groups come first, since the computed fields and the limits refer to them.
fn declaration(has_balancing: Bool, edit rng: Rng) -> FileLayout {
  var levels: List<Group> = [Group { name: "file" }], shared: List<Text> = ["sender"]
  for level in 1..1 + rng.below(5) {
    keys = List.filled_by(rng.below(4), at => "key {level}.{at}")
    levels.push(Group { name: "group {level}", keys })
  }

  for edit group in levels {
    shared.extend(group.keys)
    if rng.chance(0.7) {
      group.header = showing("{group.name} header", shared, edit rng)
    }

    if rng.chance(0.7) {
      group.trailer = showing("{group.name} trailer", shared, edit rng)
    }

    while has_balancing and group.balancing.size < 3 and rng.chance(0.4) {
      name = "{group.name} balance {group.balancing.size}"
      group.balancing.push(balancing(showing(name, shared, edit rng), edit rng))
    }
  }

  var details = ["item", "fee", "note"].map(name => showing(name, shared, edit rng))
  add_field(edit details[0], text("code", 1, 1))
  add_field(edit details[0], number("amount", 1, 2, sign: :minus))
  add_field(edit details[1], number("amount", 1, 3, sign: :trailing).optional())
  add_field(edit details[2], text("code", 1, 1).optional())

  for edit detail in details { add_computed(edit detail, levels.size, levels, edit rng) }
  names = copy levels
  for level, edit group in levels {
    if edit group.header is some(header) { add_computed(edit header, level, names, edit rng) }
    if edit group.trailer is some(trailer) { add_computed(edit trailer, level, names, edit rng) }
    for edit line in group.balancing {
      add_computed_to_balancing(edit line, level, names, edit rng)
    }

    while rng.chance(0.3) { group.limits.push(limit(level, names, edit rng)) }
  }

  edges = levels.flat_map(group => [group.header, group.trailer].filter_map(edge => edge))
  lines = details + edges + levels.flat_map(group => group.balancing)
  has_sender = lines.any(line => line.fields.any(field => field.name == "sender"))
  var file = FileLayout {
    details,
    groups: levels[1..],
    header: levels[0].header,
    balancing: levels[0].balancing,
    trailer: levels[0].trailer,
    limits: levels[0].limits,
    values: if has_sender { ["sender"] } else { [] },
  }

  if rng.chance(0.3) {
    filler = layout("filler", 2, [literal(1, 2, "99")])
    file.blocks = Blocks { lines: 1 + rng.below(5), filler }
    if edit file.trailer is some(trailer) {
      add_field(edit trailer, number("blocks", 1, 3).block_count())
    }
  }

  file
}

// Returns a layout that shows its own name, and some of the shared values.
fn showing(name: Str, shared: [Text], edit rng: Rng) -> Layout {
  var line = layout(name, name.size, [literal(1, name.size, name)])
  for key in shared {
    if rng.chance(0.6) { add_field(edit line, text(key, 1, 1).optional()) }
  }

  line
}

// Gives a line an amount. Totals add up either that, or else a fixed number.
fn balancing(take line: Layout, edit rng: Rng) -> Layout {
  if rng.chance(0.7) {
    add_field(edit line, text("code", 1, 1).fixed(:text(pick(["a", "b"], edit rng))))
  }

  name = pick(["amount", "amount", "sum"], edit rng)
  if name == "sum" {
    add_field(edit line, number("amount", 1, 2, sign: :minus).fixed(whole(rng.between(-9, 9))))
  }

  sign = pick([Sign.unsigned, :minus, :trailing], edit rng)
  is_reversed = rng.chance(if sign is :unsigned { 0.1 } else { 0.5 })
  field = number(name, 1, rng.between(2, 3) + Int(sign is :trailing), sign: sign)
  add_field(edit line, field.balance("amount", amounts(edit rng), is_reversed))
  line
}

// A balancing line is in the groups down to its own, and is also a record by itself.
fn add_computed_to_balancing(edit line: Layout, level: Int, levels: [Group], edit rng: Rng) {
  field = number("computed", 1, 2, sign: :minus)
  of_itself = pick([Selection.details, :lines, :named([line.name, "fee"])], edit rng)
  within = rng.between(0, level)
  add_field(edit line, match rng.below(6) {
    0 => field.count(of_itself)
    1 => field.sequence(:record, of_itself)
    2 => field.total("amount", amounts(edit rng))
    3 => field.sequence(scope(within, levels))
    else => field.sequence(scope(within, levels), selection(within, levels, edit rng))
  })
}

// Moves a field that starts in column 1 to the end of the line, after a gap.
fn add_field(edit line: Layout, field: Field) {
  start = line.length + 1
  line.fields.push(Field { ..field, first: start + 1, last: start + field.last })
  line.length = start + field.last
}

fn add_computed(edit line: Layout, level: Int, levels: [Group], edit rng: Rng) {
  for index in 0..rng.below(3) {
    name = "computed {index}"
    if rng.chance(0.35) {
      within = rng.between(0, level)
      of = if rng.chance(0.5) { some(selection(within, levels, edit rng)) } else { none }
      field = number(name, 1, width(within, levels, edit rng))
      start = pick([u64(1), 1, 1, 4, 0], edit rng)
      add_field(edit line, field.sequence(scope(within, levels), of, start))
      continue
    }

    columns = width(level, levels, edit rng)
    sign = pick([Sign.unsigned, :minus, :trailing], edit rng)
    field = match rng.below(5) {
      0 => number(name, 1, columns).hash_total("amount", amounts(edit rng))
      1 | 2 => number(name, 1, columns + 1, sign: sign).total("amount", amounts(edit rng))
      else => number(name, 1, columns).count(selection(level, levels, edit rng))
    }

    add_field(edit line, field)
  }
}

// The file and a record can't be split, so their fields are seldom too narrow.
fn width(level: Int, levels: [Group], edit rng: Rng) -> Int {
  if 0 < level < levels.size or rng.chance(0.1) { 1 + rng.below(2) } else { 4 }
}

fn scope(level: Int, levels: [Group]) -> Scope {
  if level == 0 {
    :file
  } else if level == levels.size {
    :record
  } else {
    :group(levels[level].name)
  }
}

fn limit(level: Int, levels: [Group], edit rng: Rng) -> Limit {
  scale = if level == 0 { 10 } else { 1 }
  if rng.chance(0.3) {
    max_total("amount", whole(scale * rng.between(20, 90)), amounts(edit rng))
  } else {
    max_count(scale * rng.between(2, 12), selection(level, levels, edit rng))
  }
}

// Returns a selection of things that a group at `level` can have.
fn selection(level: Int, levels: [Group], edit rng: Rng) -> Selection {
  var names: List<Text> = ["item", "fee", "note"]
  for at, group in levels {
    if at < level { continue }
    if at > 0 { names.push(group.name) }
    for edge in [group.header, group.trailer] {
      if edge is some(line) { names.push(line.name) }
    }

    for line in group.balancing { names.push(line.name) }
  }

  match rng.below(5) {
    0 => :details
    1 => :lines
    2 => :having("code", if rng.chance(0.5) { ["a"] } else { ["b", " "] })
    else => :named(rng.sample(names, 1 + rng.below(2)))
  }
}

fn amounts(edit rng: Rng) -> Selection {
  pick([Selection.details, :lines, :named(["fee"]), :having("code", ["a"])], edit rng)
}

fn record(file: FileLayout, lowest: Int, has_misfits: Bool, edit rng: Rng) -> Record {
  var keys = List<(Text, Value)>()
  for group in file.groups {
    for key in group.keys {
      if rng.chance(0.97) {
        keys.push((key, :text(if rng.chance(0.9) { "x" } else { "y" })))
      }
    }
  }

  (first, values) = detail(lowest, has_misfits, edit rng)
  var made = Record(first, values + keys)
  while rng.chance(0.25) {
    (next, more) = detail(lowest, has_misfits, edit rng)
    made = made.followed_by(next, more)
  }

  made
}

fn detail(lowest: Int, has_misfits: Bool, edit rng: Rng) -> (Text, List<(Text, Value)>) {
  is_bad = has_misfits and rng.chance(0.1)
  amount = (Text("amount"), whole(if is_bad { 100 } else { rng.between(lowest, 20) }))
  code = (Text("code"), Value.text(if is_bad { "ab" } else { pick(["a", "b"], edit rng) }))
  match rng.below(6) {
    0 => ("fee", [])
    1 => ("fee", [amount])
    2 => ("note", if rng.chance(0.5) { [code] } else { [] })
    else => ("item", [code, amount])
  }
}
