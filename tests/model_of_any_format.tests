// Compares the writer with a plain model, on random declarations. The model shares no code with the
// writer. It lays the whole file out afresh for each place that it tries a record in.
import decimal { Places }
import fixedwidth {
  Field, FileLayout, Format, Group, Layout, Limit, Measure, Number, Place, Record, Value,
}
import ./support/random_formats { Sample, sample, sample_with_limit, sample_with_marks }

// A record, and the groups that it's in. Each is known by its first record, and they go from the
// file, which is -1, to the record itself.
data Seat { record: Int, path: List<Int> }

// A line, or the start of a group, with the path of what it's directly inside. A balancing line is
// inside a record of its own, whose number is below -1.
data Item {
  path: List<Int>,
  name: Text,
  layout: Layout?,
  place: Place,
  values: List<(Text, Value)>,
}

// What comes of writing: the lines, or else the place and the field of each misfit.
type Outcome = written(List<(Place, Text)>) | refused(List<Text>)

fn levels(file: FileLayout) -> List<Group> {
  FileLayout { header, balancing, trailer, limits, .. } = file
  [Group { name: "file", header, balancing, trailer, limits }]
    + file.groups
    + [Group { name: "record" }]
}

fn value_in(values: [(Text, Value)], name: Str) -> Value? {
  (try values.first_where(pair => pair.0 == name)).1
}

// Returns how many of the declared levels two records have the same keys for.
fn shared_levels(file: FileLayout, a: Record, b: Record) -> Int {
  file.groups.find_where(
    group => group.keys.any(
      key => value_in(a.details[0].values, key) != value_in(b.details[0].values, key)
    )
  ) else file.groups.size
}

// Lays out the group at `path`, which has just these seats.
fn lay_out(given: Sample, path: List<Int>, seats: [Seat]) -> List<Item> {
  group = levels(given.file)[path.size - 1]
  first = path[path.size - 1]
  place = if first < 0 { Place.file } else { Place.group(first) }
  keys = if first < 0 { [] } else { given.records[first].details[0].values }
  shared = given.values + keys.filter(pair => pair.0.starts_with("key"))

  var items: List<Item> = [Item { path, name: group.name, layout: none, place, values: [] }]
  if group.header is some(layout) {
    items.push(Item { path, name: layout.name, layout, place, values: shared })
  }

  if path.size == given.file.groups.size + 2 {
    for line, detail in given.records[first].details {
      items.push(Item {
        path,
        name: detail.layout,
        layout: given.file.details.first_where(layout => layout.name == detail.layout),
        place: :record(first, line),
        values: detail.values + shared,
      })
    }
  } else {
    for inner in seats.chunks_by(seat => seat.path[path.size]) {
      items.append(lay_out(given, path + [inner[0].path[path.size]], inner))
    }
  }

  for index, layout in group.balancing {
    amount = amount_for(layout, items) else continue
    values = [amount] + shared
    items.push(Item { path: path + [-2 - index], name: layout.name, layout, place, values })
  }

  if group.trailer is some(layout) {
    items.push(Item { path, name: layout.name, layout, place, values: shared })
  }

  items
}

fn is_balancing(item: Item) -> Bool { item.path[item.path.size - 1] < -1 }

// Returns the name and the value of a balancing line's amount, or none if that's zero.
fn amount_for(layout: Layout, group: [Item]) -> (Text, Value)? {
  for field in layout.fields {
    :balance(balance) = field.source else continue
    measure = Measure { of: balance.of, field: balance.field }
    sum = group.sum(item => if item.place is :record(_, _) { share_of(item, measure) } else { 0 })
    if sum != 0 {
      return (field.name, value_of(field, if balance.is_reversed { -sum } else { sum }))
    }
  }

  none
}

fn places_of(field: Field) -> Places {
  if field.picture is :number(picture) { picture.places } else { 0 }
}

// The model adds up a number's digits as its field has them, without the decimal point.
fn units_of(field: Field, number: Number) -> Int {
  number.units * Int(10).pow(places_of(field) - number.places)
}

fn value_of(field: Field, units: Int) -> Value { :number(Number(units, places_of(field))) }

fn mark_of(field: Field) -> Str {
  :number(picture) = field.picture else return ""
  match picture.mark {
    :implied => ""
    :point => "."
    :comma => ","
  }
}

// Returns what a field's columns have, or none if it doesn't fit.
fn columns(field: Field, value: Value) -> Text? {
  width = field.last - field.first + 1
  written = match value {
    :text(text) => text.pad_end(width)
    :number(number) => try digits_of(field, units_of(field, number))
    :date(_) => panic("no sample has a date")
  }

  if written.size == width { written } else { none }
}

fn digits_of(field: Field, n: Int) -> Text? {
  width = field.last - field.first + 1
  :number(picture) = field.picture else panic("a sample's values have the right kinds")
  one = Int(10).pow(picture.places)
  digits = if picture.mark is :implied {
    "{n.abs()}"
  } else {
    "{n.abs() / one}{mark_of(field)}{(n.abs() % one).zero_pad(picture.places)}"
  }

  if picture.sign is :trailing {
    return digits.pad_start(width - 1, '0') + if n < 0 { "-" } else { "+" }
  }

  if n >= 0 { return digits.pad_start(width, '0') }
  if picture.sign is :unsigned { none } else { "-" + digits.pad_start(width - 1, '0') }
}

fn supplied(item: Item, field: Field) -> Text? {
  if field.source is :fixed(value) { return columns(field, value) }
  value = value_in(item.values, field.name) else return " ".repeat(field.last - field.first + 1)
  columns(field, value)
}

fn field_of(item: Item, name: Str) -> Field? {
  (try item.layout).fields.first_where(field => field.name == name)
}

fn share_of(item: Item, measure: Measure) -> Int {
  is_detail = item.place is :record(_, _) or is_balancing(item)
  is_selected = match measure.of {
    :details => is_detail
    :lines => item.layout is not none
    :named(names) => names.has(item.name)
    :having(name, texts) =>
      field_of(item, name) is some(field) and texts.has(supplied(item, field) else " ")
  }

  if not is_selected { return 0 }
  name = measure.field else return 1
  field = field_of(item, name) else return 0
  if field.source is :fixed(:number(fixed)) { return units_of(field, fixed) }
  some(:number(number)) = value_in(item.values, name) else return 0
  if supplied(item, field) is none { 0 } else { units_of(field, number) }
}

fn sum_in(items: [Item], path: [Int], measure: Measure) -> Int {
  items.sum(item => if item.path.first_items(path.size) == path {
    share_of(item, measure)
  } else {
    0
  })
}

// A computed field's measure and the level that it covers, on a line at `level`.
fn coverage(file: FileLayout, layout: Layout, field: Field, level: Int) -> (Measure, Int)? {
  match field.source {
    :summary(measure) | :hash(measure) => (measure, level)
    :block_count => (Measure { of: :lines }, 0)
    :sequence(sequence) => {
      within = match sequence.within {
        :file => 0
        :group(name) => try levels(file).find_where(group => group.name == name)
        :record => level
      }

      (Measure { of: sequence.of else :named([layout.name]) }, within)
    }
    :supplied | :optional(_) | :fixed(_) | :balance(_) => none
  }
}

fn written(file: FileLayout, items: [Item], at: Int, layout: Layout, field: Field) -> Text? {
  item = items[at]
  (measure, level) =
    coverage(file, layout, field, item.path.size - 1) else return supplied(item, field)
  path = item.path[..level + 1]
  sum = sum_in(items, path, measure)
  number = match field.source {
    :sequence(sequence) => Int(sequence.start) - 1 + sum_in(items[..at + 1], path, measure)
    :hash(_) => if sum < 0 {
      return none
    } else {
      sum % Int(10).pow(field.last - field.first + 1 - mark_of(field).size)
    }
    :block_count => sum.ceil_div(file.blocks?.lines else 1)
    else => sum
  }

  columns(field, value_of(field, number))
}

fn is_beyond(file: FileLayout, limit: Limit, items: [Item], path: [Int]) -> Bool {
  :number(most) = limit.most else return false
  addend = file.details[0].fields.first_where(field => limit.measure.field == some(field.name))
  with_balancing = sum_in(items, path, limit.measure)
  field = addend else return with_balancing > most.units
  own = sum_in(items.filter(item => not is_balancing(item)), path, limit.measure)
  max(with_balancing.abs(), own.abs()) > units_of(field, most)
}

// Whether the group at `path` has no count, total or sequence that's too large.
fn has_room(file: FileLayout, items: [Item], path: [Int]) -> Bool {
  all_levels = levels(file)
  var lines = file.details.map(layout => (layout, all_levels.size - 1))
  for level, group in all_levels {
    lines.extend([group.header, group.trailer].filter_map(edge => edge.map(it => (it, level))))
    lines.extend(group.balancing.map(layout => (layout, all_levels.size - 1)))
  }

  for (layout, line_level) in lines {
    for field in layout.fields {
      (measure, level) = coverage(file, layout, field, line_level) else continue
      if level != path.size - 1 or field.source is :hash(_) { continue }
      var number = sum_in(items, path, measure)
      if field.source is :sequence(sequence) { number += Int(sequence.start) - 1 }
      if is_too_large(field, number) { return false }
    }
  }

  own = items.filter(item => is_balancing(item) and item.path[..item.path.size - 1] == path)
  not own.any(has_too_large_sum)
    and not all_levels[path.size - 1].limits.any(limit => is_beyond(file, limit, items, path))
}

// A negative number with no sign starts no group.
fn is_too_large(field: Field, number: Int) -> Bool {
  if number < 0 and field.picture is :number(picture) and picture.sign is :unsigned { return false }
  columns(field, value_of(field, number)) is none
}

// Whether a balancing line's amount, or a total of just that line, is too large for its field.
fn has_too_large_sum(line: Item) -> Bool {
  layout = line.layout else return false
  layout.fields.any(field => match field.source {
    :balance(_) => value_in(line.values, field.name) is some(:number(it))
      and is_too_large(field, units_of(field, it))
    :summary(measure) => is_too_large(field, share_of(line, measure))
    else => false
  })
}

// Each record joins as many of the last one's groups as have its keys, and room for it.
fn plan(given: Sample) -> List<Seat> {
  Sample { file, records, .. } = given
  order = List
    .filled_by(records.size, index => index)
    .sorted_by(
      index => List.filled_by(
        file.groups.size,
        depth => records.find_where(other => shared_levels(file, other, records[index]) > depth)
          else 0,
      )
    )

  var seats = List<Seat>()
  for record in order {
    last = copy seats.last() else Seat { record, path: [-1] }
    most = min(shared_levels(file, records[last.record], records[record]) + 1, last.path.size)
    for joined in reverse 1..most + 1 {
      path = last.path[..joined] + List.filled(file.groups.size + 2 - joined, record)
      items = lay_out(given, [-1], seats + [Seat { record, path }])
      if every depth in 2..joined + 1 { has_room(file, items, path[..depth]) } {
        seats.push(Seat { record, path })
        break
      }
    }
  }

  seats
}

// Returns a misfit for each key that a record lacks, unless an optional field shows that key.
fn missing_keys(given: Sample) -> List<Text> {
  edges = levels(given.file).flat_map(group => [group.header, group.trailer].filter_map(it => it))
  balancing = levels(given.file).flat_map(group => group.balancing)
  fields = (given.file.details + edges + balancing).flat_map(layout => layout.fields)
  var misfits = List<Text>()
  for key in given.file.groups.flat_map(group => group.keys) {
    if fields.any(field => field.name == key and field.source is :optional(_)) { continue }
    for index, record in given.records {
      first = record.details[0]
      if value_in(first.values, key) is none {
        misfits.push("records[{index}], {first.layout}, {key}")
      }
    }
  }

  misfits
}

fn modeled(given: Sample) -> Outcome {
  file = given.file
  items = lay_out(given, [-1], plan(given))
  var lines = List<(Place, Text)>(), misfits = missing_keys(given)
  for at, item in items {
    layout = item.layout else {
      for limit in levels(file)[item.path.size - 1].limits {
        name = if limit.measure.field is none { "count" } else { "total of amount" }
        group = if item.place is :file { "" } else { item.name[..] }
        if is_beyond(file, limit, items, item.path) {
          misfits.push("{item.place}, {group}, {name}")
        }
      }

      continue
    }

    var line = ""
    for field in layout.fields {
      text = written(file, items, at, layout, field)
      if text is none { misfits.push("{item.place}, {layout.name}, {field.name}") }
      line = line.pad_end(field.first - 1) + (text else "")
    }

    lines.push((item.place, line))
  }

  while file.blocks is some(blocks) and lines.size % blocks.lines != 0 { lines.push((:file, "99")) }
  if misfits.is_empty() { :written(lines) } else { :refused(misfits.sorted()) }
}

fn actual(given: Sample) -> Outcome {
  format = Format(given.file)
  file = format.write(given.records, given.values) catch misfits {
    return :refused(misfits.all.map(it => "{it.place}, {it.layout}, {it.field}").sorted())
  }

  :written(file.lines.map(line => (line.place, line.text)))
}

test "any format's lines or misfits are the model's" (seed: u64) {
  given = sample(seed, each(false, true))
  expect actual(given) == modeled(given)
}

// Whether a record opens a group at `level`, though it has the same keys as the one before it.
fn is_split_at(given: Sample, seats: [Seat], level: Int) -> Bool {
  any at in 1..seats.size {
    (before, after) = (seats[at - 1], seats[at])
    shared_levels(given.file, given.records[before.record], given.records[after.record]) >= level
      and before.path[level - 1] == after.path[level - 1]
      and before.path[level] != after.path[level]
  }
}

test "the samples include refusals, and files that are split at each level" {
  var refused = 0, splits = [0; 4]
  for seed in 0..400 {
    given = sample(u64(seed), false)
    outcome = actual(given)
    expect outcome == modeled(given)
    if outcome is :refused(_) {
      refused += 1
      continue
    }

    seats = plan(given)
    for at, edit count in splits { count += Int(is_split_at(given, seats, at + 1)) }
  }

  expect 40 <= refused <= 200 and splits.all(count => count > 0)
}

test "the samples with balancing lines include refusals, and splits that only those lines cause" {
  var refused = 0, balanced = 0, moved = 0
  for seed in 0..300 {
    given = sample(u64(seed), true)
    outcome = actual(given)
    expect outcome == modeled(given)
    :written(lines) = outcome else {
      refused += 1
      continue
    }

    balanced += Int(lines.any(line => line.1.contains("balance")))
    var plain = copy given
    for edit group in plain.file.groups { group.balancing.clear() }
    moved += Int(plan(plain) != plan(given))
  }

  expect refused >= 30 and balanced >= 60 and moved >= 20
}

test "any format with a limit on a balanced total has the model's lines or misfits" (seed: u64) {
  given = sample_with_limit(seed)
  expect actual(given) == modeled(given)
}

test "any format with decimal marks has the model's lines or misfits" (seed: u64) {
  given = sample_with_marks(seed)
  expect actual(given) == modeled(given)
}

test "the samples with marks include refusals, and split files that have both marks" {
  var refused = 0, split = 0
  for seed in 0..300 {
    given = sample_with_marks(u64(seed))
    outcome = actual(given)
    expect outcome == modeled(given)
    :written(lines) = outcome else {
      refused += 1
      continue
    }

    has_both = [".", ","].all(mark => lines.any(line => line.1.contains(mark)))
    split += Int(has_both and is_split_at(given, plan(given), 1))
  }

  expect refused >= 30 and split >= 20
}
