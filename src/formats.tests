import ./layouts {
  Blocks, Field, Group, Layout, Limit, Measure, Scope, Selection, Sequence, Source,
}
import ./pictures { NumberPicture, Picture }
import ./values { Number }

// With so few names, what a declaration refers to often exists.
type Name = item | batch | header | amount | extra

type Pick = details | lines | named(Name) | having(Name)

type Role =
  | supplied
  | optional
  | fixed(Value)
  | count(Pick)
  | total(Name, Pick)
  | hash(Name, Pick)
  | in_file(Pick, u64)
  | in_group(Name, Pick, u64)
  | in_record(Pick, u64)
  | block_count

type Column = Int where 0 <= it <= 12
type Index = Int where 0 <= it <= 3

fn Pick.selection(self) -> Selection {
  match self {
    :details => :details
    :lines => :lines
    :named(name) => :named([name.name])
    :having(name) => :having(name.name, ["01"])
  }
}

fn Role.source(self) -> Source {
  match self {
    :supplied => :supplied
    :optional => :optional(:zeros)
    :fixed(value) => :fixed(value)
    :count(pick) => :summary(Measure { of: pick.selection() })
    :total(name, pick) => :summary(Measure { of: pick.selection(), field: name.name })
    :hash(name, pick) => :hash(Measure { of: pick.selection(), field: name.name })
    :in_file(pick, start) => sequence(:file, pick, start)
    :in_group(name, pick, start) => sequence(:group(name.name), pick, start)
    :in_record(pick, start) => sequence(:record, pick, start)
    :block_count => :block_count
  }
}

fn sequence(take within: Scope, pick: Pick, start: u64) -> Source {
  :sequence(Sequence { within, of: pick.selection(), start })
}

const plain_number = Picture.number(NumberPicture { places: 0, sign: :unsigned, padding: :zeros })

// Puts `field` in one of the file's four layouts.
fn file_with(field: Field, at: Index, take limits: List<Limit>) -> FileLayout {
  var lines =
    ["item", "header", "trailer", "filler"].map(name => Layout { name, length: 10, fields: [] })
  lines[0].fields.push(Field { name: "amount", first: 1, last: 2, picture: plain_number })
  lines[at].fields.push(field)
  FileLayout {
    details: [lines[0]],
    groups: [Group { name: "batch", keys: ["extra"], header: lines[1], limits }],
    trailer: lines[2],
    blocks: Blocks { lines: 4, filler: lines[3] },
  }
}

test "any declaration and values are either refused or written in full" (
  role: Role,
  picture: Picture,
  last: Column,
  limit: (Pick, Name?, Value)?,
  extras: List<Value>,
) {
  field = Field {
    name: "extra",
    first: 3,
    last,
    picture: each(plain_number, picture),
    source: role.source(),
  }

  var limits = List<Limit>()
  if limit is some((pick, name, most)) {
    limits.push(Limit {
      measure: Measure { of: pick.selection(), field: name.map(it => Text(it.name)) },
      most,
    })
  }

  format = Format(file_with(field, each(0..4), limits)) catch bad {
    expect "{bad}".lines().size == bad.mistakes.size > 0
    return
  }

  records =
    extras.map(extra => Record("item", [("amount", :number(Number(1, 0))), ("extra", extra)]))
  file = format.write(records) catch misfits {
    expect "{misfits}".lines().size == misfits.all.size > 0
    return
  }

  expect file.lines.count(line => line.layout == "item") == records.size
  expect file.lines.size % 4 == 0 and file.text().size == file.lines.size * 11
}
