// What comes of writing: the file, or every field that wouldn't fit.
import ./layouts { LineEnding }
import ./reason { Reason }

// What a line belongs to. A record is known by its index in the caller's list.
pub type Place =
  | file
  | group(Int)        // The group's first record.
  | record(Int, Int)  // The record, and the index of the line within it.

pub data Line { place: Place, layout: Text, text: Text }

pub data File { lines: List<Line>, line_ending: LineEnding }

// Returns the file's contents.
pub fn File.text(self) -> Text {
  claim result.bytes == @lines.flat_map(line => line.text.bytes + @line_ending.characters.bytes)

  var contents = ""
  for line in @lines {
    contents.add(line.text)
    contents.add(@line_ending.characters)
  }

  contents
}

// `layout` or `field` is empty if the reason doesn't concern one. For a limit, they name the group
// and what's limited.
pub data Misfit { place: Place, layout: Text, field: Text, reason: Reason }

pub data Misfits { all: List<Misfit> }

pub Place is Shown {
  fn text(self) -> Text {
    match self {
      :file => "file"
      :group(record) => "group from records[{record}]"
      :record(record, 0) => "records[{record}]"
      :record(record, line) => "records[{record}].details[{line}]"
    }
  }
}

pub Misfit is Shown {
  fn text(self) -> Text {
    names = [@layout, @field].filter(name => not name.is_empty())
    "{@place}, {names.join(", ")}: {@reason}"
  }
}

pub Misfits is Shown {
  fn text(self) -> Text { @all.map(misfit => misfit.text()).join("\n") }
}
