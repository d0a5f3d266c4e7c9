// Which layout each line has, and what its supplied and fixed fields show.
part of promises

// Whether the lines are those of the entries, and then just enough filler to end a block.
internal spec fn Job.has_lines(self, lines: [Line], entries: [Entry]) -> Bool {
  written = with_text(entries)
  written.size <= lines.size
    and (every at, entry in written { @is_line_of(lines[at], entry) })
    and if @file.blocks is some(blocks) {
      lines.size - written.size < blocks.lines
        and lines.size % blocks.lines == 0
        and every line in lines[written.size..] { @is_filler(line, blocks.filler) }
    } else {
      lines.size == written.size
    }
}

internal spec fn with_text(entries: [Entry]) -> [Entry] {
  entries.filter(entry => entry.row is not none)
}

internal spec fn Job.is_line_of(self, line: Line, entry: Entry) -> Bool {
  entry.row is some(row)
    and line.text.bytes == row.bytes
    and @layout_at(entry.slot) is some(layout)
    and line.layout == layout.name
    and line.place == place_of(entry.slot)
}

internal spec fn Job.is_filler(self, line: Line, filler: Layout) -> Bool {
  line.layout == filler.name
    and line.place is :file
    and @shows_values(:file, filler, line.text.bytes)
}

internal spec fn Job.has_right_text(self, entry: Entry) -> Bool {
  layout = @layout_at(entry.slot) else return entry.row is none and entry.slot is not :detail(_, _)
  row = entry.row else return is_left_out(entry)
  @shows_values(place_of(entry.slot), layout, row.bytes)
}

internal spec fn is_left_out(entry: Entry) -> Bool {
  entry.slot is :balancing(_, _, _) and entry.row is none
}

// The layout of an entry's line, if it has one.
internal spec fn Job.layout_of(self, entry: Entry) -> Layout? {
  if is_left_out(entry) { none } else { @layout_at(entry.slot) }
}

// It's none for a group that has no header, or no trailer.
internal spec fn Job.layout_at(self, slot: Slot) -> Layout? {
  match slot {
    :opening(level, _) => header_at(@file, level)
    :closing(level, _) => trailer_at(@file, level)
    :balancing(level, _, index) => balancing_at(@file, level).get(index)
    :detail(record, line) => {
      detail = try (try @records.get(record)).details.get(line)
      @file.details[try find_detail(@file, detail.layout)]
    }
  }
}

internal spec fn place_of(slot: Slot) -> Place {
  match slot {
    :opening(_, first) | :closing(_, first) | :balancing(_, first, _) => place_of_group(first)
    :detail(record, line) => :record(record, line)
  }
}

// The place of a group's header, balancing lines and trailer. Only the file has no first record.
internal spec fn place_of_group(first_record: Size?) -> Place {
  if first_record is some(record) { :group(record) } else { :file }
}

// A line shows its own values, its record's keys and the file's values.
internal spec fn Job.value_at(self, place: Place, name: Str) -> Value? {
  match place {
    :file => value_in(@values, name)
    :group(record) => @shared_value(record, name)
    :record(record, line) => {
      detail = try (try @records.get(record)).details.get(line)
      value_in(detail.values, name) else @shared_value(record, name)
    }
  }
}

internal spec fn Job.shared_value(self, record: Int, name: Str) -> Value? {
  first_line = (try @records.get(record)).details[0]
  if is_key(@file, name) and value_in(first_line.values, name) is some(key) { return key }
  value_in(@values, name)
}

internal spec fn Job.shows_values(self, place: Place, layout: Layout, text: [u8]) -> Bool {
  text.size == layout.length and every field in layout.fields {
    shows_value(field, columns(text, field), @value_at(place, field.name))
  }
}

// `given` is the value that has the field's name, if there is one.
internal spec fn shows_value(field: Field, columns: [u8], given: Value?) -> Bool {
  opaque

  units = units_in(field, columns)
  match field.source {
    :fixed(value) => pictures.shows(field.picture, columns, units, value)
    :supplied => given is some(value) and pictures.shows(field.picture, columns, units, value)
    :optional(padding) => if given is some(value) {
      pictures.shows(field.picture, columns, units, value)
    } else {
      every byte in columns { byte == padding.byte }
    }
    :summary(_) | :hash(_) | :sequence(_) | :block_count | :balance(_) => true
  }
}

internal spec fn columns(text: [u8], field: Field) -> [u8] {
  if 1 <= field.first <= field.last <= text.size { text[field.first - 1..field.last] } else { [] }
}

// The number that a field's columns have, without its decimal point. A blank field counts as 0.
internal spec fn units_in(field: Field, columns: [u8]) -> Int {
  opaque

  :number(picture) = field.picture else return 0
  number_in(columns, picture) else 0
}
