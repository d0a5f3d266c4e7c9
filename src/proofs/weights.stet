// What a Tally adds up is what a reader of the text would.
part of tallies

internal spec fn Tally.is_for(self, measure: Measure, reach: Reach, file: FileLayout) -> Bool {
  layouts = file.listed()
  are_wanted_by(@wanted, measure.of)
    and @counts_groups.size == file.groups.size + 2
    and (every level, counts in @counts_groups { counts == counts_groups(file, measure, level) })
    and @terms.size == layouts.size
    and every index, term in @terms {
      if reaches(file, reach, layouts[index]) {
        is_term_for(term, measure, layouts[index], index < file.listed_details().size)
      } else {
        term is none
      }
    }
}

internal spec fn are_wanted_by(wanted: Set<List<u8>>, selection: Selection) -> Bool {
  :having(_, texts) = selection else return true
  every bytes: List<u8> {
    wanted.has(bytes) == any text in texts { text.bytes == bytes }
  }
}

internal spec fn is_term_for(
  found: Term?,
  measure: Measure,
  layout: Layout,
  is_detail: Bool,
) -> Bool {
  term = found else return not covers(measure, layout, is_detail)
  has_condition = if measure.of is :having(name, _) {
    term.condition is not none and term.condition == field_named(layout, name)
  } else {
    term.condition is none
  }

  has_addend = if measure.field is some(name) {
    term.addend is some(index)
      and index < layout.fields.size
      and field_named(layout, name) == some(layout.fields[index])
  } else {
    term.addend is none
  }

  covers(measure, layout, is_detail) and has_condition and has_addend
}

// Whether a measure reads only fields that are written before any total is worked out.
internal spec fn can_measure(details: [Layout], measure: Measure, places: Int) -> Bool {
  has_places(details, measure, places) and has_given_condition(details, measure.of)
}

internal spec fn has_given_condition(details: [Layout], selection: Selection) -> Bool {
  :having(name, _) = selection else return true
  every layout in details {
    if field_named(layout, name) is some(field) { is_given(field) } else { true }
  }
}

internal spec fn Tally.weights(self, entries: [Entry]) -> [Int] {
  entries.map(entry => @weight(entry))
}

internal proof fn weights_are_shares(
  job: Job,
  tally: Tally,
  measure: Measure,
  reach: Reach,
  places: Int,
  entries: [Entry],
) {
  require job.file.is_sound(),
    tally.is_for(measure, reach, job.file),
    can_measure(details_in(job.file, reach), measure, places)
  require are_drafted(job, entries)

  claim tally.weights(entries) == job.shares(measure, reach, entries)

  prove every entry in entries { tally.weight(entry) == job.share(measure, reach, entry) }
}

// A total that leaves out the balancing layouts adds up just the lines of the caller's records.
internal proof fn own_lines_have_own_shares(job: Job, measure: Measure, entries: [Entry]) {
  require job.file.is_sound(), are_drafted(job, entries), measure.field is not none

  claim job.shares(measure, :own_lines, entries) == job.own_shares(measure, entries)

  prove every level in 0..job.file.groups.size + 1 {
    every detail in job.file.details { not promises.balancing_at(job.file, level).has(detail) }
  } by {
    layouts.balancing_is_apart(job.file, level, level)
  }
}

// Every level reaches the caller's own lines.
internal proof fn can_measure_own_lines(
  file: FileLayout,
  level: Size,
  measure: Measure,
  places: Int,
) {
  require can_measure(details_in(file, :level(level)), measure, places)

  claim can_measure(details_in(file, :own_lines), measure, places)
}

// Their Sets may be in different orders, which no weight depends on.
internal proof fn equal_tallies_agree(
  a: Tally,
  b: Tally,
  measure: Measure,
  reach: Reach,
  file: FileLayout,
  entries: [Entry],
) {
  require a == b, b.is_for(measure, reach, file)

  claim a.is_for(measure, reach, file) and a.weights(entries) == b.weights(entries)
}

internal spec fn Tally.opening_weight(self, level: Int, header: Size?) -> Int {
  Int(@counts_groups.get(level) == some(true)) + @edge_weight(header)
}

internal spec fn Tally.edge_weight(self, edge: Size?) -> Int {
  Int(edge is some(layout) and @terms.get(layout) is some(some(_)))
}

// A header or a trailer adds the same, whatever its text.
internal proof fn edges_are_plain(
  tally: Tally,
  measure: Measure,
  reach: Reach,
  file: FileLayout,
  row: Row,
) {
  require tally.is_for(measure, reach, file), row.layout >= file.listed_details().size

  claim tally.row_weight(row) == tally.edge_weight(row.layout)
}

internal proof fn counts_never_fall(
  tally: Tally,
  measure: Measure,
  reach: Reach,
  file: FileLayout,
  entries: [Entry],
) {
  require tally.is_for(measure, reach, file), measure.field is none

  claim every weight in tally.weights(entries) { weight >= 0 }
}
