// Where each layout is in the list of them all.
part of layouts

spec fn if_any(layout: Layout?) -> [Layout] {
  if layout is some(it) { [it] } else { [] }
}

// The detail layouts, and the headers and trailers of the levels before this one.
internal spec fn FileLayout.listed_before(self, level: Int) -> [Layout] {
  claim @details.is_prefix_of(result)

  if level <= 0 { return @details }
  @listed_before(level - 1) + @edges_at(level - 1)
}

internal spec fn FileLayout.edges_at(self, level: Int) -> [Layout] {
  if_any(header_at(self, level)) + if_any(trailer_at(self, level))
}

internal spec fn FileLayout.listed(self) -> [Layout] {
  @listed_before(@groups.size + 2) + if @blocks is some(blocks) { [blocks.filler] } else { [] }
}

// Whether the layout's lines are directly in the groups at this level.
internal spec fn FileLayout.has_at(self, level: Int, layout: Layout) -> Bool {
  header_at(self, level) == some(layout)
    or trailer_at(self, level) == some(layout)
    or level == @groups.size + 1 and @details.has(layout)
}

internal spec fn have_distinct_names(layouts: [Layout]) -> Bool {
  layouts.all_distinct(layout => layout.name)
}

proof fn listing_grows(file: FileLayout, level: Int, later: Int) {
  require 0 <= level <= later
  decreases later

  claim file.listed_before(level).is_prefix_of(file.listed_before(later))

  if level < later { listing_grows(file, level, later - 1) }
}

// Whether the layout is in the list, among those of its level.
internal spec fn FileLayout.lists(self, level: Int, edge: Layout?) -> Bool {
  layout = edge else return true
  any at in @listed_before(level).size..@listed_before(level + 1).size {
    @listed().get(at) == some(layout)
  }
}

internal proof fn edges_are_listed(file: FileLayout, level: Int) {
  require 0 <= level < file.groups.size + 2

  claim file.lists(level, header_at(file, level)) and file.lists(level, trailer_at(file, level))

  listing_grows(file, level + 1, file.groups.size + 2)
  prove if header_at(file, level) is some(header) {
    file.listed().get(file.listed_before(level).size) == some(header)
  }
}

spec fn FileLayout.has_edge_named(self, level: Int, name: Str) -> Bool {
  header_at(self, level) is some(header) and header.name == name
    or trailer_at(self, level) is some(trailer) and trailer.name == name
}

proof fn names_tell_levels(file: FileLayout) {
  require have_distinct_names(file.listed())

  claim every level in 0..file.groups.size + 2 {
    every detail in file.details { not file.has_edge_named(level, detail.name) }
  } by {
    edges_are_listed(file, level)
  }

  claim every level in 0..file.groups.size + 2 {
    every outer in 0..level {
      every edge in file.edges_at(level) { not file.has_edge_named(outer, edge.name) }
    }
  } by {
    listing_grows(file, outer + 1, level)
  }
}

// What the writer relies on in a declaration that has no mistakes.
internal spec fn FileLayout.is_sound(self) -> Bool {
  have_distinct_names(@listed())
    and (every layout in @listed() { layout.is_sound() and @can_compute_all(layout) })
    and (every name in @values { not is_key(self, name) })
    and if @blocks is some(blocks) { blocks.lines >= 1 } else { true }
}

internal spec fn FileLayout.can_compute_all(self, layout: Layout) -> Bool {
  every field in layout.fields { is_given(field) or @can_compute(layout, field) }
}

// Whether a computed field has something to measure, and its line is inside what it covers.
internal spec fn FileLayout.can_compute(self, layout: Layout, field: Field) -> Bool {
  opaque

  :number(picture) = field.picture else return false
  can_measure(self, measure_in(layout, field), picture.places)
    and every level in 0..@groups.size + 2 {
      not @has_at(level, layout)
        or level_covered(self, field, level) <= level
          and (field.source is not :block_count or level == 0)
    }
}
