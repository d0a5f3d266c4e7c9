// Where each layout is in the list of them all.
part of layouts

spec fn if_any(layout: Layout?) -> [Layout] {
  if layout is some(it) { [it] } else { [] }
}

internal spec fn FileLayout.balancing_before(self, level: Int) -> [Layout] {
  if level <= 0 { return [] }
  @balancing_before(level - 1) + balancing_at(self, level - 1)
}

internal spec fn FileLayout.listed_balancing(self) -> [Layout] {
  @balancing_before(@groups.size + 1)
}

// The layouts that count as details, which come first in the list.
internal spec fn FileLayout.listed_details(self) -> [Layout] { @details + @listed_balancing() }

// Those, and the headers and trailers of the levels before this one.
internal spec fn FileLayout.listed_before(self, level: Int) -> [Layout] {
  claim @listed_details().is_prefix_of(result)

  if level <= 0 { return @listed_details() }
  @listed_before(level - 1) + @edges_at(level - 1)
}

internal spec fn FileLayout.edges_at(self, level: Int) -> [Layout] {
  if_any(header_at(self, level)) + if_any(trailer_at(self, level))
}

internal spec fn FileLayout.listed(self) -> [Layout] {
  @listed_before(@groups.size + 2) + if @blocks is some(blocks) { [blocks.filler] } else { [] }
}

// Whether the layout's lines are directly in the groups at this level.
internal spec fn FileLayout.has_at(self, level: Int, layout: Layout) -> Bool {
  header_at(self, level) == some(layout)
    or trailer_at(self, level) == some(layout)
    or balancing_at(self, level).has(layout)
    or level == @groups.size + 1 and @details.has(layout)
}

internal spec fn have_distinct_names(layouts: [Layout]) -> Bool {
  layouts.all_distinct(layout => layout.name)
}

proof fn listing_grows(file: FileLayout, level: Int, later: Int) {
  require 0 <= level <= later
  decreases later

  claim file.listed_before(level).is_prefix_of(file.listed_before(later))

  if level < later { listing_grows(file, level, later - 1) }
}

// Whether the layout is in the list, among those of its level.
internal spec fn FileLayout.lists(self, level: Int, edge: Layout?) -> Bool {
  layout = edge else return true
  any at in @listed_before(level).size..@listed_before(level + 1).size {
    @listed().get(at) == some(layout)
  }
}

internal proof fn edges_are_listed(file: FileLayout, level: Int) {
  require 0 <= level < file.groups.size + 2

  claim file.lists(level, header_at(file, level)) and file.lists(level, trailer_at(file, level))

  listing_grows(file, level + 1, file.groups.size + 2)
  prove if header_at(file, level) is some(header) {
    file.listed().get(file.listed_before(level).size) == some(header)
  }
}

proof fn balancing_grows(file: FileLayout, level: Int, later: Int) {
  require 0 <= level <= later
  decreases later

  claim file.balancing_before(level).is_prefix_of(file.balancing_before(later))

  if level < later { balancing_grows(file, level, later - 1) }
}

internal proof fn balancing_is_listed(file: FileLayout, level: Int) {
  require 0 <= level

  spec start = file.details.size + file.balancing_before(level).size

  claim every index, layout in balancing_at(file, level) {
    start + index < file.listed_details().size
      and file.listed().get(start + index) == some(layout)
      and file.listed_balancing().has(layout)
  }

  if level <= file.groups.size { balancing_grows(file, level + 1, file.groups.size + 1) }
}

spec fn FileLayout.has_balancing_named(self, level: Int, name: Str) -> Bool {
  any layout in balancing_at(self, level) { layout.name == name }
}

// A balancing layout's name is that of no line elsewhere.
internal proof fn balancing_is_apart(file: FileLayout, level: Int, other: Int) {
  require have_distinct_names(file.listed())
  require 0 <= level < file.groups.size + 2, 0 <= other < file.groups.size + 2

  claim every layout in balancing_at(file, level) {
    not file.has_edge_named(other, layout.name)
      and (other == level or not file.has_balancing_named(other, layout.name))
      and every detail in file.details { detail.name != layout.name }
  }

  balancing_is_listed(file, level)
  edges_are_listed(file, other)
  if level < other { balancing_grows(file, level + 1, other) }
  if other < level { balancing_grows(file, other + 1, level) }
}

spec fn FileLayout.has_edge_named(self, level: Int, name: Str) -> Bool {
  header_at(self, level) is some(header) and header.name == name
    or trailer_at(self, level) is some(trailer) and trailer.name == name
}

proof fn names_tell_levels(file: FileLayout) {
  require have_distinct_names(file.listed())

  claim every level in 0..file.groups.size + 2 {
    every detail in file.details { not file.has_edge_named(level, detail.name) }
  } by {
    edges_are_listed(file, level)
  }

  claim every level in 0..file.groups.size + 2 {
    every outer in 0..level {
      every edge in file.edges_at(level) { not file.has_edge_named(outer, edge.name) }
    }
  } by {
    listing_grows(file, outer + 1, level)
  }

  claim every level in 0..file.groups.size + 2 {
    every other in 0..file.groups.size + 2 {
      every layout in balancing_at(file, level) {
        not file.has_edge_named(other, layout.name)
          and (other == level or not file.has_balancing_named(other, layout.name))
          and every detail in file.details { detail.name != layout.name }
      }
    }
  } by {
    balancing_is_apart(file, level, other)
  }
}

// What the writer relies on in a declaration that has no mistakes.
internal spec fn FileLayout.is_sound(self) -> Bool {
  have_distinct_names(@listed())
    and (every layout in @listed() { layout.is_sound() and @can_compute_all(layout) })
    and (every layout in @listed_balancing() { layout.has_one_amount() })
    and (every name in @values { not is_key(self, name) })
    and if @blocks is some(blocks) { blocks.lines >= 1 } else { true }
}

internal spec fn Layout.has_one_amount(self) -> Bool {
  every a in @fields {
    every b in @fields { not is_amount(a) or not is_amount(b) or a == b }
  }
}

internal spec fn FileLayout.can_compute_all(self, layout: Layout) -> Bool {
  every field in layout.fields { is_given(field) or @can_compute(layout, field) }
}

// Whether a computed field has something to measure, and its line is inside what it covers.
internal spec fn FileLayout.can_compute(self, layout: Layout, field: Field) -> Bool {
  opaque

  :number(picture) = field.picture else return false
  covered = @level_covered(layout, field) else return false
  details = promises.details_in(self, promises.reach_of(self, layout, field, covered))
  can_measure(details, measure_in(layout, field), picture.places)
    and (not is_amount(field) or promises.is_balancing(self, layout))
    and every level in 0..@groups.size + 2 {
      not @has_at(level, layout)
        or level_covered(self, layout, field, level) == covered
          and covered <= level
          and (field.source is not :block_count or level == 0)
    }
}
