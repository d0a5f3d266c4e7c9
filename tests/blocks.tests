import fixedwidth { Blocks, FileLayout, Record, literal, number, text }
import ./support/helpers { layout, lines_of, mistakes_in }

fn in_blocks_of(lines: Int) -> FileLayout {
  FileLayout {
    details: [layout("item", 2, [literal(1, 2, "it")])],
    trailer: layout("trailer", 2, [
      number("blocks", 1, 1).block_count(),
      number("lines", 2, 2).count(:lines),
    ]),
    blocks: Blocks { lines, filler: layout("filler", 2, [literal(1, 2, "99")]) },
  }
}

fn in_threes(items: Size) -> Text {
  lines_of(in_blocks_of(3), List.filled(items, Record("item", []))).join(" ")
}

test in_threes {
  0 => "11 99 99"
  2 => "it it 13"
  3 => "it it it 24 99 99"
}

test "blocks need a size, and a filler that's always the same" {
  filler = layout("filler", 2, [text("t", 1, 2)])
  expect mistakes_in(FileLayout { ..in_blocks_of(1), blocks: Blocks { lines: 0, filler } })
    == ["file: a block can't have 0 lines", "filler, t: a filler's fields have to be fixed"]
}

test "only a file with blocks can count them" {
  problem = "blocks: a block count goes in the header or trailer of a file that has blocks"
  expect mistakes_in(FileLayout { ..in_blocks_of(3), blocks: none }) == ["trailer, {problem}"]

  item = layout("item", 1, [number("blocks", 1, 1).block_count()])
  expect mistakes_in(FileLayout { ..in_blocks_of(3), details: [item] }) == ["item, {problem}"]
}
