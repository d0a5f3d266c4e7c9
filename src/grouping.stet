// Puts records with the same keys together.
import ./records { Record, value_in }
import ./schema { Level }
import ./values { Value }

// A record's turn in the file. It begins a new group at the level `opens`, and at every level
// inside that one. The last level is the record itself, so it always opens that.
internal data Turn { record: Size, opens: Size }

// Returns a turn for each record. Groups come in the order that their keys first appear, and the
// records in a group keep their order.
internal fn gather(levels: [Level], records: [Record]) -> List<Turn> {
  claim has_each_once(result, records.size)
  claim keeps_keys_apart(result, levels, records)

  paths = number_groups(levels[1..levels.size - 1], records)
  var order = List.filled_by(records.size, index => index)
  order.sort_by(index => paths[index][..])

  List.filled_by(order.size, at => Turn {
    record: order[at],
    opens: if at == 0 { 1 } else { 1 + shared_depth(paths[order[at - 1]], paths[order[at]]) },
  })
}

// Numbers the groups as they first appear. A record's path has the numbers of the groups that it's
// in, from the outside in.
fn number_groups(levels: [Level], records: [Record]) -> List<List<Int>> {
  claim result.size == records.size and every path in result { path.size == levels.size }
  claim every a, first in result {
    every b, second in result {
      every depth, level in levels {
        first[depth] != second[depth] or records[a].has_keys_of(records[b], level.keys)
      }
    }
  }

  var numbers = Map<(Int?, List<Value?>), Int>(), paths = List<List<Int>>()
  for record in records {
    // A number is its keys' position in the map, so equal numbers mean equal keys.
    invariant is_numbered_in_order(numbers)

    // Each record so far has the numbers of its own keys.
    invariant every index, path in paths { is_path_of(path, levels, records[index], numbers) }

    var path = List<Int>()
    for level in levels {
      invariant every index, done in paths { is_path_of(done, levels, records[index], numbers) }
      invariant is_path_of(path, levels[..path.size], record, numbers)

      keys = level.keys.map(name => copy record.key(name))
      path.push(numbers.get_or_insert((path.last(), keys), numbers.size))
    }

    paths.push(path)
  }

  paths
}

// Returns how many groups two records are both in.
fn shared_depth(a: [Int], b: [Int]) -> Size {
  claim result <= a.size and every depth in 0..result { a[depth] == b[depth] }

  for depth, number in a {
    if number != b[depth] { return depth }
  }

  a.size
}

// Whether each of `count` records has exactly one turn.
internal spec fn has_each_once(turns: [Turn], count: Int) -> Bool {
  turns.size == count and every i, turn in turns {
    turn.record < count and every earlier in turns[..i] { earlier.record != turn.record }
  }
}

// Whether a record only stays in the groups of the one before it if it has the same keys.
internal spec fn keeps_keys_apart(turns: [Turn], levels: [Level], records: [Record]) -> Bool {
  every at, turn in turns {
    1 <= turn.opens < levels.size and turn.record < records.size and every level in 1..turn.opens {
      at > 0 and records[turn.record].has_keys_of(records[turns[at - 1].record], levels[level].keys)
    }
  }
}

spec fn is_numbered_in_order(numbers: Map<(Int?, List<Value?>), Int>) -> Bool {
  every index, entry in numbers.entry_list() { entry.value == index }
}

// Whether each number in a path was given out for the record's keys at that level.
spec fn is_path_of(
  path: [Int],
  levels: [Level],
  record: Record,
  numbers: Map<(Int?, List<Value?>), Int>,
) -> Bool {
  path.size == levels.size and every depth, number in path {
    0 <= number < numbers.size
      and are_keys_of(numbers.entry_list()[number].key.1, levels[depth].keys, record)
  }
}

spec fn are_keys_of(keys: [Value?], names: [Text], record: Record) -> Bool {
  keys.size == names.size
    and every index, name in names { keys[index] == value_in(record.details[0].values, name) }
}
