// Puts records with the same keys together.
import ./records { Record }
import ./schema { Level }
import ./values { Value }

// A record's turn in the file. It begins a new group at the level `opens`, and at every level
// inside that one. The last level is the record itself, so it always opens that.
internal data Turn { record: Size, opens: Size }

// Returns a turn for each record. Groups come in the order that their keys first appear, and the
// records in a group keep their order.
internal fn gather(levels: [Level], records: [Record]) -> List<Turn> {
  claim has_each_once(result, records.size)

  paths = number_groups(levels[1..levels.size - 1], records)
  var order = List.filled_by(records.size, index => index)
  order.sort_by(index => paths[index][..])

  List.filled_by(order.size, at => Turn {
    record: order[at],
    opens: if at == 0 { 1 } else { 1 + shared_depth(paths[order[at - 1]], paths[order[at]]) },
  })
}

// Numbers the groups as they first appear. A record's path has the numbers of the groups that it's
// in, from the outside in.
fn number_groups(levels: [Level], records: [Record]) -> List<List<Int>> {
  var numbers = Map<(Int?, List<Value?>), Int>(), paths = List<List<Int>>()
  for record in records {
    var path = List<Int>()
    for level in levels {
      keys = level.keys.map(name => copy record.key(name))
      path.push(numbers.get_or_insert((path.last(), keys), numbers.size))
    }

    paths.push(path)
  }

  paths
}

// Returns how many groups two records are both in.
fn shared_depth(a: [Int], b: [Int]) -> Size {
  for depth, number in a {
    if number != b[depth] { return depth }
  }

  a.size
}

// Whether each of `count` records has exactly one turn.
internal spec fn has_each_once(turns: [Turn], count: Int) -> Bool {
  turns.size == count and every i, turn in turns {
    turn.record < count and every earlier in turns[..i] { earlier.record != turn.record }
  }
}
