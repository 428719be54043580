import server/private_rows { Private }
import ./state { second_of_2020, StoredPoint }

// 81 keys, in which each name is a prefix of the next, and each counter has both ends of its range.
fn awkward_keys() -> List<PointKey> {
  names: List<Text> = ["a", "a1", "a10"]
  counts: List<u32> = [0, 256, 0xffff_ffff]
  List.filled_by(81, i => (names[i / 27], names[i / 9 % 3], counts[i / 3 % 3], counts[i % 3]))
}

type Slot = empty | in_use | set_aside

// The proof that points stay in order takes this for granted, as `finds_neighbours`.
test "a key's neighbours are the nearest points in use on its own clock" (slots: [Slot; 81]) {
  keys = awkward_keys()
  var state = State {}, in_use = List<PointKey>()
  for i, key in keys {
    if slots[i] is :empty { continue }
    point = StoredPoint { utc: second_of_2020(i), is_set_aside: slots[i] is :set_aside }
    state.points.put(key, Private(key.0, point))
    if not point.is_set_aside { in_use.push(key) }
  }

  for key in keys {
    own = in_use.filter(other => other.0 == key.0 and other.1 == key.1).sorted()
    (earlier, later) = neighbours(state.points, key)
    expect earlier == own.filter(other => other < key).last()
    expect later == own.filter(other => other > key).first()
  }
}
