import ../rules/examples { line_of, no_demand }
import ../rules/line { LineKey }

fn id_for(key: LineKey) -> Text {
  line_id(Line { ..line_of(1, no_demand(), no_demand()), key })
}

test "no two lines have one id" {
  ids: List<Int?> = [none, 0, 1, -1, 11, Int.min_value(), Int.max_value()]
  keys = ids.flat_map(first => ids.map(second => LineKey { first, second }))
  expect Set.of(keys.map(id_for)).size == keys.size
}
