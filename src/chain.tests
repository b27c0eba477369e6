import ./fixtures { point_at }

// Strings of 5, 10 and 15 m, which meet at 4 m and 8 m.
fn three_strings() -> Chain {
  var chain = Chain.new(LightString.new(500, point_at(0), point_at(400)))
  chain.append(Chain.new(LightString.new(1000, point_at(400), point_at(800))))
  chain.append(Chain.new(LightString.new(1500, point_at(800), point_at(1200))))
  chain
}

fn lengths(chain: Chain) -> List<Int> { chain.strings.map(string => Int(string.length)) }

test "taking out a string splits its chain" {
  expect three_strings().without(0).map(lengths) == [[1000, 1500]]
  expect three_strings().without(1).map(lengths) == [[500], [1500]]
  expect three_strings().without(2).map(lengths) == [[500, 1000]]
  expect Chain.new(LightString.new(500, point_at(0), point_at(400))).without(0).is_empty()
}

test "a reversed chain starts where it ended" {
  chain = three_strings().reversed()
  expect chain.start() == point_at(1200)
    and chain.end() == point_at(0)
    and lengths(chain) == [1500, 1000, 500]
}

test "both strings at a joint follow its hook" {
  chain = three_strings().with_hook_moved(point_at(400), point_at(450))
  expect chain.strings[0].last_hook() == point_at(450)
    and chain.strings[1].first_hook() == point_at(450)
  expect three_strings().with_hook_moved(point_at(400), point_at(550)) fails lights.TooShort {
    missing: 50,
  }
}
