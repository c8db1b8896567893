// An ID that's near the edge of a word, at some level.
type Level = Int where 0 <= it <= top_level
type Near = Int where 0 <= it <= 3
data Spot { level: Level, words: Near, offset: Near }

fn Spot.id(self) -> Int { max(@words * word_size.pow(@level) + @offset - 1, 0) }

test "it finds the next ID just as a plain list does" (toggled: List<Spot>, starts: List<Spot>) {
  var set = IdSet(), plain = List<Int>()
  for spot in toggled {
    if plain.find(spot.id()) is some(at) {
      set.remove(CallId(plain.remove(at)))
    } else {
      set.add(CallId(spot.id()))
      plain.push(spot.id())
    }

    for start in starts.map(other => other.id()) + plain + [0] {
      expect set.first_after(CallId(start)).map(id => Int(id))
        == plain.filter(id => id > start).min()
    }
  }

  for id in plain { set.remove(CallId(id)) }
  expect set.words.is_empty()
}

test "it goes through a long run of IDs, up to the largest" {
  first = each(1, Int.max_value() - 9000)
  ids = List.filled_by(3001, n => CallId(first + 3 * n))
  var set = IdSet(), found = List<CallId>()
  for id in ids { set.add(id) }
  while set.first_after(found.last() else CallId(0)) is some(id) { found.push(id) }
  expect found == ids
}
