type Step = add(u8) | remove_from(u8, u8)

test "a lineup agrees with a sorted list" (steps: List<Step>) {
  var lineup = Lineup.new(each(1, 2)), model = List<Int>()
  for step in steps {
    :add(key) | :remove_from(key, _) = step
    lineup.seek(item => item < key)
    var at = model.count(item => item < key)
    match step {
      :add(_) => for _ in 0..2 {
        lineup.insert(key)
        model.insert(at, key)
        at += 1
      }
      :remove_from(_, count) => for _ in 0..min(Int(count), model.size - at) {
        expect lineup.next() == model.remove(at)
        lineup.remove_next()
      }
    }

    expect lineup.previous() == model.get(at - 1) and lineup.next() == model.get(at)
    expect lineup.blocks.flat_map(block => block) == model
  }
}
