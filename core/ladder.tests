test "a ladder agrees with a plain list" (seed: u32) {
  var rng = random.new(seed)
  limit = 1 + rng.below(100)
  var ladder = Ladder.new(limit), model = List<Int>()
  for _ in 0..200 {
    (item, place) = (rng.below(limit), rng.below(model.size + 1))
    expect ladder.has(item) == model.has(item)
    expect ladder.highest_where(other => model[..place].has(other)) == model.get(place - 1)

    match model.find(item) {
      none => {
        ladder.insert(item, model.get(place - 1))
        model.insert(place, item)
      }
      some(at) if place < model.size and rng.chance(0.5) => {
        ladder.swap(item, model[place])
        model.swap(at, place)
      }
      some(at) => ladder.remove(model.remove(at))
    }

    for at, other in model {
      expect ladder.below(other) == model.get(at - 1) and ladder.above(other) == model.get(at + 1)
    }
  }
}
