import /share/samples { gem, gem_patches }

fn plan(held: [Size], goals: [u32], limit: Size) -> List<u32> {
  sculpture = Sculpture.of(gem(), gem_patches()) else panic("the gem is sound")
  var set = BitSet.of(held)
  plan_batch(sculpture, edit set, goals, limit)
}

expect plan([0], [1], 9) == [1]
expect plan([0], [2], 9) == [1, 2]
expect plan([0], [2, 1, 2], 9) == [1, 2]
expect plan([0], [2], 1) == [1]
expect plan([0, 1], [2], 1) == [2]
expect plan([0, 1, 2], [2], 9) == []
expect plan([0], [], 9) == []
