test "words on either side of what a node holds read back, in several blocks" {
  var shapes = Shapes.new(), words = List<Int>()
  for edge in [0, -4096, -(1 << 31), 1 << 31, Int.min_value() + 1, Int.max_value() - 1] {
    words.extend([edge - 1, edge, edge + 1])
  }

  all = (words.repeat(100) + List.filled(3000, 5) + words).map(word => Parts {
    left: nothing,
    right: nothing,
    word,
  })

  for parts in all { shapes.push(parts) }
  for i, parts in all { expect shapes.parts(Id(i + 1)) == parts }
}

test "a pair is packed only if its place is near its block's origin, and keeps its left size" {
  var shapes = Shapes.new()
  (origin, parts) = (Place { bits: 4_000_000_000 }, Parts { left: 1, right: 2, word: 4095 })
  for _ in 0..3 { shapes.push(parts) }
  shapes.pack(1, origin, 0)
  shapes.pack(2, origin, (1 << 17) - 1)
  shapes.pack(3, origin, 1 << 17)
  expect shapes.place(1) == origin and shapes.place(2) == origin.after((1 << 17) - 1)
  expect shapes.parts(2).left_size() == 4095 and shapes.parts(3) == parts

  shapes.unpack_from(2)
  expect shapes.parts(1).is_packed() and shapes.parts(2) == parts
}
