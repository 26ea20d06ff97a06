const edges: List<Int> = [
  Int.min_value(),
  -257,
  -2,
  -1,
  0,
  1,
  0xdd,
  0xde,
  0xdf,
  0x10_ffff,
  0x11_0000,
  Int.max_value(),
]

test "a smaller key means an earlier list" (start: List<Int>, one: List<Int>, other: List<Int>) {
  if of(start + one) < of(start + other) { expect one < other }
  expect of(one) == of(one.first_items(max_items))
}

test "keys keep the order at each edge of the code, wherever it falls in the key" {
  start = List.filled(each(0..=max_items), 5)
  var lists: List<List<Int>> = [start]
  for first in edges {
    lists.push(start + [first])
    for second in edges { lists.push(start + [first, second]) }
  }

  expect lists.is_sorted() and lists.map(list => of(list)).is_sorted()
}

expect of([1, 2, 3, 4, 5, 6, 7, 8]) < of([1, 2, 3, 4, 5, 6, 7, 9])
