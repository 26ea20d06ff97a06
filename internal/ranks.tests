test "a rank counts the smaller numbers" (gaps: List<u8>) {
  var ranks = Ranks.new(), ids = List<Id>(), next: Id = 0
  for gap in gaps.first_items(30) {
    next += Id(gap % 80)
    ranks.add(next)
    ids.push(next)
    next += 1
  }

  for id in 0..next + 40 { expect ranks.of(id) == ids.count(other => other < id) }
}
