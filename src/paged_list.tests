fn listed(list: PagedList<Int>) -> List<Int> { List.filled_by(list.size, index => list.at(index)) }

test "a copy stays as it was, and the original changes as a plain list does" {
  size = each(1, page_size - 1, page_size, page_size + 1, 2 * page_size)
  var list = PagedList<Int>(), plain = List<Int>()
  for item in 0..size {
    list.push(item)
    plain.push(item)
  }

  earlier = copy list
  index = each(0, size / 2, size - 1)
  list.set(index, -1)
  plain[index] = -1
  list.push(-2)
  plain.push(-2)

  expect listed(list) == plain
  expect listed(earlier) == List.filled_by(size, item => item)
}
