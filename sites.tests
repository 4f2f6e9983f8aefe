fn row(start: F64, count: Size) -> List<List<F64>> { List.filled_by(count, i => [start + F64(i)]) }

test "evenly spread locations have no site, even if they're repeated" {
  count = each(1, 2, 5, 30)
  expect find(row(0.0, count), [0]).is_empty()
  expect find(List.filled(5, row(0.0, count)).flatten(), [0]).is_empty()
}

test "a site's share is that of the other places which are in it, and in no smaller one" {
  expect find(row(0.0, 9) + [[1000.0]], [0]) == [Site { span: 5.0, count: 9, share: 8.0 / 9.0 }]

  nested = find(row(0.0, 5) + row(100.0, 5) + [[-1e6]], [0])
  expect nested.map(site => (site.count, site.share)) == [(5, 0.4), (10, 0.5)]
}

test "a site takes four locations, and only goes by the axes that are asked about" {
  expect find(row(0.0, 3) + [[1000.0]], [0]).is_empty()

  locations: List<List<F64>> = row(0.0, 4).map(x => x + x) + [[1000.0, 4.0]]
  expect find(locations, [0]).size == 1 and find(locations, [0, 1]).size == 1
  expect find(locations, [1]).is_empty() and find(locations, []).is_empty()
}
