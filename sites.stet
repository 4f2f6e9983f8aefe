// Finds whether the locations are gathered in sites, which are far from all the rest. If they are,
// the width of the box around them all says little about how closely they're spaced.

// The nearest location outside a site is over this many times as far as the furthest one inside.
const least_isolation = 4.0

// Fewer locations than this are often that close by chance.
const least_count = 4

// A site holds `count` locations, and is about `span` wide. `share` is the fraction of all the
// other places that a location in it finds there, apart from those in a smaller site within it.
internal data Site { span: F64, count: Size, share: F64 }

// Returns the sites that a typical location is in, going by these axes, with the smallest first.
internal fn find(locations: [List<F64>], axes: [Size]) -> List<Site> {
  reaches = typical_reaches(locations, axes)
  repeats = reaches.count(reach => reach == 0.0)
  var sites = List<Site>()
  for count in max(least_count, repeats + 1)..reaches.size {
    span = reaches[count - 1]
    if reaches[count] <= least_isolation * span { continue }

    added = count - (sites.last()?.count else repeats)
    sites.push(Site { span, count, share: F64(added) / F64(reaches.size - repeats) })
  }

  sites
}

// Returns how far a location has to reach to take in itself, its nearest neighbor, the next, and so
// on. Each is the lower quartile over the locations, since a site needn't hold most of them.
fn typical_reaches(locations: [List<F64>], axes: [Size]) -> List<F64> {
  rows = locations.map(from => locations.map(to => distance(from, to, axes)).sorted())
  List.filled_by(rows.size, rank => rows.map(row => row[rank]).sorted()[rows.size / 4])
}

fn distance(a: [F64], b: [F64], axes: [Size]) -> F64 {
  var length = 0.0
  for axis in axes { length = length.hypot(a[axis] - b[axis]) }
  length
}
