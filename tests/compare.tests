// Helpers that compare a group over any items with a listing of its elements. The listing's points
// are positions in a list of the items.
import permgroups { Group, Natural, Permutation }
import ../src/listing { Listed }

pub fn permutation_of<T: Ordered + Key + Copy + Owned>(
  items: [T],
  images: Listed,
) -> Permutation<T> {
  Permutation<T>.from_images(items, images.map(image => items[image]))
}

// Returns the sample for every list of numbers that the group could be given. The limits are the
// same each time, so uniform numbers make those lists equally likely.
pub fn all_samples<T: Ordered + Key + Copy + Owned>(group: Group<T>) -> List<Permutation<T>> {
  var limits = List<Int>(), lists = 1
  _ = group.sample(limit => {
    limits.push(limit)
    lists *= limit
    0
  })

  List.filled_by(lists, list => {
    var rest = list, asked = List<Int>()
    sample = group.sample(limit => {
      asked.push(limit)
      number = rest % limit
      rest /= limit
      number
    })

    expect asked == limits and asked.all(limit => limit > 1)
    sample
  })
}

// Membership is tried on each of the candidates.
pub fn expect_same_as_listing<T: Ordered + Key + Copy + Owned>(
  group: Group<T>,
  items: [T],
  elements: [Listed],
  candidates: [Listed],
) {
  expect group.size() == Natural.of(elements.size)
  listed = Set.of(elements)
  for images in candidates {
    expect group.has(permutation_of(items, images)) == listed.has(images)
  }

  expect all_samples(group).sorted()
    == elements.map(images => permutation_of(items, images)).sorted()

  var orbits = Set<List<T>>()
  for point, item in items {
    orbit = Set.of(elements.map(element => items[element[point]])).keys().sorted()
    expect group.orbit(item) == orbit
    if orbit.size > 1 { orbits.add(orbit) }
  }

  expect group.orbits() == orbits.keys().sorted()
}
