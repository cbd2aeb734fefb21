// The plain model that the tests compare with: a group is a list of all of its elements. It shares
// no code with the package.

// The image of each point, at that point's position.
pub type Listed = List<u32>

pub const small_degree = 6

pub type SmallPoint = Int where 0 <= it < small_degree
pub type Swaps = List<(SmallPoint, SmallPoint)> where it.size <= 6
pub type SmallGenerators = List<Swaps> where it.size <= 4

pub fn unmoved(degree: Size) -> Listed { List.filled_by(degree, point => u32(point)) }

pub fn from_swaps(swaps: Swaps) -> Listed {
  var images = unmoved(small_degree)
  for (first, second) in swaps { images.swap(first, second) }
  images
}

// Multiplies by the generators until nothing new turns up.
pub fn elements(degree: Size, generators: [Listed]) -> Set<Listed> {
  var found = Set.of([unmoved(degree)]), waiting: List<Listed> = [unmoved(degree)]
  while waiting.pop() is some(element) {
    for generator in generators {
      product = element.map(image => generator[image])
      if found.has(product) { continue }
      found.add(product)
      waiting.push(product)
    }
  }

  found
}

// Each element goes on moving just the chosen points, and those that are then alike become one.
pub fn narrowed(elements: [Listed], chosen: [Int]) -> List<Listed> {
  parts = elements.map(element => List.filled_by(element.size, point => {
    if chosen.has(point) { element[point] } else { u32(point) }
  }))

  Set.of(parts).keys()
}

pub fn all_permutations(degree: Size) -> List<Listed> {
  if degree == 0 { return [[]] }
  all_permutations(degree - 1).flat_map(shorter => List.filled_by(degree, at => {
    shorter[..at] + [u32(degree - 1)] + shorter[at..]
  }))
}

test "the model lists the groups that it should" {
  expect Set.of(all_permutations(4)).size == 24
  expect elements(3, [[1, 2, 0]]) == Set<Listed>.of([[0, 1, 2], [1, 2, 0], [2, 0, 1]])
  expect elements(4, [[1, 2, 3, 0], [1, 0, 2, 3]]) == Set.of(all_permutations(4))
}
