// Permutations of any ordered items. A permutation lists only the items that it moves, and leaves
// every other value of their type alone, so any two of one type can be composed.

part lemmas/permutation

const word_bytes = ascii_set_where(byte => byte is 'a'..='z' | 'A'..='Z' | '0'..='9' | '-' | '_')

// An item, and where it's sent.
type Arrow<T: Ordered + Key + Copy + Owned> { item: T, image: T }

Arrow is Ordered

// The arrows are in order of their items, so each permutation has only one form.
pub type Permutation<T: Ordered + Key + Copy + Owned> { arrows: List<Arrow<T>> }
  claim is_in_order(@arrows) and is_bijection(@arrows)
  claim every arrow in @arrows { arrow.item != arrow.image }

Permutation is Ordered

// Why some items don't describe a permutation. A number is a position in the list, from 0, and
// cycles count as one list. It holds no item, since a function can't fail with two instances of
// one generic type, and a caller may use two types of item.
pub type NotAPermutation =
  | repeated_item(Int)
  | repeated_image(Int)
  | unknown_image(Int)
  | different_sizes

pub NotAPermutation is Shown {
  fn text(self) -> Text {
    match self {
      :repeated_item(at) => "the item at position {at} was already listed"
      :repeated_image(at) => "the image at position {at} was already listed"
      :unknown_image(at) => "the image at position {at} isn't one of the items"
      :different_sizes => "the numbers of items and images differ"
    }
  }
}

// The chosen item at this position, from 0, can be sent to one that wasn't chosen, so there's no
// permutation of just the chosen items to narrow to. Like `NotAPermutation`, it holds no item.
pub data NotClosed { position: Int }

pub NotClosed is Shown {
  fn text(self) -> Text {
    "the item at position {@position} can be sent to one that wasn't chosen"
  }
}

// Prints in cycle notation, such as "(1 2 3)(4 5)". The identity is "()".
pub Permutation<T: Ordered + Key + Copy + Owned + Shown> is Shown {
  fn text(self) -> Text {
    if @arrows.is_empty() { return "()" }
    @cycles().map(cycle => "({cycle.map(item => printed(item)).join(" ")})").join("")
  }
}

// A text is quoted unless it's one plain word, or its spaces and brackets would read as a cycle's.
fn printed<T: Copy + Shown>(item: T) -> Text {
  bare = "{item}"
  if not bare.is_empty() and bare.bytes.all(byte => word_bytes.has(byte)) { return bare }

  // Generic code can't ask for an item's type, but a text is all that a list adds double quotes to.
  listed = "{[item]}"
  in_list = listed[1..listed.size - 1]
  if in_list != bare and in_list.starts_with(`"`) { in_list } else { bare }
}

pub fn Permutation.identity() -> Permutation<T> {
  claim every item: T { result.apply(item) == item }

  Permutation { arrows: [] }
}

// Returns the permutation that sends each item to the image at the same position.
pub fn Permutation.from_images(items: [T], images: [T]) -> Permutation<T> fails NotAPermutation {
  claim succeeds
    == (items.size == images.size
      and has_no_repeats(items)
      and has_no_repeats(images)
      and every image in images { items.has(image) })
  claim if succeeds {
    every at in 0..items.size { result.apply(items[at]) == images[at] }
  }

  claim if succeeds {
    every item: T { items.has(item) or result.apply(item) == item }
  }

  if items.size != images.size { fail :different_sizes }
  if find_repeat(items) is some(at) { fail :repeated_item(at) }
  if find_repeat(images) is some(at) { fail :repeated_image(at) }
  known = Set.of(items)
  if images.find_where(image => not known.has(image)) is some(at) { fail :unknown_image(at) }

  arrows = List.filled_by(items.size, at => Arrow { item: items[at], image: images[at] })
  from_arrows(arrows)
}

// Returns the permutation that sends each item of a cycle to the next, and the last to the first.
// Cycles can't share an item, since books differ on which of them would apply first.
pub fn Permutation.from_cycles(cycles: [List<T>]) -> Permutation<T> fails NotAPermutation {
  claim succeeds == has_no_repeats(items_of(cycles))
  claim if succeeds {
    every cycle in cycles { result.has_cycle(cycle) }
  }

  claim if succeeds {
    every item: T { items_of(cycles).has(item) or result.apply(item) == item }
  }

  var items = List<T>(), images = List<T>()
  for at, cycle in cycles {
    invariant items == items_of(cycles[..at])
    invariant items.size == images.size and is_permutation(images, items)
    invariant every done in cycles[..at] {
      every i in 0..done.size {
        any k in 0..items.size {
          items[k] == done[i] and images[k] == done[(i + 1) % done.size]
        }
      }
    }

    if cycle.is_empty() { continue }
    items.extend(cycle)
    images.extend(cycle[1..])
    images.push(cycle[0])
  }

  Permutation.from_images(items, images)
}

// Returns the item that this one is sent to.
pub fn Permutation.apply(self, item: T) -> T {
  claim every arrow in @arrows {
    if arrow.item == item { result == arrow.image }
  }

  claim result == item or any arrow in @arrows { arrow.item == item and arrow.image == result }

  at = @arrows.partition_point(arrow => arrow.item < item)
  if @arrows.get(at) is some(arrow) and arrow.item == item { arrow.image } else { item }
}

// Returns the permutation that applies this one first, and `next` second.
pub fn Permutation.then(self, next: Permutation<T>) -> Permutation<T> {
  claim every item: T { result.apply(item) == next.apply(@apply(item)) }

  var arrows = @arrows.map(arrow => Arrow { item: arrow.item, image: next.apply(arrow.image) })
  arrows.append(next.arrows.filter(arrow => @apply(arrow.item) == arrow.item))
  from_arrows(arrows)
}

pub fn Permutation.inverse(self) -> Permutation<T> {
  claim every item: T {
    result.apply(@apply(item)) == item and @apply(result.apply(item)) == item
  }

  proof every_item_is_an_image(@arrows)
  from_arrows(@arrows.map(arrow => Arrow { item: arrow.image, image: arrow.item }))
}

// Returns the permutation that sends each of these items where this one does, and leaves the rest
// alone. They have to include all of a cycle or none of it.
pub fn Permutation.narrowed_to(self, items: [T]) -> Permutation<T> fails NotClosed {
  claim succeeds == @keeps_to(items)
  claim if succeeds { result.is_narrowed_from(self, items) }
  claim if fails NotClosed { position } {
    position == items.find_where(item => not items.has(@apply(item)))
  }

  chosen = Set.of(items)
  if items.find_where(item => not chosen.has(@apply(item))) is some(position) {
    fail NotClosed { position }
  }

  narrowed(self, chosen)
}

// Returns the items that aren't sent to themselves, in order.
pub fn Permutation.moved_items(self) -> List<T> {
  claim every item: T { result.has(item) == (@apply(item) != item) }
  claim has_no_repeats(result)

  @arrows.map(arrow => arrow.item)
}

// Returns the cycles of the items that move. Each starts with its least item, and they're in order.
pub fn Permutation.cycles(self) -> List<List<T>> {
  claim has_no_repeats(items_of(result))
  claim every cycle in result { @has_cycle(cycle) }
  claim every item: T { items_of(result).has(item) == (@apply(item) != item) }

  var cycles = List<List<T>>(), seen = Set<T>()
  for at, arrow in @arrows {
    invariant has_no_repeats(items_of(cycles))
    invariant every item: T { seen.has(item) == items_of(cycles).has(item) }
    invariant every item: T { seen.has(item) == seen.has(@apply(item)) }
    invariant every item: T {
      if seen.has(item) { @apply(item) != item }
    }

    invariant every done in @arrows[..at] { seen.has(done.item) }

    if seen.has(arrow.item) { continue }
    cycle = @cycle_from(arrow.item)
    proof cycle_is_all_or_nothing(self, cycle, seen)
    proof cycle_is_closed(self, cycle)
    prove items_of(cycles + [cycle]) == items_of(cycles) + cycle
    proof joined_without_repeats(items_of(cycles), cycle)
    seen.extend(cycle)
    cycles.push(cycle)
  }

  cycles
}

fn Permutation.cycle_from(self, start: T) -> List<T> {
  claim terminates
  claim result.size > 0 and result[0] == start
  claim has_no_repeats(result) and @has_cycle(result)

  var cycle: List<T> = [start], next = @apply(start)
  while next != start {
    invariant cycle.size > 0 and cycle[0] == start and has_no_repeats(cycle)
    invariant every at in 1..cycle.size { cycle[at] == @apply(cycle[at - 1]) }
    invariant next == @apply(cycle[cycle.size - 1])
    invariant every item in cycle[1..] {
      any arrow in @arrows { arrow.item == item }
    }

    decreases @arrows.size + 1 - cycle.size

    proof pigeonhole(cycle[1..] + [next], item => item, @arrows.map(arrow => arrow.item))
    cycle.push(next)
    next = @apply(next)
  }

  cycle
}

// Returns the permutation applied `count` times, backwards if that's negative. Each cycle turns in
// one go, so the time doesn't depend on the count.
pub fn repeated<T: Ordered + Key + Copy + Owned>(
  permutation: Permutation<T>,
  count: Int,
) -> Permutation<T> {
  claim every item: T { result.apply(item) == permutation.turned(count, item) } by {
    if permutation.apply(item) == item { stays_however_turned(permutation, count, item) }
  }

  var items = List<T>(), images = List<T>()
  cycles = permutation.cycles()
  for at, cycle in cycles {
    invariant items == items_of(cycles[..at]) and images.size == items.size
    invariant every done, item in items { images[done] == permutation.turned(count, item) }

    items.extend(cycle)
    images.append(permutation.rotated(cycle, count))
  }

  Permutation<T>.from_images(items, images) catch _ { panic("cycles have no items in common") }
}

fn Permutation.rotated(self, cycle: [T], count: Int) -> List<T> {
  proved require @has_cycle(cycle)
  claim result.size == cycle.size
  claim every at, item in cycle { result[at] == @turned(count, item) } by {
    turns_around_cycle(self, cycle, count, at)
  }

  List.filled_by(cycle.size, at => cycle[(at + count.floor_mod(cycle.size)) % cycle.size])
}

fn narrowed<T: Ordered + Key + Copy + Owned>(
  permutation: Permutation<T>,
  chosen: Set<T>,
) -> Permutation<T> {
  require permutation.arrows.all(arrow => not chosen.has(arrow.item) or chosen.has(arrow.image))
  claim every item: T {
    result.apply(item) == if chosen.has(item) { permutation.apply(item) } else { item }
  }

  Permutation { arrows: permutation.arrows.filter(arrow => chosen.has(arrow.item)) }
}

// Returns the position of the first item that equals an earlier one.
fn find_repeat<T: Key + Copy + Owned>(items: [T]) -> Int? {
  claim (result is none) == has_no_repeats(items)

  var seen = Set<T>()
  for at, item in items {
    invariant every other: T { seen.has(other) == items[..at].has(other) }

    if seen.has(item) { return at }
    seen.add(item)
  }

  none
}

fn from_arrows<T: Ordered + Key + Copy + Owned>(arrows: [Arrow<T>]) -> Permutation<T> {
  proved require is_bijection(arrows)
  claim every arrow in arrows { result.apply(arrow.item) == arrow.image }
  claim every item: T {
    result.apply(item) == item or any arrow in arrows { arrow.item == item }
  }

  proof every_item_is_an_image(arrows)
  var kept = arrows.filter(arrow => arrow.item != arrow.image)
  kept.sort_by(arrow => arrow.item)
  Permutation { arrows: kept }
}

// Each of these items is sent to the next, and the last to the first.
pub spec fn Permutation.has_cycle(self, cycle: [T]) -> Bool {
  (every at in 1..cycle.size { @apply(cycle[at - 1]) == cycle[at] })
    and (cycle.size == 0 or @apply(cycle[cycle.size - 1]) == cycle[0])
}

// It sends each of these items to one of them.
pub spec fn Permutation.keeps_to(self, items: [T]) -> Bool {
  every item in items { items.has(@apply(item)) }
}

// It sends each of these items where the original does, and leaves every other alone.
pub spec fn Permutation.is_narrowed_from(self, original: Permutation<T>, items: [T]) -> Bool {
  every item: T {
    @apply(item) == if items.has(item) { original.apply(item) } else { item }
  }
}

pub spec fn Permutation.commutes_with(self, other: Permutation<T>) -> Bool {
  every item: T { other.apply(@apply(item)) == @apply(other.apply(item)) }
}

// Where the item is after `count` turns, made one at a time, and backwards if that's negative.
pub spec fn Permutation.turned(self, count: Int, item: T) -> T {
  decreases if count < 0 { -count } else { count }

  if count > 0 { return @apply(@turned(count - 1, item)) }
  if count < 0 { @source_of(@turned(count + 1, item)) } else { item }
}

// The item that's sent to this one.
pub spec fn Permutation.source_of(self, item: T) -> T {
  opaque

  claim @apply(result) == item by { every_item_is_an_image(@arrows) }

  if @arrows.find_where(arrow => arrow.image == item) is some(at) { @arrows[at].item } else { item }
}

spec fn is_in_order<T: Ordered + Key + Copy + Owned>(arrows: [Arrow<T>]) -> Bool {
  every j in 0..arrows.size {
    every i in 0..j { arrows[i].item < arrows[j].item }
  }
}

// The arrows start from different items, and end on different ones among those same items.
spec fn is_bijection<T: Ordered + Key + Copy + Owned>(arrows: [Arrow<T>]) -> Bool {
  arrows.all_distinct(arrow => arrow.item)
    and arrows.all_distinct(arrow => arrow.image)
    and (every arrow in arrows {
      any other in arrows { other.item == arrow.image }
    })
}

pub spec fn has_no_repeats<T: Exact>(items: [T]) -> Bool { items.all_distinct(item => item) }

spec fn items_of<T: Exact>(cycles: [List<T>]) -> [T] { cycles.flat_map(cycle => cycle) }

pub proof fn equality_compares_images<T: Ordered + Key + Copy + Owned>(
  a: Permutation<T>,
  b: Permutation<T>,
) {
  claim (a == b) == every item: T { a.apply(item) == b.apply(item) }

  if every item: T { a.apply(item) == b.apply(item) } {
    prove every arrow in a.arrows { b.apply(arrow.item) == arrow.image and b.arrows.has(arrow) }
    prove every arrow in b.arrows { a.apply(arrow.item) == arrow.image and a.arrows.has(arrow) }
    same_members_sorted(a.arrows, b.arrows, (first, second) => first.item < second.item)
  }
}
