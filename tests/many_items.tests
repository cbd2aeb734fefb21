// Compares groups on over 500 items with a listing. Routes have several steps there.
import permgroups { Group, Permutation }
import random
import ../fixtures/permutations { span }
import ../src/listing { Listed }
import ./compare { expect_same_as_listing, permutation_of }

const letter_count = 5
const word_count = 625

type WordNumber = Int where 0 <= it < word_count
type WordNumbers = List<WordNumber> where it.size <= 2

fn shuffled_letters(edit rng: random.Rng) -> Listed {
  var letters = listing.unmoved(letter_count)
  rng.shuffle(edit letters)
  letters
}

// A word is a number with four digits in base 5. Even one swap of letters moves 544 of them.
fn on_words(letters: Listed) -> Listed {
  List.filled_by(word_count, word => {
    u32([1, 5, 25, 125].sum(place => place * letters[word / place % letter_count]))
  })
}

fn with_a_swap(take images: Listed, edit rng: random.Rng) -> Listed {
  images.swap(rng.below(images.size), rng.below(images.size))
  images
}

test "a group that respells 625 words agrees with a listing, as do its stabilisers" (
  seed: u32,
  fixed: WordNumbers,
) {
  set_time_limit(120s)
  var rng = random.new(seed)
  words = span(0, word_count)
  respellings = List.filled_by(1 + rng.below(3), _ => shuffled_letters(edit rng))
  var group = Group<Int>.new(respellings.map(letters => permutation_of(words, on_words(letters))))
  var elements = listing.elements(letter_count, respellings).keys().map(on_words)
  var candidates = List.filled_by(10, _ => on_words(shuffled_letters(edit rng)))
  candidates.extend(elements.last_items(10))
  candidates.append(elements.last_items(10).map(element => with_a_swap(element, edit rng)))
  expect_same_as_listing(group, words, elements, candidates)

  for word in fixed {
    group = group.stabiliser([word])
    elements.retain(element => element[word] == word)
    expect_same_as_listing(group, words, elements, candidates)
  }
}

const prime = 503

// Sends x to `scale * x + shift`.
fn affine(scale: Int, shift: Int) -> Listed {
  List.filled_by(prime, residue => u32((scale * residue + shift) % prime))
}

fn on_residues(generators: [Listed]) -> Group<Int> {
  Group<Int>.new(generators.map(images => permutation_of(span(0, prime), images)))
}

test "each rotation and reflection of 503 items is sampled once" {
  set_time_limit(120s)
  elements = span(0, prime).flat_map(shift => [affine(1, shift), affine(prime - 1, shift)])
  group = on_residues([affine(1, 1), affine(prime - 1, 0)])
  expect_same_as_listing(group, span(0, prime), elements, elements + [affine(2, 0), affine(5, 7)])

  kept = [affine(1, 0), affine(prime - 1, 14)]
  expect_same_as_listing(group.stabiliser([7]), span(0, prime), kept, elements)
}

// Five is a primitive root, so the group has every scale. It's too large to list.
test "a stabiliser of 502 affine maps has just those that fix its item, each sampled once" {
  set_time_limit(120s)
  group = on_residues([affine(1, 1), affine(5, 0)])
  kept = span(0, prime)[1..].map(scale => affine(scale, 7 * (prime + 1 - scale)))
  candidates = kept + span(0, prime).map(shift => affine(3, shift))
  expect_same_as_listing(group.stabiliser([7]), span(0, prime), kept, candidates)
  expect_same_as_listing(group.stabiliser([7, 400]), span(0, prime), [affine(1, 0)], candidates)
}
