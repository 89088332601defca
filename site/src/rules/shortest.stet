// The best way to split a few dogs into walks, found by weighing every way.
//
// A walk can't be grown one dog at a time, since three dogs may be at ease though two of them
// aren't. So each group is judged whole. A group is a number, with a bit for each dog in it.
import ./book { Book }
import ./dog { DogId }

// Each further dog would take three times as long.
pub const most_dogs = 16

// This is more than all the pairs among those dogs, so no number of packmates is worth a walk.
const cost_of_a_walk = 128

// This is more than walking every dog alone.
const forbidden = cost_of_a_walk * (most_dogs + 1)

// The bit of a dog that's in no group.
const nobody = 1 << most_dogs

// Gives the fewest walks, and among those, the most pairs that share an established pack.
pub fn split(book: Book, dogs: [DogId]) -> List<List<DogId>> {
  require dogs.size <= most_dogs

  first_walks = best_first_walks(walk_costs(book, dogs))
  var walks = List<List<DogId>>(), left = first_walks.size - 1
  while left != 0 {
    walk = first_walks[left]
    walks.push(dogs.filter(id => walk & bit_of(dogs, id) != 0))
    left -= walk
  }

  walks
}

fn bit_of(dogs: [DogId], id: DogId) -> i32 {
  if dogs.find(id) is some(place) { 1 << place } else { nobody }
}

// What each group costs as one walk. Each pair of packmates on it takes one off.
fn walk_costs(book: Book, dogs: [DogId]) -> List<i32> {
  // For each group, the calm dogs that it needs and the pairs of packmates that it has.
  var needs: List<i32> = [0], pairs: List<i32> = [0]
  for place, dog in dogs {
    // The same, for just this dog's pairs with each group of earlier dogs.
    var own_needs: List<i32> = [0], own_pairs: List<i32> = [0]
    for other in dogs[..place] {
      need: i32 = match book.bonds.between(dog, other) {
        :friends => 0
        :calmed_by(calmer) => bit_of(dogs, calmer)
        else => nobody
      }

      are_packmates = book.packs.any((_, pack) => pack.has(dog) and pack.has(other))
      own_needs += own_needs.map(before => before | need)
      own_pairs += own_pairs.map(before => if are_packmates { before + 1 } else { before })
    }

    needs += List.filled_by(needs.size, group => needs[group] | own_needs[group])
    pairs += List.filled_by(pairs.size, group => pairs[group] + own_pairs[group])
  }

  List.filled_by(needs.size, group => {
    is_fit = group.count_ones() <= book.week.limit and needs[group] & ~group == 0
    if is_fit { cost_of_a_walk - pairs[group] } else { forbidden }
  })
}

// For each group that could be left, the walk that its first dog is on in its cheapest split.
fn best_first_walks(costs: [i32]) -> List<i32> {
  var least = List.filled(costs.size, i32(0)), first_walks = List.filled(costs.size, i32(0))
  for group in 1..i32(costs.size) {
    // The very first dog goes on the first walk, so no smaller group that has it is ever left.
    if group & 1 == 1 and group != costs.size - 1 { continue }

    others = group & (group - 1)
    var left = others, best: i32 = forbidden

    // This counts down through each choice of the others to leave for later walks.
    loop {
      cost = costs[group - left] + least[left]
      if cost < best {
        best = cost
        first_walks[group] = group - left
      }

      if left == 0 { break }
      left = (left - 1) & others
    }

    least[group] = best
  }

  first_walks
}
