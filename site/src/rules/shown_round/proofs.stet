// Lemmas about a day's walks, which only proofs use.
part of shown_round

// A dog that's on this walk is on no other, and walks with just these dogs.
internal proof fn has_one_walk(walks: [List<DogId>], walk: [DogId], id: DogId) {
  require walks.count(other => other.has(id)) <= 1
  require walk.has(id) and any other in walks { other == walk }
  claim every other in walks { not other.has(id) or other == walk }
  claim every other: DogId { walk.has(other) == share_a_walk(walks, id, other) }
}

// A walk is fit if it has the same dogs as one that is, and has each of them once.
internal proof fn fits_like(book: Book, walk: [DogId], model: [DogId]) {
  require walk.all_distinct(id => id)
  require every id: DogId { walk.has(id) == model.has(id) }
  claim if is_fit(book, model) { is_fit(book, walk) }

  pigeonhole(walk, id => id, model)
}
