// Lemmas, which only the book's proofs use.
part of book

proof fn walks_stay_known(
  kept: Map<DogId, Dog>,
  dogs: Map<DogId, Dog>,
  rest: Arrangement,
  mine: Arrangement,
  gone: DogId,
) {
  require knows_walks(dogs, mine) and rest.is_left_from(mine, gone)
  require every id, _ in dogs { id == gone or kept.has(id) }
  claim knows_walks(kept, rest)

  prove every id: DogId { kept.has(id) or not rest.joins(id, id) }
}
