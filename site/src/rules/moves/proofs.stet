// The lemma that the proof of a move uses.
part of moves

// After a move, each dog is on the walk that was joined, the one that was left, or one as it was.
proof fn stays_fit(
  book: Book,
  day: Day,
  walks: [List<DogId>],
  start: Arrangement,
  mine: Arrangement,
  dog: DogId,
  beside: DogId?,
  id: DogId,
) {
  require every other: DogId { walks.count(walk => walk.has(other)) <= 1 }
  require every walk in walks { is_fit(book, walk) }
  require follows(book, day, start, walks) and can_move(book, walks, dog, beside)
  require mine.is_moved_from(start, dog, beside) and book.week.comes(day, id)
  require every other: DogId {
    if book.week.comes(day, other) { start.joins(other, other) }
  }

  claim is_fit(book, walk_with(book, day, mine, id))

  after = walk_with(book, day, mine, id)
  prove every other: DogId { mine.joins(other, dog) == mine.joins(dog, other) }
  if beside is some(other) and (id == dog or share_a_walk(walks, other, id)) {
    if walks.first_where(
      walk => walk.has(other) and not walk.has(dog) and is_fit(book, walk + [dog])
    ) is some(to) {
      has_one_walk(walks, to, other)
      if id != dog { has_one_walk(walks, to, id) }
      fits_like(book, after, to + [dog])
    }
  } else if id == dog {
    fits_like(book, after, [dog])
  } else if walks.first_where(walk => walk.has(id)) is some(before) {
    has_one_walk(walks, before, id)
    prove every b: DogId { after.has(b) == (b != dog and before.has(b)) }
    if before.has(dog) {
      has_one_walk(walks, before, dog)
      fits_like(book, after, before.filter(other => other != dog))
    } else {
      // The move didn't touch this walk.
      fits_like(book, after, before)
    }
  }
}
