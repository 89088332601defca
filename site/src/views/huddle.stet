// Small ways to show which dogs a row is about.
import ../rules/dog { DogId }
import ../state/notebook
import ./portrait { Portrait }

const most_shown = 4

// The first few dogs of a group, with their portraits overlapping.
pub view Huddle(dogs: [DogId]) {
  <span class="huddle">
    for id in dogs[..min(dogs.size, most_shown)] {
      dog = notebook.book.dogs.get(id) else continue
      <span><Portrait dog={dog}/></span>
    }
  </span>
}

pub view Nameplate(id: DogId) {
  dog = notebook.book.dogs.get(id) else return

  <span class="nameplate"><Portrait dog={dog}/>{dog.name}</span>
}
