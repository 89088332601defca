import ./rules/sample { sample_book }
import ./views/portrait { Portrait }

view Page() {
  <main class="flow">
    <h1>"Who Walks With Whom"</h1>
    <div class="row" style.--portrait-size="9rem">
      for id, dog in sample_book().dogs {
        <figure><Portrait dog={dog}/><figcaption>{dog.name}</figcaption></figure>
      }
    </div>
  </main>
}
