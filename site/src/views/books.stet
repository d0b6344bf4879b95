// The money that came forward, split into the driver's share and the passengers'.
import ../rules/books { Books }
import ../rules/money { rands }

pub view BooksBar(books: Books) {
  <figure class="books">
    <div class="bar" aria-hidden="true">
      <span class="fares" style.flex-grow={books.fares}></span>
      <span class="owed" style.flex-grow={books.owed}></span>
    </div>
    <figcaption>
      <b>{rands(books.handed)}</b>" came forward = "
      <b class="fares">{rands(books.fares)}</b>" in fares + "
      <b class="owed">{rands(books.owed)}</b>" in change"
    </figcaption>
  </figure>
}
