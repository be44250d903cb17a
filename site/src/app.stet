import ./board { Figure }
import ./books { clues_of }
import ./scene { bare }

view Page() {
  <div class="page">
    <header class="masthead"><h1>"Prove It " <em>"Impossible"</em></h1></header>
    <main><Figure scene={bare(4, clues_of(1), [])} label="The grid"/></main>
  </div>
}
