// The book of houses, open over the game.
import icons { Icon }
import extra/data_table
import widgets/dialog
import ./book { Book }
import ./bookkeeper
import ./words

pub view BookDialog() {
  <dialog.Dialog class="book" aria-label="The book of houses" on.close={bookkeeper.close()}>
    <div class="heading">
      <h2>"The book of houses"</h2>
      <button class="icon ghost" aria-label="Close" on.click={bookkeeper.close()}>
        <Icon name={icons.x}/>
      </button>
    </div>
    match bookkeeper.book {
      none => <p class="blank">{words.unreadable_book}</p>
      some(book) if book.bests.is_empty() => <p class="blank">{words.empty_book}</p>
      some(book) => <Bests book={book}/>
    }
  </dialog.Dialog>
}

view Bests(book: Book) {
  live columns = [
    data_table.column("house", "House", sortable: false),
    data_table.column("best.stars", "Stars", sortable: false),
    data_table.column("best.leaves", "Leaves", sortable: false),
    data_table.column("best.scuffs", "Scuffs", sortable: false),
  ]
  live table = data_table.table(book.entries(), entry => "{entry.house}", @columns, is_paged: false)

  <p class="total starred">
    <Icon name={icons.star}/>"{book.stars().with_noun("star", "stars")} in all"
  </p>
  <data_table.Table table={@table} label="Each house’s best dinner" class="bests" cards={false}>
    view cell(entry, field) {
      match field {
        "best.stars" => "{entry.best.stars} of {entry.best.trips}"
        else => "{@table.cell_text(entry, field)}"
      }
    }
  </data_table.Table>
}
