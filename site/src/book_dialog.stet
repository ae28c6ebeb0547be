// The book of houses, open over the game.
import icons { Icon }
import extra/data_table
import widgets/dialog
import ./book { Book }
import ./bookkeeper
import ./builder { HouseNumber, house_count }
import ./leaving
import ./words

pub view BookDialog() {
  <dialog.Dialog class="book" aria-label="The book of houses" on.close={bookkeeper.close()}>
    <div class="heading">
      <h2>"The book of houses"</h2>
      <button class="icon ghost" aria-label="Close" on.click={bookkeeper.close()}>
        <Icon name={icons.x}/>
      </button>
    </div>
    <AnyHouse/>
    match bookkeeper.book {
      none => <p class="blank">{words.unreadable_book}</p>
      some(book) if book.bests.is_empty() => <p class="blank">{words.empty_book}</p>
      some(book) => <Bests book={book}/>
    }
  </dialog.Dialog>
}

view AnyHouse() {
  var entered = ""
  var is_refused = false

  fn go() {
    number = house_numbered(@entered)
    @is_refused = number is none
    go_to(number else return)
  }

  <form on.submit={go()}>
    <label>
      "House number"
      <input
        inputmode="numeric"
        autocomplete="off"
        aria-invalid={@is_refused}
        value={edit @entered}
        on.input={@is_refused = false}
      />
    </label>
    <button class="primary">"Go"</button>
    if @is_refused {
      <p role="alert">"Enter a number from 1 to {house_count}."</p>
    }
  </form>
}

fn house_numbered(text: Str) -> HouseNumber? { HouseNumber.of(try text.trim().to_int()) }

action go_to(number: HouseNumber) {
  skip if running

  if not await leaving.is_sure() { return }
  bookkeeper.close()
  leaving.go_to(number)
}

view Bests(book: Book) {
  // The style sheet gives these their widths.
  live columns = [
    data_table.column("house", "House", sortable: false),
    data_table.column("best.stars", "Stars", sortable: false),
    data_table.column("best.leaves", "Leaves", sortable: false),
    data_table.column("best.scuffs", "Scuffs", sortable: false),
  ]
  live table = data_table.table(book.entries(), entry => "{entry.house}", @columns, is_paged: false)

  <p class="total starred">
    <Icon name={icons.star}/>"{book.stars().with_noun("star", "stars")} in all"
  </p>
  <data_table.Table table={@table} label="Each house’s best dinner" class="bests" cards={false}>
    view cell(entry, field) {
      match field {
        "house" => <button
          class="link row-link"
          aria-label="Go to house {entry.house}"
          on.click={go_to(entry.house)}
        >
          "{entry.house}"
        </button>
        "best.stars" => "{entry.best.stars} of {entry.best.trips}"
        else => "{@table.cell_text(entry, field)}"
      }
    }
  </data_table.Table>
}
