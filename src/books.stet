// The routes for books.

import json { Json }
import server/db { Page, Tx }
import server/http { Created, SignedIn }
import server/owned
import server/verbs { Verbs }
import ./access { Editor }
import ./holders { Summary }
import ./ledger { Book }

pub fn add_routes(edit router: http.Router<Text>) {
  router.change("POST /books", add_book)
  router.query("GET /books", list_books)
  router.query("GET /books/:id", show_book)
}

type Title = Text where it.char_count() <= 500 and not it.is_blank(), "must be 1 to 500 characters"

data NewBook is Json { title: Title }
data Added is Json { id: Int }

fn add_book(_: Editor, edit tx: Tx, new: NewBook) -> Created<Added> {
  Created(Added { id: ledger.add_book(edit tx, new.title) })
}

fn list_books(_: SignedIn<Text>, edit tx: Tx, paging: owned.Wanted<100>) -> Page<Book> {
  ledger.books(edit tx, paging.page())
}

data Report is Json { id: Int, title: Text, holders: List<Summary> }

fn show_book(_: SignedIn<Text>, edit tx: Tx, id: Int) -> Report {
  book = ledger.book(edit tx, id)
  Report { id, title: book.title, holders: ledger.holders_of(edit tx, book).map(holders.summary) }
}
