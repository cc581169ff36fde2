// The routes for books, their editions, their press dates and their permissions logs.

import json { Json }
import time { Date }
import server/db { Page, Tx }
import server/http { Created, SignedIn }
import server/owned
import server/sheets
import server/verbs { Verbs }
import ./access { Editor, ProductionManager }
import ./holders { Summary }
import ./ledger
import ./permissions_log
import ./replies { Added }
import ./rights { Edition }

pub fn add_routes(edit router: http.Router<Text>) {
  router.change("POST /books", add_book)
  router.query("GET /books", list_books)
  router.query("GET /books/:id", show_book)
  router.change("PUT /books/:id/edition", set_edition)
  router.change("PUT /books/:id/press-date", set_press_date)
  router.change("DELETE /books/:id/press-date", clear_press_date)
  router.query("GET /books/:id/permissions.csv", export_log)
}

type Title = Text where it.char_count() <= 500 and not it.is_blank(), "must be 1 to 500 characters"

data NewBook is Json { title: Title }

fn add_book(_: Editor, edit tx: Tx, new: NewBook) -> Created<Added> {
  replies.added(ledger.add_book(edit tx, new.title))
}

data ListedBook is Json { id: Int, title: Text, press_date: Date? }

fn list_books(_: SignedIn<Text>, edit tx: Tx, paging: owned.Wanted<100>) -> Page<ListedBook> {
  page = ledger.books(edit tx, paging.page())
  items = page.items.map(book => {
    ListedBook { id: book.id, title: book.title, press_date: book.press.press_date }
  })

  Page { items, next: page.next }
}

// Each holder is in one of the two lists.
data Report {
  id: Int,
  title: Text,
  edition: Edition?,
  press_date: Date?,
  lifted_press_date: Date?,
  blockers: List<Summary>,
  other_holders: List<Summary>,
}

Report is Json { writes_null = true }

fn show_book(_: SignedIn<Text>, edit tx: Tx, id: Int) -> Report {
  book = ledger.book(edit tx, id)
  all = ledger.holders_of(edit tx, book)
  now = Clock.now()
  Report {
    id,
    title: book.title,
    edition: book.edition?.value,
    press_date: book.press.press_date,
    lifted_press_date: book.press.lifted_press_date,
    blockers: all.filter(each => each.blocks_press()).map(each => holders.summary(each, now)),
    other_holders: all
      .filter(each => not each.blocks_press())
      .map(each => holders.summary(each, now)),
  }
}

fn set_edition(_: Editor, edit tx: Tx, id: Int, edition: Edition) {
  ledger.set_edition(edit tx, id, edition)
}

data PressDate is Json { date: Date }

fn set_press_date(_: ProductionManager, edit tx: Tx, id: Int, wanted: PressDate) {
  ledger.set_press_date(edit tx, id, wanted.date)
}

fn clear_press_date(_: ProductionManager, edit tx: Tx, id: Int) {
  ledger.clear_press_date(edit tx, id)
}

fn export_log(_: SignedIn<Text>, edit tx: Tx, id: Int) -> http.Response {
  all = ledger.holders_of(edit tx, ledger.book(edit tx, id))
  ids = all.flat_map(holder => holder.quotations.keys())
  excerpts = ledger.excerpts(edit tx, ids, permissions_log.excerpt_size)
  sheets.download("permissions-{id}.csv", permissions_log.write(all, excerpts))
}
