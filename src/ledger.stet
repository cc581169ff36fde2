// The stored books. Their tables are private to this module.

import json { Json }
import sql { Row }
import server/db { Page, PageRequest, Tx }
import server/row
import server/tables

type Books {}
Books is tables.Shared { name = "book" }

pub data Book { id: Int, title: Text }
pub Book is Json
pub Book is Row

// Returns the new book's id.
pub fn add_book(edit tx: Tx, title: Str) -> Int {
  row.required(
    tx.execute_one<Int>("insert into {Books.rows()} (title) values ({title}) returning id")
  )
}

pub fn books(edit tx: Tx, wanted: PageRequest) -> Page<Book> {
  tx.page<Book>(Books.rows(), "id", wanted)
}
