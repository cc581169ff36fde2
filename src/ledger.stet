// The stored books. Their tables are private to this module, and every change to a book begins by
// locking its row, so that changes take turns.
//
// Some checks come after the write that they guard. That's safe, since a check refuses by failing,
// which rolls the whole transaction back. So never catch one of these failures inside it. The order
// lets one read serve both a check and the settling that follows, and a text that can't be stored
// gets its 400 before the check's 409.

import error
import json { Json }
import sql { Row }
import time { Date }
import server/db { Page, PageRequest, Tx }
import server/row
import server/tables
import ./chases
import ./clearance { Cause, Holder, Terms }
import ./counting
import ./names
import ./passages { Excerpt, Extent, Form, Passage }
import ./press { Press }
import ./request { Request }
import ./rights { Edition }

// Quotas for one book, which keep it small enough to load at once.
const max_holders = 1_000
const max_quotations = 5_000

type Books {}
Books is tables.Shared { name = "book" }

type Holders {}

Holders is tables.Shared {
  name = "holder"
  fixed = ["book_id"]
}

type Quotations {}
Quotations is tables.Shared { name = "quotation" }

type Requests {}
Requests is tables.Shared { name = "request" }

// ## Books

pub data Book { id: Int, title: Text, edition: json.AsText<Edition>?, press: Press }
pub Book is Row

// Returns the new book's id.
pub fn add_book(edit tx: Tx, title: Str) -> Int {
  row.required(
    tx.execute_one<Int>("insert into {Books.rows()} (title) values ({title}) returning id")
  )
}

pub fn books(edit tx: Tx, wanted: PageRequest) -> Page<Book> {
  tx.page<Book>(Books.rows(), "id", wanted)
}

pub fn book(edit tx: Tx, id: Int) -> Book { error.found(tx.find<Book>(Books.rows(), id)) }

// Fails with 409 if any holder would need more requests than they can have.
pub fn set_edition(edit tx: Tx, id: Int, edition: Edition) {
  // The holders are read under the book's lock, so no answer or press date can land meanwhile.
  claim before holders_of(_, book) { last lock_book(_, id) returned found and found == book }

  // New rights reach every holder.
  claim if succeeds {
    last lock_book returned found
      and (found.edition?.value.rights == some(edition.rights) or holders_of returned _)
  }

  claim if succeeds {
    after holders_of returned all {
      every each in all {
        any apply_and_save(_, was, _, _) returned _ { identical(was, each) }
      }
    }
  }

  // A holder who blocks the press date is never saved without lifting it.
  claim if succeeds {
    after apply_and_save returned saved {
      last save_press(_, _, changed) returned _
        and (changed.press_date is none or not saved.blocks_press())
    }
  }

  // It never alters what a sent or ended request asked, or what was granted.
  claim before save_holder(_, was, saved) {
    every at, asked in was.requests {
      kept = saved.requests[at]
      kept.rights_granted == asked.rights_granted
        and (kept.rights_asked == asked.rights_asked
          or (asked.is_pending() and not asked.is_sent()))
    }
  }

  locked = lock_book(edit tx, id)
  tx.save(Books.rows(), locked, Book { ..locked, edition: json.as_text(edition) })
  if locked.edition?.value.rights == some(edition.rights) { return }

  var changed = locked.press
  for stored in holders_of(edit tx, locked) {
    invariant every apply_and_save returned saved {
      changed.press_date is none or not saved.blocks_press()
    }

    settled = apply_and_save(edit tx, stored, _ => {}, unsent: none, cause: :new_edition)
    changed = changed.after_change_to(settled)
  }

  save_press(edit tx, locked, changed)
}

// Fails with 409 if any holder blocks it.
pub fn set_press_date(edit tx: Tx, id: Int, date: Date) {
  // The holders are read under the book's lock, so none can become uncleared before the commit.
  claim before holders_of(_, book) { last lock_book(_, id) returned found and found == book }
  claim before save_press {
    last holders_of returned all and every each in all { not each.blocks_press() }
  }

  claim before save_press(_, _, changed) {
    last press.schedule(date) returned made and made == changed
  }

  locked = lock_book(edit tx, id)
  save_press(edit tx, locked, press.schedule(date, holders_of(edit tx, locked)))
}

pub fn clear_press_date(edit tx: Tx, id: Int) {
  claim before save_press(_, _, changed) {
    changed.press_date is none and changed.lifted_press_date is none
  }

  locked = lock_book(edit tx, id)
  save_press(edit tx, locked, Press { press_date: none, lifted_press_date: none })
}

fn save_press(edit tx: Tx, locked: Book, changed: Press) {
  tx.save(Books.rows(), locked, Book { ..locked, press: changed })
}

fn lock_book(edit tx: Tx, id: Int) -> Book {
  error.found(tx.find_for_update<Book>(Books.rows(), id))
}

fn lock_book_of(edit tx: Tx, holder_id: Int) -> Book {
  book_id = error.found(tx.one<Int>("select book_id from {Holders.rows()} where id = {holder_id}"))
  lock_book(edit tx, book_id)
}

// ## Holders

data HolderRow is Row { id: Int, book_id: Int, terms: Terms }
data HolderWithEdition is Row { holder: HolderRow, edition: json.AsText<Edition>? }
data ExtentRow is Row { id: Int, holder_id: Int, extent: Extent }
data RequestRow { holder_id: Int, request: Request }
RequestRow is Row { keyed_by = ["holder_id", "number"] }

fn row_of(holder: Holder) -> HolderRow {
  HolderRow { id: holder.id, book_id: holder.book_id, terms: holder.terms }
}

// Returns the new holder's id.
pub fn add_holder(edit tx: Tx, book_id: Int, terms: Terms) -> Int {
  claim before Tx.one { lock_book(_, book_id) returned _ }
  claim before require_own_name { lock_book(_, book_id) returned _ }
  claim if succeeds {
    require_own_name(_, HolderRow { id: result, book_id, terms }) returned _
  }

  _ = lock_book(edit tx, book_id)
  count =
    row.required(tx.one<Int>("select count(*) from {Holders.rows()} where book_id = {book_id}"))
  if count >= max_holders {
    fail error.conflict("the book has too many holders", code: "quota")
  }

  id = row.required(tx.execute_one<Int>("""
    insert into {Holders.rows()} (book_id, name, email, word_limit, line_limit)
    values ({book_id}, {terms.name}, {terms.email}, {terms.word_limit}, {terms.line_limit})
    returning id
    """))

  require_own_name(edit tx, HolderRow { id, book_id, terms })
  id
}

// Two spellings of a name would split a holder's total. The caller has locked the book and written
// the name, which a failure rolls back. No key is stored, so a name from an older build is compared
// by today's rule.
fn require_own_name(edit tx: Tx, named: HolderRow) {
  claim if succeeds {
    last other_names(_, named) returned others
      and every other in others { names.key(other) != names.key(named.terms.name) }
  }

  key = names.key(named.terms.name)
  if other_names(edit tx, named).any(other => names.key(other) == key) {
    fail error.conflict("it already exists")
  }
}

fn other_names(edit tx: Tx, named: HolderRow) -> List<Text> {
  tx.all<Text>(
    "select name from {Holders.rows()} where book_id = {named.book_id} and id <> {named.id}"
  )
}

pub fn holder(edit tx: Tx, id: Int) -> Holder {
  var found = load_holders(edit tx, Holders.rows().where("id = {id}"))
  error.found(found.pop())
}

pub fn holders_of(edit tx: Tx, book: Book) -> List<Holder> {
  load_holders(edit tx, Holders.rows().where("book_id = {book.id}"))
}

fn load_holders(edit tx: Tx, wanted: sql.Writable<Holders, sql.Everyone>) -> List<Holder> {
  var holders = Map<Int, Holder>()
  for found in tx.all<HolderWithEdition>("""
    select holder.*, book.edition from {wanted} join {Books.rows()} on book.id = holder.book_id
    order by holder.id
    """) {
    HolderRow { id, book_id, terms, .. } = found.holder
    holders[id] = Holder { id, book_id, terms, edition: found.edition?.value }
  }

  ids = holders.keys()
  for found in tx.all<ExtentRow>("""
    select id, holder_id, words, lines from {Quotations.rows()}
    where holder_id = any({ids}) order by id
    """) {
    holders[found.holder_id].quotations[found.id] = found.extent
  }

  for found in tx.all<RequestRow>(
    "select * from {Requests.rows()} where holder_id = any({ids}) order by number"
  ) {
    holders[found.holder_id].requests.push(found.request)
  }

  holders.values()
}

// ## Changing a holder

// A holder and their book, as they were read under its lock.
data Locked { book: Book, holder: Holder }

fn lock_holder(edit tx: Tx, id: Int) -> Locked {
  // The holder is read under the book's lock, so no answer can land between that and the save.
  claim before holder { lock_book_of(_, id) returned _ }
  claim if succeeds {
    last lock_book_of returned book
      and last holder(_, id) returned found
      and identical(result, Locked { book, holder: found })
  }

  book = lock_book_of(edit tx, id)
  Locked { book, holder: holder(edit tx, id) }
}

// Each caller of `update_holder` claims this of what it passes.
spec fn Locked.is_latest_of(self, holder_id: Int) -> Bool {
  last lock_holder(_, holder_id) returned found and identical(found, self)
}

// `change` may edit the holder's terms and requests, but not their quotations.
pub fn change_holder(edit tx: Tx, id: Int, change: pure fn(edit Holder) fails error.Error) {
  claim before update_holder(_, locked) { locked.is_latest_of(id) }

  update_holder(edit tx, lock_holder(edit tx, id), change)
}

// Forgets a letter that was recorded at that time, but that the relay didn't take.
pub fn take_back_letter(edit tx: Tx, id: Int, handed_over_at: Moment) {
  claim before update_holder(_, locked) { locked.is_latest_of(id) }

  update_holder(edit tx, lock_holder(edit tx, id), _ => {}, unsent: handed_over_at)
}

// Brings the holder's requests and the press date into line with their quotations.
fn settle_holder(edit tx: Tx, locked: Locked, cause: Cause = :other) {
  update_holder(edit tx, locked, _ => {}, cause: cause)
}

// Whether the calls so far have read a holder, and then put them through the rules.
spec fn is_read_and_settled() -> Bool {
  lock_holder returned _ and after lock_holder returned _ { update_holder returned _ }
}

fn update_holder(
  edit tx: Tx,
  locked: Locked,
  change: pure fn(edit Holder) fails error.Error,
  unsent: Moment? = none,
  cause: Cause = :other,
) {
  claim if succeeds { save_holder returned _ }
  claim before save_press(_, _, changed) {
    last save_holder(_, _, saved) returned _ and changed == locked.book.press.after_change_to(saved)
  }

  // A holder who blocks the press date is never saved without lifting it.
  claim if succeeds {
    after save_holder(_, _, saved) returned _ {
      last save_press(_, _, changed) returned _
        and (changed.press_date is none or not saved.blocks_press())
    }
  }

  after = apply_and_save(edit tx, locked.holder, change, unsent, cause)
  save_press(edit tx, locked.book, locked.book.press.after_change_to(after))
}

// The caller has locked the book, and has to lift its press date if the result blocks that.
fn apply_and_save(
  edit tx: Tx,
  before: Holder,
  change: pure fn(edit Holder) fails error.Error,
  unsent: Moment?,
  cause: Cause,
) -> Holder {
  // What's saved is what the rules gave, so their claims hold of it.
  claim if succeeds {
    last save_holder(_, _, saved) returned _ and identical(saved, result)
  }

  claim before save_holder(_, _, saved) {
    any Holder.apply(applied, _, _, _) returned _ { identical(applied, saved) }
  }

  // No change of any kind makes a holder too large to load again.
  claim before save_holder(_, was, saved) {
    saved.requests.size <= max(was.requests.size, clearance.promised_requests())
  }

  var after = copy before
  after.apply(change, unsent, chases.end_of_delay())
  clearance.require_within_request_limit(before, after, cause)
  save_holder(edit tx, before, after)
  chases.update(edit tx, before, after)
  after
}

fn save_holder(edit tx: Tx, before: Holder, after: Holder) {
  claim if succeeds and after.terms.name != before.terms.name {
    require_own_name(_, row_of(after)) returned _
  }

  tx.save(Holders.rows(), row_of(before), row_of(after))

  // Holders from an older build may share a name, and can keep it.
  if after.terms.name != before.terms.name { require_own_name(edit tx, row_of(after)) }
  for at, request in after.requests {
    changed = RequestRow { holder_id: after.id, request }
    match before.requests.get(at) {
      some(was) =>
        tx.save(Requests.rows(), RequestRow { holder_id: after.id, request: was }, changed)
      none => tx.insert(Requests.rows(), changed)
    }
  }
}

// ## Showing quotations

// A quotation as a list has it, with all its fields side by side.
pub data ListedQuotation { id: Int, source: Text, form: Form, text: Text, words: Int, lines: Int }
pub ListedQuotation is Json
pub ListedQuotation is Row

pub fn list_quotations(edit tx: Tx, holder_id: Int, wanted: PageRequest) -> Page<ListedQuotation> {
  _ = error.found(tx.find<HolderRow>(Holders.rows(), holder_id))
  tx.page<ListedQuotation>(Quotations.rows().where("holder_id = {holder_id}"), "id", wanted)
}

// Returns those of the quotations that still exist, with up to `size` characters of each.
pub fn excerpts(edit tx: Tx, ids: [Int], size: Int) -> List<Excerpt> {
  tx.all<Excerpt>("""
    select id, source, form, words, lines,
      left(text, {size}::int) as opening,
      octet_length(text) > octet_length(left(text, {size}::int)) as has_more
    from {Quotations.rows()} where id = any({ids}) order by id
    """)
}

// ## Changing quotations

// A quotation as a correction needs it, with what an editor gives apart from what we count.
data QuotationRow is Row { id: Int, passage: Passage, extent: Extent }

spec fn QuotationRow.reads_as(self, other: QuotationRow) -> Bool {
  @passage.text == other.passage.text and @passage.form == other.passage.form
}

fn quotation_row(edit tx: Tx, id: Int) -> QuotationRow {
  error.found(tx.find<QuotationRow>(Quotations.rows(), id))
}

fn save_quotation(edit tx: Tx, before: QuotationRow, after: QuotationRow) {
  tx.save(Quotations.rows(), before, after)
}

fn holder_id_of(edit tx: Tx, quotation_id: Int) -> Int {
  error.found(tx.one<Int>("select holder_id from {Quotations.rows()} where id = {quotation_id}"))
}

// Returns the new quotation's id.
pub fn add_quotation(edit tx: Tx, holder_id: Int, passage: Passage, extent: Extent) -> Int {
  // The route measures the passage, so that the book isn't locked meanwhile.
  proved require extent.words == counting.words(passage.text)
  proved require extent.lines
    == if passage.form is :verse { counting.lines(passage.text) } else { 0 }

  claim before Tx.execute_one { lock_book_of(_, holder_id) returned _ }
  claim before update_holder(_, locked) { locked.is_latest_of(holder_id) }
  claim if succeeds {
    after Tx.execute_one returned _ { is_read_and_settled() }
  }

  book = lock_book_of(edit tx, holder_id)
  count = row.required(tx.one<Int>("""
    select count(*) from {Quotations.rows()}
    where holder_id in (select id from {Holders.rows()} where book_id = {book.id})
    """))
  if count >= max_quotations {
    fail error.conflict("the book has too many quotations", code: "quota")
  }

  id = row.required(tx.execute_one<Int>("""
    insert into {Quotations.rows()} (holder_id, source, form, text, words, lines)
    values ({holder_id}, {passage.source}, {passage.form}, {passage.text}, {extent.words},
      {extent.lines})
    returning id
    """))

  settle_holder(edit tx, lock_holder(edit tx, holder_id), :new_quotation)
  id
}

// Returns its size as it now reads. Fails with 409 for a new text or form, once its holder has been
// asked about it.
pub fn correct_quotation(
  edit tx: Tx,
  id: Int,
  correct: pure fn(Passage) -> Passage fails error.Error,
) -> Extent {
  // It's read under the book's lock, so no letter, answer or other correction can land meanwhile.
  claim before quotation_row(_, read_id) {
    read_id == id and last holder_id_of(_, id) returned owner and lock_book_of(_, owner) returned _
  }

  claim if succeeds {
    last save_quotation(_, _, saved) returned _ and saved.id == id and saved.extent == result
  }

  // A passage is never saved with the counts of another.
  claim before save_quotation(_, was, saved) {
    last quotation_row returned found
      and found == was
      and if was.reads_as(saved) {
        saved.extent == was.extent
      } else {
        saved.extent.words == counting.words(saved.passage.text)
          and saved.extent.lines
            == if saved.passage.form is :verse { counting.lines(saved.passage.text) } else { 0 }
      }
  }

  // Correcting only a source never opens or ends a request, nor lifts the press date.
  claim if succeeds {
    last save_quotation(_, was, saved) returned _
      and (not was.reads_as(saved) or (save_holder never called and save_press never called))
  }

  // Any other correction then settles its holder, and is of a passage that they haven't seen.
  claim if succeeds {
    after save_quotation(_, was, saved) returned _ { was.reads_as(saved) or is_read_and_settled() }
  }

  claim before update_holder(_, settled) {
    last holder_id_of(_, id) returned owner and settled.is_latest_of(owner)
  }

  claim if succeeds {
    last save_quotation(_, was, saved) returned _
      and (was.reads_as(saved) or require_unasked(_, id) returned _)
  }

  holder_id = holder_id_of(edit tx, id)
  _ = lock_book_of(edit tx, holder_id)
  was = quotation_row(edit tx, id)
  passage = correct(was.passage)
  is_reworded = passage.text != was.passage.text or passage.form != was.passage.form
  extent = if is_reworded { passage.measure() } else { was.extent }
  save_quotation(edit tx, was, QuotationRow { id, passage, extent })
  if is_reworded {
    locked = lock_holder(edit tx, holder_id)
    require_unasked(locked.holder, id)  // If this fails, the correction is rolled back.
    settle_holder(edit tx, locked)
  }

  extent
}

// Otherwise a grant of the passage that they were shown would clear one that they weren't.
fn require_unasked(holder: Holder, quotation_id: Int) {
  claim succeeds == not holder.was_asked_about(quotation_id)

  // No grant that's on record can clear the new passage.
  claim if succeeds { not holder.is_cleared(quotation_id) }

  if holder.was_asked_about(quotation_id) {
    fail error.conflict(
      "the holder has been asked about this passage, so to change its text or form, delete it and enter it again",
      code: "asked",
    )
  }
}

pub fn remove_quotation(edit tx: Tx, id: Int) {
  claim before Tx.must_change { lock_book_of returned _ }
  claim before update_holder(_, settled) {
    last holder_id_of(_, id) returned owner and settled.is_latest_of(owner)
  }

  claim if succeeds {
    after Tx.must_change returned _ { is_read_and_settled() }
  }

  holder_id = holder_id_of(edit tx, id)
  _ = lock_book_of(edit tx, holder_id)
  tx.must_change("delete from {Quotations.rows()} where id = {id}")
  settle_holder(edit tx, lock_holder(edit tx, holder_id))
}
