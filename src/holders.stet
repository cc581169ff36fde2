// The routes for a book's rights holders, their quotations and their answers.

import json { Json }
import server/db { Page, Tx }
import server/http { Created, SignedIn }
import server/owned
import server/verbs { Verbs }
import ./access { Editor }
import ./clearance { Answer, Holder, Standing, Terms }
import ./ledger { ListedQuotation }
import ./passages { Passage }
import ./replies { Added }
import ./request { Request }

pub fn add_routes(edit router: http.Router<Text>) {
  router.change("POST /books/:id/holders", add_holder)
  router.query("GET /holders/:id", show_holder)
  router.change("PATCH /holders/:id", change_terms)
  router.change("POST /holders/:id/quotations", add_quotation)
  router.query("GET /holders/:id/quotations", list_quotations)
  router.change("PATCH /quotations/:id", correct_quotation)
  router.change("DELETE /quotations/:id", remove_quotation)
  router.change("PUT /holders/:id/requests/:number/answer", record_answer)
  router.change("POST /holders/:id/requests/:number/reissue", reissue)
}

fn add_holder(_: Editor, edit tx: Tx, id: Int, terms: Terms) -> Created<Added> {
  replies.added(ledger.add_holder(edit tx, id, terms))
}

pub data Summary {
  id: Int,
  terms: Terms,
  words: Int,
  lines: Int,
  standing: Standing,
  uncleared_quotation_ids: List<Int>,
  requests: List<Request>,
  next_chaser_at: Moment?,
  letter_overdue_since: Moment?,
}

pub Summary is Json

pub fn summary(holder: Holder, now: Moment) -> Summary {
  Summary {
    id: holder.id,
    terms: holder.terms,
    words: Int(holder.words()),
    lines: Int(holder.lines()),
    standing: holder.standing(),
    uncleared_quotation_ids: holder.uncleared(),
    requests: holder.requests,
    next_chaser_at: holder.open_request()?.chaser_due_at(),
    letter_overdue_since: holder.letter_overdue_since(now),
  }
}

fn show_holder(_: SignedIn<Text>, edit tx: Tx, id: Int) -> Summary {
  summary(ledger.holder(edit tx, id), Clock.now())
}

fn change_terms(_: Editor, edit tx: Tx, id: Int, patch: http.Patch<Terms>) {
  ledger.change_holder(edit tx, id, holder => holder.set_terms(patch.applied_to(holder.terms)))
}

data Counted is Json { id: Int, words: Int, lines: Int }

fn add_quotation(_: Editor, edit tx: Tx, id: Int, passage: Passage) -> Created<Counted> {
  extent = passage.measure()
  added = ledger.add_quotation(edit tx, id, passage, extent)
  Created(Counted { id: added, words: extent.words, lines: extent.lines })
}

fn correct_quotation(_: Editor, edit tx: Tx, id: Int, patch: http.Patch<Passage>) -> Counted {
  extent = ledger.correct_quotation(edit tx, id, passage => patch.applied_to(passage))
  Counted { id, words: extent.words, lines: extent.lines }
}

fn list_quotations(
  _: SignedIn<Text>,
  edit tx: Tx,
  id: Int,
  paging: owned.Wanted<100>,
) -> Page<ListedQuotation> {
  ledger.list_quotations(edit tx, id, paging.page())
}

fn remove_quotation(_: Editor, edit tx: Tx, id: Int) { ledger.remove_quotation(edit tx, id) }

fn record_answer(_: Editor, edit tx: Tx, id: Int, number: Int, answer: Answer) {
  now = Clock.now()
  ledger.change_holder(edit tx, id, holder => holder.answer(number, answer, now))
}

fn reissue(_: Editor, edit tx: Tx, id: Int, number: Int) {
  ledger.change_holder(edit tx, id, holder => holder.reissue(number))
}
