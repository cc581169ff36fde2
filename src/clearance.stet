// The rules for one rights holder in one book. This file says who is cleared. Its parts have their
// requests, answers, letters and address, and the path that every change takes.

part clearance/addresses, clearance/answers, clearance/changes
part clearance/letters, clearance/request_limit, clearance/requests

import error
import json { Json }
import maps
import smtp
import sql { Row }
import unicode
import ./passages { Extent }
import ./request { Fee, Request, Status }
import ./rights { Edition, Rights, covers }

type Name = Text where it.char_count() <= 200 and not it.is_blank(), "must be 1 to 200 characters"
type Email = Text where smtp.Address.parse_international(it) is not none, "must be an email address"

// A limit is the most that may be quoted without permission.
pub data Terms { name: Name, email: Email, word_limit: Size, line_limit: Size? = none }
pub Terms is Json
pub Terms is Row

// `edition` is their book's. Requests are in order of number, and only the last can be pending.
pub data Holder {
  id: Int,
  book_id: Int,
  terms: Terms,
  edition: Edition? = none,
  quotations: Map<Int, Extent> = Map(),
  requests: List<Request> = [],
}

// ## Who is cleared

fn Holder.rights_needed(self) -> Rights? { @edition?.rights }

pub fn Holder.words(self) -> i128 { maps.sum(@quotations, quotation => quotation.words) }
pub fn Holder.lines(self) -> i128 { maps.sum(@quotations, quotation => quotation.lines) }

pub fn Holder.is_over_limit(self) -> Bool {
  claim result
    == (@quotations.values().sum(quotation => quotation.words) > @terms.word_limit
      or (@terms.line_limit is some(limit)
        and @quotations.values().sum(quotation => quotation.lines) > limit))

  @words() > @terms.word_limit or (@terms.line_limit is some(limit) and @lines() > limit)
}

// Whether a request that lists the quotation has this status. Claims use this, so that they don't
// move with a slip in the functions below.
spec fn Holder.has_request(self, quotation_id: Int, status: Status) -> Bool {
  any each in @requests {
    each.status == status and each.quotation_ids.has(quotation_id)
  }
}

pub fn Holder.has_refused(self, quotation_id: Int) -> Bool {
  claim result == @has_request(quotation_id, :refused)

  @requests.any(each => each.status is :refused and each.quotation_ids.has(quotation_id))
}

// Whether one grant of the quotation covers the edition. A refusal overrides that grant if it
// covers what was refused. A quotation that isn't cleared is only `uncleared` if it needs
// permission.
pub fn Holder.is_cleared(self, quotation_id: Int) -> Bool {
  claim result == any grant in @requests {
    grant.status is :granted
      and grant.quotation_ids.has(quotation_id)
      and covers(grant.rights_granted, @edition?.rights)
      and every refusal in @requests {
        if refusal.status is :refused and refusal.quotation_ids.has(quotation_id) {
          not covers(grant.rights_granted, refusal.rights_asked)
        }
      }
  }

  needed = @rights_needed()
  @requests.any(grant => {
    grant.status is :granted
      and grant.quotation_ids.has(quotation_id)
      and covers(grant.rights_granted, needed)
      and not @has_refused_within(grant.rights_granted, quotation_id)
  })
}

fn Holder.has_refused_within(self, granted: Rights?, quotation_id: Int) -> Bool {
  @requests.any(each => {
    each.status is :refused
      and each.quotation_ids.has(quotation_id)
      and covers(granted, each.rights_asked)
  })
}

// Whether they've given this answer to a request for the quotation that asked for enough.
spec fn Holder.has_answered_for_edition(self, quotation_id: Int, status: Status) -> Bool {
  any each in @requests {
    each.status == status
      and each.quotation_ids.has(quotation_id)
      and covers(each.rights_asked, @edition?.rights)
  }
}

// Whether they were asked for enough, and granted too little.
pub fn Holder.is_insufficient(self, quotation_id: Int) -> Bool {
  claim result
    == (@has_answered_for_edition(quotation_id, :granted)
      and not @has_request(quotation_id, :refused)
      and not @is_cleared(quotation_id))

  needed = @rights_needed()
  was_asked_for_enough = @requests.any(each => {
    each.status is :granted
      and each.quotation_ids.has(quotation_id)
      and covers(each.rights_asked, needed)
  })

  was_asked_for_enough and not @has_refused(quotation_id) and not @is_cleared(quotation_id)
}

// Returns the ids of the quotations that need permission and don't have it.
pub fn Holder.uncleared(self) -> List<Int> {
  claim every id: Int {
    result.has(id) == (@is_over_limit() and @quotations.has(id) and not @is_cleared(id))
  }

  if not @is_over_limit() { return [] }
  @quotations.keys().filter(id => not @is_cleared(id))
}

spec fn Holder.is_uncleared(self, id: Int) -> Bool {
  @is_over_limit() and @quotations.has(id) and not @is_cleared(id)
}

// Whether the holder has refused something that's uncleared, or granted too little of it.
spec fn Holder.is_editors_turn(self) -> Bool {
  any id, _ in @quotations {
    @is_uncleared(id) and (@has_request(id, :refused) or @has_answered_for_edition(id, :granted))
  }
}

pub fn Holder.blocks_press(self) -> Bool {
  claim result == (@is_over_limit() and any id in @quotations.keys() { not @is_cleared(id) })

  // Nothing goes to press over a limit unless the holder has granted it for this edition.
  claim if not result and @is_over_limit() {
    every id, _ in @quotations {
      any each in @requests {
        each.status is :granted
          and each.quotation_ids.has(id)
          and covers(each.rights_granted, @edition?.rights)
      }
    }
  }

  // Nor does anything that they've refused for this edition or less, whatever else they've said.
  claim if not result and @is_over_limit() {
    every id, _ in @quotations {
      every each in @requests {
        if each.status is :refused and each.quotation_ids.has(id) {
          not covers(@edition?.rights, each.rights_asked)
        }
      }
    }
  }

  not @uncleared().is_empty()
}

pub type Standing =
  | within_limit
  | cleared
  | awaiting_answer
  | undeliverable
  | refused
  | insufficient

pub Standing is Json

pub fn Holder.standing(self) -> Standing {
  claim (result is :within_limit) == not @is_over_limit()
  claim (result is :within_limit | :cleared) == not @blocks_press()
  claim (result is :refused)
    == any id, _ in @quotations { @is_uncleared(id) and @has_request(id, :refused) }
  claim (result is :refused | :insufficient) == @is_editors_turn()

  // Nobody is shown as awaited while their letters have stopped.
  claim if result is :awaiting_answer | :undeliverable {
    (result is :undeliverable) == (@requests.last() is some(last) and last.status is :undeliverable)
  }

  if not @is_over_limit() { return :within_limit }
  uncleared = @uncleared()
  if uncleared.is_empty() { return :cleared }
  if uncleared.any(id => @has_refused(id)) { return :refused }
  if uncleared.any(id => @is_insufficient(id)) { return :insufficient }
  if @requests.last()?.status == some(:undeliverable) { return :undeliverable }
  :awaiting_answer
}
