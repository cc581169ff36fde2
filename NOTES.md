# Notes

## Rules that must always hold
1. A book never has a press date while a holder who is over their limit is uncleared, and so never while they have a quotation with no grant that covers its edition.
2. A word is a maximal run of letters and digits, and an apostrophe or a hyphen between letters doesn't split it.
3. Every quotation counts toward its holder's total, however short it is.
4. A grant never clears a quotation that the holder wasn't asked about.
5. A holder whose permission we need is asked for it, and nobody else is.
6. Each gap between a request's chasers is at least double the one before, up to the cap.
7. Nobody is chased about a request that they have answered.
8. A holder whose permission we need is asked at the address that we now have, without waiting out the old address's chasers, save for the exceptions under "A corrected address".
9. Correcting an address never changes an answer, a fee, or who blocks the press date.
10. A letter that's more than an hour late always shows on its book, and no other letter does.
11. Changing the edition never alters what a sent or ended request asked, or what was granted.
12. No request opens for a quotation if its holder has answered one that lists it and asked for enough to cover the edition.
13. A quotation's words and lines, and its holder's totals, are always those of the passages as they now read.
14. Correcting only a source never opens or ends a request, nor lifts the press date.
15. Recording a grant again never changes its rights unless it gives `rights`, and never changes its date.
16. No holder can be added, or renamed, to a name that another of the book's holders has, whenever that one was entered.
17. A holder only becomes `undeliverable` by what the relay said of the address that we now have.

## Other rules
**Counting**
- A total that equals its limit needs no permission.
- Verse counts toward the word limit, and also toward the line limit if the holder has one.
- Letters and digits are those of any script, and an accent belongs to its letter. "COVID-19" and "1990's" are two words each, since a digit isn't a letter. A dash always splits.
- The rule is the same in every script, so a clause with no spaces is one word. Only the Latin apostrophes and hyphens join words, so the Hebrew maqaf splits one.
- A line of verse ends at a line break, not at a slash, and counts if it has a word.

**Books and holders**
- All accounts belong to one publisher, and can read every book.
- A holder and their limits belong to one book. Two of a book's holders can't have the same name, by README.md's rule. They may share an address.
- In a name, a form such as ﬁ, ² or Ⅷ counts as its plain letters or digits, and the Greek iota subscript counts as ι. A symbol such as ™ or № doesn't count.
- Holders are the same only if their names are. One who is renamed keeps their grants, even if the new name is someone else's.
- Holders from an older build whose names are now the same all stay, each with their own limit. Each can be changed, even if their name is sent as it stands, and renamed, but not to another spelling of the name while they share it.
- A quotation that's deleted and entered again needs permission afresh.
- A change that leaves a holder uncleared is accepted, and lifts the press date.
- A lifted press date is shown as `lifted_press_date` until the production manager sets or clears the date. It doesn't come back by itself.
- A book can have 1,000 holders and 5,000 quotations, and a passage 200,000 bytes. A title or a source can have 500 characters, a holder's name 200, and a note 2,000.

**A corrected quotation**
- It keeps its id, its holder and its place in the list and the log. They and any later letter show it as corrected, and no request's delay restarts.
- Its source can be corrected whatever has been asked or answered, even for a holder with 100 requests. A grant still stands, even if the new source is another work. A field that's sent with the value that it already has doesn't count as corrected.
- Its text and form can be corrected until a request that lists it has a letter on record or an answer. From then on that gets 409, even if the request has been withdrawn or the holder is within their limit, and the editor deletes the quotation and enters it again.
- A request that hasn't been sent is about its quotations as they read when it's sent or answered.
- A correction that would need a 101st request gets 409. One that's turned down changes nothing.

**The edition**
- Its author has 1 to 200 characters, and can't be blank. It can be replaced, but not removed.
- Rights are a print run of 1 to 100,000,000, territories and formats. A territory is any two capitals, A to Z, or `world` alone. A format is `audio`, `ebook` or `print`. Neither list can be empty, and each is shown in alphabetical order, without repeats.
- Rights *cover* others when their print run is at least as large, and they include all the others' territories and formats. `world` includes every territory, and no list of codes includes `world`. Absent rights are covered by anything, and cover only absent rights.
- A new edition applies to all the book's holders at once, and lifts the press date if anyone becomes uncleared.
- If anyone would need a 101st request, new rights get 409, and nothing changes. That includes a quotation that would have to wait for the answer to request 100.
- In letters and in the log, rights are written as `print run 3000; GB, IE; ebook, print`.

**Requests**
- A request asks for the edition's rights. They follow the edition only while it's pending with no letter on record, and that doesn't restart its delay.
- A pending request that has a letter, whether it's open or undeliverable, is reissued if what it asked doesn't cover a new edition. Otherwise it carries on, with its chasers.
- A holder has at most one pending request, which lists all that's uncleared when its first letter goes. A quotation that's entered or becomes uncleared later waits for the answer, unless the request is reissued or the address is corrected.
- A grant covers only the quotations that its request listed. One that's entered later needs a new request, with its own chasers.
- A holder can have 100 requests, counting withdrawn ones. After that, a new quotation or a change that needs another request is refused.
- A request is withdrawn when nothing that it lists needs permission any more.

**Answers**
- A quotation is cleared only by a single grant that lists it, covers the edition and isn't overridden. Grants don't add up. In the log, only such a quotation is `granted`, and the others of a holder within their limit are `within_limit`.
- A refusal overrides a grant of the same quotation only if that grant covers what the refused request asked. So refusing a larger edition leaves the smaller one cleared, and a refusal of a request that asked for no rights overrides every grant.
- An uncleared quotation is `refused` if any refusal lists it. If none does, it's `insufficient` if a granted request lists it, and what that request asked covers the edition. Any other is asked for, even if it was granted with no rights before the book had an edition.
- A refused or insufficient quotation blocks the press date until it's deleted, the holder is back within their limit, or a changed answer or edition clears it. While a holder has one, they're asked for nothing more. If they have both, their standing is `refused`.
- An answer that's recorded again with the same outcome keeps its date, and any fee, note, rights or credit line that's left out or null. What's given replaces the old value, so an empty note or credit line blanks it. An answer with the other outcome keeps nothing of the old one.
- A withdrawn request can still be answered, which withdraws any later one that's pending.
- An answer to a request that hasn't been sent has to give its `quotation_ids`, so that it can't cover one that was entered a moment ago.
- A grant may give rights that are narrower or wider than was asked. If a new grant gives none, it grants what was asked, but that gets 409 if the request asks for rights and hasn't been sent.
- Only a grant has rights, a credit line or a fee. A credit line has up to 500 characters. A fee is from 0 to 1,000,000,000, with up to two places, in the publisher's own currency.

**A corrected address**
- Changing a holder's `email` while their pending request has a letter on record works as a reissue does, whether it's open or undeliverable. The old request is withdrawn and keeps its letters. A new one lists all that's uncleared, goes as a first letter after the delay, and is chased from 7 days. None opens if the same change puts the holder within their limit.
- The request carries on instead if it has no letter on record, if the address differs only in case, in any script, or if the holder already has 100 requests. Its next letter goes to the address as it now is. If it was undeliverable, it's reopened, and waits for the delay again.
- Each change of address, even of its case, starts the count of tries afresh. A letter that was being put off is tried again at once.
- An address that was corrected before these rules came in still waits for the next chaser, or keeps its count of tries, unless the editor reissues the request.
- We don't read bounces that come back by mail.

**Letters**
- A letter has the first 1,000 characters of each passage, and a chaser repeats the whole request.
- Each letter gives the rights that its request asked, and the edition's author as it is when the letter goes.
- Chasers never run out. After an outage, one late chaser goes, and the next gap doubles the one that really passed.
- A letter counts as sent just before the relay gets its last line. So a crash at that instant loses it until the next chaser, and an answer or a corrected source that's recorded in that instant is too late for it. If the relay rejects it or puts it off within 15 minutes, it stops counting, even if its request has ended meanwhile.
- A letter that may have gone is never sent again, even if the service or its database failed before a rejection was saved.
- If the relay is down, a letter waits for it. If the relay rejects it for good, or keeps putting it off for about half a day, which is 24 tries or at least 12 after an outage, the request is `undeliverable`, and isn't chased until the editor changes the address or reissues it.
- Dates in letters and in the log are in UTC.

**Overdue letters**
- A holder's `letter_overdue_since` is when their open request's next letter fell due. It's shown only while that's more than an hour ago and the letter doesn't count as sent, whatever the cause. An undeliverable, answered or withdrawn request has no letter due.
- A chaser falls due at `next_chaser_at`. A first letter falls due when the delay ends, counted from when its request opened, or was reopened by a change of address. Failed tries, more quotations and a restart don't move that time, even if `REQUEST_DELAY` has changed.
- A first letter that had already been tried when the service was upgraded to show this counts as due at the upgrade.
