# Notes
There are no open questions about the spec. Below, a request is *pending* while it's open or undeliverable, and *sent* once it has a letter on record.

## Rules that must always hold
1. A book never has a press date while a holder who is over their limit has a quotation that isn't cleared for its edition.
2. A word is a maximal run of letters and digits, and an apostrophe or a hyphen between letters doesn't split it.
3. A quotation's counts are those of its passage as it now reads, and its holder's totals include it, however short it is.
4. No holder can be added, or renamed, to a name that another of the book's holders has.
5. A holder whose permission we need is asked for it, and nobody else is. No request opens for a quotation if its holder has answered one that lists it and asked for enough to cover the edition.
6. A grant never clears a quotation that the holder wasn't asked about.
7. Each gap between a request's chasers is at least double the one before, up to the cap.
8. Nobody is chased about a request that they have answered.
9. A holder is asked at the address that we now have, and only what the relay said of that address can make them `undeliverable`. They don't wait out the old address's chasers, save for the exceptions under "A corrected address".
10. Correcting an address or a source never changes an answer, a fee, or who blocks the press date. Nor does a source open or end a request.
11. Changing the edition never alters what a sent or ended request asked, or what was granted.
12. Recording the same outcome again never changes an answer's date, or anything that it leaves out.
13. A letter that's more than an hour late always shows on its book, and no other letter does.

## Other rules
**Counting**
- A total that equals its limit needs no permission.
- Verse counts toward the word limit, and also toward the line limit if the holder has one. A line counts if it has a word.
- Letters and digits are those of any script, and an accent belongs to its letter. "COVID-19" and "1990's" are two words each, since a digit isn't a letter. Only the Latin apostrophes and hyphens join words, so a dash or the Hebrew maqaf splits one.

**Books**
- All accounts belong to one publisher. A holder and their limits belong to one book, and two holders may share an address.
- A change that leaves a holder uncleared is accepted, and lifts the press date. That's shown as `lifted_press_date` until the production manager sets or clears the date, and doesn't come back by itself.
- A change that's refused changes nothing.
- Dates in letters and in the log are in UTC.

**Sizes**
- A book can have 1,000 holders and 5,000 quotations, and a passage 200,000 bytes.
- A title, a source or a credit line can have 500 characters, a holder's name or an author 200, an account's name 100, and a note 2,000. Only a note or a credit line can be empty, and only those and an account's name can be all spaces.
- A fee is from 0 to 1,000,000,000, with up to two places, in the publisher's own currency.
- A new edition counts as needing a 101st request if it leaves a quotation waiting for the answer to request 100.

**Holders' names**
- Spaces, punctuation, invisible characters and symbols such as ™ or № don't count, so any two names with no letter or digit are the same.
- İ and ı count as i, the Greek iota subscript as ι, and a form such as ﬁ, ² or Ⅷ as its plain letters or digits.
- The marks of scripts other than Latin and Greek count, so Ёлка and Елка differ. So do letters of two scripts that look alike. The Hawaiian ʻ is a letter.
- Holders from an older build whose names are now the same all stay, each with their own limit. Each can be changed, even if their name is sent as it stands, and renamed, but not to another spelling of the name while they share it.

**The edition**
- It can be replaced, but not removed. A new one applies to all the book's holders at once.
- A print run is from 1 to 100,000,000. A territory is any two capitals, A to Z, or `world` alone. Neither the territories nor the formats can be empty, and each list is shown in alphabetical order, without repeats.
- Rights *cover* others when their print run is at least as large, and they include all the others' territories and formats. `world` includes every territory, and no list of codes includes `world`. Absent rights are covered by anything, and cover only absent rights.
- In letters and in the log, rights are written as `print run 3000; GB, IE; ebook, print`.

**Requests**
- A holder has at most one pending request. Until it's sent, it lists all that's uncleared and asks for the edition's rights, and follows any change to those without restarting its delay.
- Once it's sent, a quotation that it doesn't list waits for a new request, which has its own chasers.
- A sent request that's pending is reissued if what it asked doesn't cover a new edition. Otherwise it carries on.
- A request is withdrawn when nothing that it lists needs permission any more.

**Answers**
- A quotation is cleared only by a single grant that lists it, covers the edition and isn't overridden. Grants don't add up. In the log, only such a quotation is `granted`, and the others of a holder within their limit are `within_limit`.
- A refusal overrides a grant of the same quotation only if that grant covers what the refused request asked. So refusing a larger edition leaves the smaller one cleared, and a refusal of a request that asked for no rights overrides every grant.
- An uncleared quotation is `refused` if any refusal lists it. If none does, it's `insufficient` if a granted request lists it, and what that request asked covers the edition. Any other is asked for.
- A refused or insufficient quotation blocks the press date until it's deleted, the holder is back within their limit, or a changed answer or edition clears it. While a holder has one, they're asked for nothing more. If they have both, their standing is `refused`.
- A grant may give rights that are narrower or wider than was asked. Only a grant has a fee.
- An answer to a request that hasn't been sent has to give its `quotation_ids`. If that request asks for rights, a new grant of it has to give its `rights` too. Otherwise it gets 409.
- When the same outcome is recorded again, an empty note or credit line blanks the old one. An answer with the other outcome keeps nothing of the old answer.
- A withdrawn request can still be answered, which withdraws any later one that's pending.

**A corrected quotation**
- It keeps its id, its holder and its place in the list and the log. They and any later letter show it as corrected, and no request's delay restarts.
- A field that's sent with the value that it already has doesn't count as corrected.
- Once its holder has been asked about it, a new text or form gets 409 even if the request has been withdrawn, or they're within their limit.

**A corrected address**
- A sent request that's pending is withdrawn, and keeps its letters. A new one lists all that's uncleared, goes as a first letter after the delay, and is chased from 7 days. None opens if the same change puts the holder within their limit.
- The request carries on instead if it hasn't been sent, if the address differs only in case, in any script, or if the holder already has 100 requests. If it was undeliverable, it's reopened, and waits for the delay again.
- Each change of address, even of its case, starts the count of tries afresh. A letter that was being put off is tried again at once.

**Letters**
- A chaser repeats the whole request. Each letter gives the rights that its request asked, and the holder's name and the edition's author as they are when it goes.
- Chasers never run out. After an outage, one late chaser goes, and the next gap doubles the one that really passed.
- A letter counts as sent just before the relay gets its last line, and one that may have gone is never sent again. So a crash at that instant loses it until the next chaser, and an answer or a corrected source that's recorded in that instant is too late for it. If the relay then rejects it or puts it off, it stops counting, even if its request has ended meanwhile.
- If the relay is down, a letter waits for it. If the relay rejects it for good, or keeps putting it off for about half a day, which is 24 tries or at least 12 after an outage, the request is `undeliverable`, and isn't chased until the editor changes the address or reissues it.

**Overdue letters**
- Only an open request has a letter due. A chaser falls due at `next_chaser_at`.
- A first letter falls due when the delay ends, counted from when its request opened or was reopened. Failed tries, more quotations and a restart don't move that time, even if `REQUEST_DELAY` has changed. One that was tried by a build without `letter_overdue_since` counts as due at the upgrade.
