# Reviews

## 2027-01-07, at 5706385
I ran the built program on Postgres, with a relay that speaks SMTP and TLS, and found two bugs. Neither is in the code for correcting a quotation.

### Bugs, worst first
**1. A name with other quotation marks, or in Turkish capitals, gets a second limit, and the book can go to press over the first.**
- Input: in one book, add the holders `Verlag "Volk und Welt"` and `Verlag „Volk und Welt“`, each with a `word_limit` of 5. Give each the prose "a b c d", and set the press date.
- Right answer: the second holder gets 409. NOTES.md says that two holders can't have the same name "whatever its case, its kind of quotes and dashes". Entered under one holder, the 8 words would need permission and block the date.
- What it did: both got 201, both were `within_limit`, no request opened, and the press date got 204.
- These pairs went the same way: `Éditions "Seuil"` and `Éditions «Seuil»`; `İletişim Yayınları` and `İLETİŞİM YAYINLARI`; `Yapı Kredi` and `YAPI KREDİ`.
- These were also taken as two holders: `Verlag 'Neu'` and `Verlag ‚Neu‘`; one name in single and in double quotes; `O'Reilly` and the same with ´, \`, ′ or ＇; `A-B` and the same with a minus sign.

**2. A letter that a slow relay rejects is logged as sent, if its request ends while the relay is deciding.**
- Input: a holder with a `word_limit` of 5 has the prose "one two three four five six". The relay takes request 1's last line, waits 25 s, and replies `552 5.3.4`. As that wait begins, send `PATCH /holders/:id` with `{"word_limit": 100}`.
- Right answer: request 1 is `withdrawn` with no letter, as it is when the relay waits 3 or 10 s. NOTES.md says of a letter, "If the relay then doesn't take it, it stops counting." It excepts one that may have gone, but here nothing crashed or failed, and the relay replied well within the time that a try is given. If the request doesn't end, the same 25 s rejection is taken back.
- What it did: the letter stayed in `sent_at`, and the permissions log gave a `sent_on` date for it. Correcting the passage then got 409 `asked`, though the holder had never seen it. A grant with no `quotation_ids` got 204, where it should get 409 `not_sent`.
- It happened on every try with a wait of 15 to 50 s. A new `email` or a reissue in place of the new limit does the same, and so does a reply of `451`.

### For the owner to decide
README.md or NOTES.md gives each of these as a rule or a gap. I tried each, and it could hurt a user.

A book can go to press without the permission that it needs:
- **Correcting a fee can widen a grant.** The edition is 3,000 copies, and the holder grants 1,000 for 150, so they block the date. The editor mends the fee with `{"outcome": "granted", "fee": 200}`. The log now says that 3,000 were granted, and the date can be set.
- **A grant follows a quotation to another work, and a holder to another name.** After a grant, I changed the source to "Another Book", and the holder from Faber to Penguin with a new address. They stayed `cleared`, and the date stood.
- **A grant of an unsent request covers a text that has just been replaced.** I corrected 6 words to 300 others, and then recorded a grant with the same `quotation_ids`. It cleared the new text, so one editor's correction can slip under another's answer.
- **Some passages count as far too short.** 380 Chinese characters with no punctuation are 1 word. Four lines of verse that are run in with slashes are 1 line, and pass a limit of 2.
- **A letter has only a passage's first 1,000 characters,** but its grant covers all of it.

An editor can be held up:
- **One misquoted letter can't be corrected once the request has gone** (the open question in NOTES.md). Deleting the quotation and entering it again asks the holder again for what was paid for, which is what the ticket set out to end.
- **After a refusal, the holder isn't asked about another edition.** They refuse 50,000 copies for the world, and the edition is cut to 500 in GB. They stay `refused`, and no letter goes. It's the same for an ebook after a refusal of print, and for a new address, where a reissue gets 409.
- **An earlier refusal beats a later grant.** They refuse request 1, for 3,000 copies, and then grant request 2, for 5,000. They stay `refused`.
- **A quotation that's entered after the letter isn't in any chaser.** Its holder shows as `awaiting_answer`, though they haven't been asked about it.
- **A holder with 100 requests can't have a true answer recorded.** Request 99 lists A, and was reissued as request 100 for A and B. A grant of request 99 gets 409. Nor can they be given a quotation, even within their limit.

### What else I tried, and found right
- Bad, null, unknown and repeated fields, NULs, the longest texts, odd fees, dates and ids, and a retry with an `Idempotency-Key`. Seventeen calls as a stranger and in each role.
- Awkward titles, names, addresses and passages in letters, and formulas in the log.
- Seven letters for one request, with the stored times moved back, including a long outage. None came after the answer.
- A relay that rejects, defers or hangs up, among good letters, and a correction just before a letter's last line.
- Twelve callers on two copies for 40 s, which made about 22,000 mixed calls. None got a 5xx, no book had a press date and a blocker, and the 401 letters matched the record and the stored texts.
- SIGTERM, SIGKILL and cut database connections, each while 300 letters were going. Every letter went once.
- A book with 1,000 holders, 5,000 quotations and 250 territories, and another among 3,000 books with press dates. No call that I timed took over 1.2 s.

### What the claims permit
These five slips, planted together in a scratch copy, passed `stet prove`. I didn't run the tests on them. None is in the program, and README.md now says that these steps are only tested.
- No job is queued for a request, so no letter ever goes.
- A rejected letter is taken back by the wrong time, so it stays on record.
- A new edition withdraws every pending request, even one that was sent and asked for enough.
- A correction is checked against a holder with no requests, so a granted passage can be reworded.
- A press date is accepted for one book, but is neither checked nor saved.

By reading, no claim says that a new edition keeps a press date that nobody blocks, or keeps `lifted_press_date`.
