# Reviews
The five bugs below have since been fixed. So has an answer that's recorded again, which widened its grant and lost its date.

## 2027-01-07, at 5706385
I ran the built program on Postgres, with a relay that speaks SMTP and TLS, and found two bugs. Neither is in the code for correcting a quotation.

### Bugs, worst first
**1. A name with other quotation marks, or in Turkish capitals, gets a second limit, and the book can go to press over the first.**
- Input: in one book, add the holders `Verlag "Volk und Welt"` and `Verlag „Volk und Welt“`, each with a `word_limit` of 5. Give each the prose "a b c d", and set the press date.
- Right answer: the second holder gets 409. NOTES.md says that two holders can't have the same name "whatever its case, its kind of quotes and dashes". Entered under one holder, the 8 words would need permission and block the date.
- What it did: both got 201, both were `within_limit`, no request opened, and the press date got 204.
- These pairs went the same way: `Éditions "Seuil"` and `Éditions «Seuil»`; `İletişim Yayınları` and `İLETİŞİM YAYINLARI`; `Yapı Kredi` and `YAPI KREDİ`.
- These were also taken as two holders: `Verlag 'Neu'` and `Verlag ‚Neu‘`; one name in single and in double quotes; `O'Reilly` and the same with ´, \`, ′ or ＇; `A-B` and the same with a minus sign.

**2. A letter that a slow relay rejects is logged as sent, if its request ends while the relay is deciding.**
- Input: a holder with a `word_limit` of 5 has the prose "one two three four five six". The relay takes request 1's last line, waits 25 s, and replies `552 5.3.4`. As that wait begins, send `PATCH /holders/:id` with `{"word_limit": 100}`.
- Right answer: request 1 is `withdrawn` with no letter, as it is when the relay waits 3 or 10 s. NOTES.md says of a letter, "If the relay then doesn't take it, it stops counting." It excepts one that may have gone, but here nothing crashed or failed, and the relay replied well within the time that a try is given. If the request doesn't end, the same 25 s rejection is taken back.
- What it did: the letter stayed in `sent_at`, and the permissions log gave a `sent_on` date for it. Correcting the passage then got 409 `asked`, though the holder had never seen it. A grant with no `quotation_ids` got 204, where it should get 409 `not_sent`.
- It happened on every try with a wait of 15 to 50 s. A new `email` or a reissue in place of the new limit does the same, and so does a reply of `451`.

### For the owner to decide
README.md or NOTES.md gives each of these as a rule or a gap. I tried each, and it could hurt a user.

A book can go to press without the permission that it needs:
- **Correcting a fee can widen a grant.** The edition is 3,000 copies, and the holder grants 1,000 for 150, so they block the date. The editor mends the fee with `{"outcome": "granted", "fee": 200}`. The log now says that 3,000 were granted, and the date can be set.
- **A grant follows a quotation to another work, and a holder to another name.** After a grant, I changed the source to "Another Book", and the holder from Faber to Penguin with a new address. They stayed `cleared`, and the date stood.
- **A grant of an unsent request covers a text that has just been replaced.** I corrected 6 words to 300 others, and then recorded a grant with the same `quotation_ids`. It cleared the new text, so one editor's correction can slip under another's answer.
- **Some passages count as far too short.** 380 Chinese characters with no punctuation are 1 word. Four lines of verse that are run in with slashes are 1 line, and pass a limit of 2.
- **A letter has only a passage's first 1,000 characters,** but its grant covers all of it.

An editor can be held up:
- **One misquoted letter can't be corrected once the request has gone** (the open question in NOTES.md). Deleting the quotation and entering it again asks the holder again for what was paid for, which is what the ticket set out to end.
- **After a refusal, the holder isn't asked about another edition.** They refuse 50,000 copies for the world, and the edition is cut to 500 in GB. They stay `refused`, and no letter goes. It's the same for an ebook after a refusal of print, and for a new address, where a reissue gets 409.
- **An earlier refusal beats a later grant.** They refuse request 1, for 3,000 copies, and then grant request 2, for 5,000. They stay `refused`.
- **A quotation that's entered after the letter isn't in any chaser.** Its holder shows as `awaiting_answer`, though they haven't been asked about it.
- **A holder with 100 requests can't have a true answer recorded.** Request 99 lists A, and was reissued as request 100 for A and B. A grant of request 99 gets 409. Nor can they be given a quotation, even within their limit.

### What else I tried, and found right
- Bad, null, unknown and repeated fields, NULs, the longest texts, odd fees, dates and ids, and a retry with an `Idempotency-Key`. Seventeen calls as a stranger and in each role.
- Awkward titles, names, addresses and passages in letters, and formulas in the log.
- Seven letters for one request, with the stored times moved back, including a long outage. None came after the answer.
- A relay that rejects, defers or hangs up, among good letters, and a correction just before a letter's last line.
- Twelve callers on two copies for 40 s, which made about 22,000 mixed calls. None got a 5xx, no book had a press date and a blocker, and the 401 letters matched the record and the stored texts.
- SIGTERM, SIGKILL and cut database connections, each while 300 letters were going. Every letter went once.
- A book with 1,000 holders, 5,000 quotations and 250 territories, and another among 3,000 books with press dates. No call that I timed took over 1.2 s.

### What the claims permit
These five slips, planted together in a scratch copy, passed `stet prove`. I didn't run the tests on them. None is in the program, and README.md now says that these steps are only tested.
- No job is queued for a request, so no letter ever goes.
- A rejected letter is taken back by the wrong time, so it stays on record.
- A new edition withdraws every pending request, even one that was sent and asked for enough.
- A correction is checked against a holder with no requests, so a granted passage can be reworded.
- A press date is accepted for one book, but is neither checked nor saved.

By reading, no claim says that a new edition keeps a press date that nobody blocks, or keeps `lifted_press_date`.

## 2027-01-07, at 5d28d14
I looked where the review above didn't, mainly at data from older builds, at changes while a letter is being put off, and at long histories. I ran the built program on Postgres with an SMTP relay, and found three more bugs. The first two need a holder who was entered before 930f874. No code has changed since the review above, so its two bugs are still open.

### Bugs, worst first
**1. After an upgrade, some holders can be entered again under exactly the same name, and the book can go to press over their limit.**
- Input: on the build at 8052312, add the holder `Penguin ― Viking` (the dash is U+2015) with a `word_limit` of 5, and give them the prose "a b c d". Start today's build on that database. Add the same holder to the same book, byte for byte, give them "a b c d" too, and set the press date.
- Right answer: the second holder gets 409, as it did on the older build. NOTES.md says that two of a book's holders can't have the same name. Under one holder, the 8 words would block the date.
- What it did: it got 201, both were `within_limit`, and the press date got 204.
- These went the same way: `ידיעות־ספרים` (with a maqaf), `Peanuts®️` (® and then U+FE0F), `河出書房〜文庫` and `A－B`. `Faber` and `O’Reilly` were rightly refused.

**2. After an upgrade, some holders can't be renamed.**
- Input: on the build at 8052312, add the holders `O’Reilly` and `O'Reilly` to one book. Start today's build on that database, and send `PATCH /holders/:id` for the first, with a `name` that nobody has.
- Right answer: 204. README.md says that a holder's name can be changed, and nobody else was changing this one.
- What it did: 409 `changed`, "it has changed since it was read", on every try. A new `email` in the same call isn't saved either. A new limit alone is accepted.
- It's the same for `Faber  and Faber`, with two spaces, beside `Faber and Faber`. It's also so for `Penguin ― Viking`, `ידיעות־ספרים` and `Peanuts®️`, which had no double.

**3. A corrected address can be called undeliverable after it's been put off just once.**
- Input: a holder at `a@exmaple.com` is over their limit, and the relay replies `450 4.1.2` to that address. After 23 tries, which is nearly 12 hours, correct their `email`. The relay replies `451 4.7.1` to the new address's first try, and would take its second. I brought each try forward in the database, and changed nothing else.
- Right answer: the letter is tried again, and goes. Rule 8 in NOTES.md says that the holder is asked at the address that we now have, and this one hadn't been rejected, or put off for half a day. If the same correction is made after the 24th try, the letter does go.
- What it did: the letter waited out the old address's hour, and was tried once. The holder then became `undeliverable` at their right address, with no letter sent and none queued.
- It's narrow, since the correction has to come in about the last hour of the tries, and the standing does show it.

### More names for bug 1 of the review above
`Εκδόσεις Άγρα` and `ΕΚΔΟΣΕΙΣ ΑΓΡΑ` are two holders, since Greek capitals drop their accents. So are `ＮＨＫ出版` and `NHK出版`. With 4 words each and limits of 5, the press date got 204.

### For the owner to decide
I tried each of these. None breaks a written rule, but each could hurt a user.
- **An answer that's recorded for the wrong holder can't be taken back.** The mistaken grant stops their chasers, and lets the date be set. It can only be changed to a refusal, which they never gave, and a reissue gets 409.
- **"Yes to A, but no to B" can't be recorded** for a request that lists both. A grant of A alone gets 409. After a refusal, deleting B leaves A `refused`.
- **Recording an answer again loses its date.** A grant of 2026-05-03 was logged as answered today. README.md tells editors to do this to every grant before a book's first edition, and its list of what to give again leaves out the credit line, which is lost too.
- **Nothing says why a holder is `undeliverable` after a rejection.** Neither the reply nor the server's log tells `550 5.1.1`, an unknown address, from `552 5.3.4`, a letter that's too large.
- **Deleting a granted quotation leaves its fee in the log with no passage or source,** only a number such as `#13`.
- **Some Persian and Sinhala words count as two,** since the invisible joiners in their usual spelling split a run. `ශ්‍රී ලංකා` is 3 words, and `می‌خواهم` is 2. So is `Hawai‘i`. A holder can then be asked, and paid, needlessly.
- **A book's title can't be corrected,** though it's in every letter, and a press date in 1999 is accepted.
- **A book can be within its quotas and too large to load.** With 1,000 holders who each have 99 grants, with the longest notes and credit lines, the book and its log get 507, and a press date or an edition gets 500. With 30 grants each, every call took under 2 s. I filled it by SQL, and no real book is likely to come near it.

### What else I tried, and found right
- An upgrade from 8052312 with a grant, a refusal, a sent request, a waiting letter and a used `Idempotency-Key`, and then a first edition.
- A dump that was restored to another database. The logs and the next chaser were the same, no letter went again, and Postgres still enforced the press date rule.
- Other defaults for Postgres's time zone, date style and isolation, a pool of 3, and odd values of `REQUEST_DELAY`. I couldn't try a database that isn't UTF-8, since the development role can't create one.
- A relay that stalls, or replies 421, 530 or 554, for three addresses among good ones. The good letters went at once, or within about a minute for 530. Refusals of our sender and a spent quota were put down for a retry, and not taken for bad addresses.
- SIGTERM while the relay took 8 s to reject a letter, which was rightly taken back.
- Six new editions while 1,000 holders' letters were going. All 2,936 letters matched the record and its print runs. One letter with 5,000 passages, of 5.5 MB, also went.
- Eighteen odd addresses, on a relay without SMTPUTF8. Each was refused, sent or shown as `undeliverable`.
- One `Idempotency-Key` across accounts, holders, a replaced token and ten callers at once. Paging while rows were deleted, and removing a line limit with a null.
