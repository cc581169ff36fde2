# Quotation Permissions Chaser

An HTTP service on Postgres for a nonfiction publisher. An editor enters a book's edition, rights holders and quotations. The service totals each holder's words and lines of verse, mails a request for the edition's rights to any who are over their limit, and chases them after 7, 14, 28 and then every 56 days until the editor records an answer. The production manager sees who blocks the press date, can't set it until their grants cover the edition, and exports the permissions log. NOTES.md has the finer rules.

Two things can let a book past a holder's limit unnoticed:
- **Chinese, Japanese and Thai passages come out far too short.** A clause with no spaces counts as one word, so check those against the limit by hand.
- **Two spellings of a holder's name get two limits.** "Faber & Faber" and "Faber and Faber" are two holders, so enter each holder once.

**Before you give a book its first edition, record the rights of the grants that it already has.** Record each answer again with its `rights`, and with its fee and note, since a new answer replaces the old one. A grant with no rights covers no edition, so otherwise that holder is asked again, and the press date is lifted.

## Running it
This builds the program and runs it on a development database, with letters printed to the log. Postgres 14 or later has to be installed.

    stet build
    export ADMIN_TOKEN=$(openssl rand -hex 16)
    SMTP=log MAIL_FROM=rights@press.example REQUEST_DELAY=0s kit/bin/with-database tmp/main &

Once it's listening:

    api() { path=$1; shift; curl -sS "127.0.0.1:8080$path" -H "Authorization: Bearer $ADMIN_TOKEN" "$@"; echo; }
    api /books --json '{"title": "Tides"}'
    api /books/1/edition -X PUT --json '{"author": "Anon", "rights": {"print_run": 3000, "territories": ["GB", "IE"], "formats": ["print"]}}'
    api /books/1/holders --json '{"name": "Faber", "email": "rights@faber.example", "word_limit": 5}'
    api /holders/1/quotations --json '{"source": "The Sea, p. 4", "form": "prose", "text": "The sea-road is long, and we are late."}'
    api /books/1/press-date -X PUT --json '{"date": "2027-09-01"}'   # refused, since Faber blocks it
    sleep 2; api /books/1                                            # by now the request has gone
    api /holders/1/requests/1/answer -X PUT --json '{"outcome": "granted", "fee": 150}'
    api /books/1/press-date -X PUT --json '{"date": "2027-09-01"}'
    api /books/1/permissions.csv

| Setting | |
|-|-|
| `DATABASE_URL` | The Postgres database. Several copies of the service can share it. Stop any from before quotations could be corrected, since they could send a passage's old text as it's corrected, and older ones send letters without the rights |
| `ADMIN_TOKEN` | The first admin's bearer token, of at least 16 bytes |
| `SMTP`, `SMTP_LOGIN` | The mail relay's HOST:PORT, which has to offer TLS, and user:password@HOST if it needs a login |
| `MAIL_FROM` | The address that letters come from, and that holders reply to |
| `REQUEST_DELAY` | How long a new request gathers quotations before it's mailed. The default is `10m` |
| `HOST`, `PORT`, `HOSTS` | Where it listens, which is 127.0.0.1:8080 by default, and the names that it answers to |

## Routes
Each takes a bearer token, and an admin may call them all. A field with `?` is optional. Lists have up to 100 `items`, and a `next` to pass as `?after=`. Send an `Idempotency-Key` header to make a retry safe.

| Route | Who | Body or reply |
|-|-|-|
| `POST /accounts` | admin | `name`, and a `role` of `editor`, `production_manager` or `admin` |
| `POST /accounts/:id/token` | admin | Replies with a new `token`, and ends the last. It gets 409 for account 1, whose token is `ADMIN_TOKEN` |
| `POST /books` | editor | `title` |
| `PUT /books/:id/edition` | editor | `author`, and `rights`: a `print_run`, `territories` such as `["GB", "IE"]` or `["world"]`, and `formats` from `audio`, `ebook` and `print`. It gets 409 if anyone would need a 101st request |
| `POST /books/:id/holders` | editor | `name`, `email`, `word_limit`, `line_limit?` |
| `PATCH /holders/:id` | editor | Any of the same. A new `email` reissues a pending request that has had a letter |
| `POST /holders/:id/quotations` | editor | `source`, `text`, and a `form` of `prose` or `verse`. Replies with its `words` and `lines` |
| `PATCH /quotations/:id` | editor | Any of the same, with the same reply. A `source` can always be corrected. A new `text` or `form` gets 409 with the code `asked` once a request that lists the quotation has been sent or answered, so then delete it and enter it again |
| `DELETE /quotations/:id` | editor | |
| `PUT /holders/:id/requests/:number/answer` | editor | An `outcome` of `granted` or `refused`, `fee?`, `note?`, `quotation_ids?`, and for a grant `rights?` and `credit_line?`. A grant with no `rights` grants what was asked. A letter's reference is `id-number` |
| `POST /holders/:id/requests/:number/reissue` | editor | Replaces a pending request with one for all that's now uncleared |
| `PUT /books/:id/press-date` | production manager | `date`. It gets 409 while anyone blocks it |
| `DELETE /books/:id/press-date` | production manager | |
| `GET /books`, `GET /holders/:id/quotations` | any account | Lists |
| `GET /books/:id` | any account | The `edition`, the press date, its `blockers` and the `other_holders` |
| `GET /holders/:id` | any account | Their totals, their requests with any `rights_asked`, `rights_granted` and `credit_line`, and a `standing` of `within_limit`, `cleared`, `awaiting_answer`, `undeliverable`, `insufficient` or `refused`. While a letter is over an hour late, `letter_overdue_since` says when it fell due, here and in the book. The server's log says why |
| `GET /books/:id/permissions.csv` | any account | The log, with a row for each quotation and each request. A request's ends with its rights and credit line |

`GET /healthz` needs no token.

## What's proved, and what's only tested
These are proved, given a book's holders as they were loaded. They hold for calls that return, the rules on gaps and on a single pending request hold after a change if they held before it, and the rules on requests are proved again for each kind of change that's added.

**Counting**
- The word count that's stored with a quotation is the number of maximal runs in its text. Which characters are letters, digits, accents, apostrophes and hyphens is only tested, and so is counting lines.
- A holder is over their limit exactly when the sum of all their quotations' words, or lines, is above it. Telling that two names are one holder's is only tested.

**The press date**
- A holder blocks it exactly when they're over their limit, and have an uncleared quotation. One is cleared exactly when a single grant lists it, covers the edition, and doesn't cover what any refusal of it asked.
- So a holder who is over their limit blocks it if they've refused a quotation for this edition or a smaller one, whatever else they've granted. Where there's no edition and no request asked for rights, any refusal wins.
- A date is accepted exactly when no holder blocks it. Saving a holder who blocks it lifts it.
- `lifted_press_date` is the date that was lifted. It stays through later changes to holders, and setting or clearing the date ends it.
- A holder's `standing` is `within_limit` or `cleared` exactly when they don't block it, and `refused` exactly when a refusal lists an uncleared quotation. Otherwise it's `insufficient` exactly when a granted request lists one, and asked for enough to cover the edition.

**The edition**
- Rights cover others exactly when they have as large a print run and all their territories and formats, with the rules for `world` and for absent rights. Reading, sorting and writing those lists is only tested.
- New rights put each of the book's holders through the rules below, and lift the press date if any then blocks it. That the holders are loaded with the new edition is only tested, and so is refusing one that would leave a quotation waiting behind request 100.
- Changing the edition never alters what a sent or ended request asked, or what was granted.
- A pending request asks for enough to cover the edition, and for exactly its rights until a letter is recorded. A new edition leaves a sent one alone if it asked for enough, lists something that needs permission, and the holder is neither `refused` nor `insufficient`.
- No request opens for a quotation if its holder has answered one that lists it and asked for enough to cover the edition.

**Requests and answers**
- After each change, a holder who blocks the press date has a pending request, unless they're `refused` or `insufficient`. Nobody else has one, and nobody has two.
- A pending request lists something that needs permission, and until a letter is recorded, it lists exactly what does. The list and the rights asked can't change while it has a letter, or once it's answered or withdrawn.
- One that's answered or withdrawn is never pending again, and an undeliverable one is only reopened by a new address.
- An answer is accepted only if its request was sent or it names exactly that request's quotations. It records the outcome, the fee, the credit line and the rights that were given, and answers no other request. A grant with no rights gets those that were asked, and isn't accepted if the request asks for some and hasn't been sent. Withdrawing or reissuing a request, or changing a holder's terms, never answers one.
- No change takes a holder past 100 requests.

**A corrected address**
- After a change of address, the holder's pending request is open and has no letter, so their next is a first letter. That leaves out a change of case, and a holder who already has 100 requests. Telling that two addresses differ only in case is only tested.
- It never changes an answer or a fee, nor whether the holder blocks the press date, unless their limits change with it.

**A corrected quotation**
- A new text or form is saved with its words and lines counted again, and otherwise the counts stay as they were. That the fields which were sent are the ones that change is only tested.
- Correcting only a source saves no holder, request or press date, so it can't open or end a request, or lift the date. That it's always accepted is only tested.
- A new text or form is accepted only if no request that lists the quotation has a letter on record or an answer, so no grant on record clears it. Undoing a correction that's turned down is left to the database, and only tested.
- A letter's passages are read again under the book's lock as it's recorded, and on every call it's checked that they haven't changed. That the letter is then written afresh is only tested.

**Letters**
- A request's recorded letters are at least a week apart, and each gap is at least double the last, or 56 days. A letter is allowed as soon as its gap has passed.
- An answered request stays answered, and no more letters are recorded for it.
- A letter is recorded before the mail library is told to complete it. If the library reports a rejection or a failure, the letter is taken back, even from a request that has since ended. No other change drops a recorded letter, so one that went or may have gone stays.
- `letter_overdue_since` is given exactly when an open request's next letter fell due over an hour ago, and is that time. A first letter's time is set when its request opens or is reopened, and no other change moves it. That it's set to the end of `REQUEST_DELAY` is only tested.

**Saving**
- The function that locks a book is called before a holder is read for a change, before the holders are read for a press date or an edition, and before a quotation is added, corrected or deleted. Adding or deleting one, or changing its text or form, is then followed by the rules above, and what they give is what's passed on to be saved.
- The compiler refuses a write to the database from any function but those listed in src/main.stet.

Postgres also checks the press date rule at run time, at every commit. That check is tested on both limits, on pairs of grants and refusals, on their rights and the edition's, and on writes to each table that it reads.

The proofs stop at SQL and at the mail library. So it's only tested that the statements find, lock, load and save the right rows; that a letter gives its request's quotations and rights and the author, and goes to the right address when it's due; and that the replies, the log and the roles are right. Random runs compare the server and its letters with a plain model. Other tests have crashes, mail outages, an answer, a quotation, a correction, an edition or a new address that races a letter, an upgrade with a letter waiting or a grant on record, a real SMTP exchange with a login, two copies of the service at once, bad settings, and a book at its quotas. The scripts in slow/, which the gate doesn't run, have a relay that takes over a minute and one that refuses our login.
