# Quotation Permissions Chaser

An HTTP service on Postgres for a nonfiction publisher. An editor enters a book's edition, rights holders and quotations. The service totals each holder's words and lines of verse, mails a request for the edition's rights to any who are over their limit, and chases them after 7, 14, 28 and then every 56 days until the editor records an answer. The production manager sees who blocks the press date, can't set it until their grants cover the edition, and exports the permissions log. NOTES.md has the finer rules.

Two things can let a book past a holder's limit unnoticed:
- **Chinese, Japanese and Thai passages come out far too short.** A clause with no spaces counts as one word, so check those against the limit by hand.
- **Two spellings of a holder's name can get two limits.** "Faber & Faber" and "Faber and Faber" are two holders, so enter each holder once. "Holders' names" has the rule.

**Before you give a book its first edition, record the rights of the grants that it already has.** Record each answer again with its `rights`, and the rest of it stays. A grant with no rights covers no edition, so otherwise that holder is asked again, and the press date is lifted.

## Running it
This builds the program and runs it on a development database, with letters printed to the log. Postgres 14 or later has to be installed.

    stet build
    export ADMIN_TOKEN=$(openssl rand -hex 16)
    SMTP=log MAIL_FROM=rights@press.example REQUEST_DELAY=0s kit/bin/with-database tmp/main &

Once it's listening:

    api() { path=$1; shift; curl -sS "127.0.0.1:8080$path" -H "Authorization: Bearer $ADMIN_TOKEN" "$@"; echo; }
    api /books --json '{"title": "Tides"}'
    api /books/1/edition -X PUT --json '{"author": "Anon", "rights": {"print_run": 3000, "territories": ["GB", "IE"], "formats": ["print"]}}'
    api /books/1/holders --json '{"name": "Faber", "email": "rights@faber.example", "word_limit": 5}'
    api /holders/1/quotations --json '{"source": "The Sea, p. 4", "form": "prose", "text": "The sea-road is long, and we are late."}'
    api /books/1/press-date -X PUT --json '{"date": "2027-09-01"}'   # refused, since Faber blocks it
    sleep 2; api /books/1                                            # by now the request has gone
    api /holders/1/requests/1/answer -X PUT --json '{"outcome": "granted", "fee": 150}'
    api /books/1/press-date -X PUT --json '{"date": "2027-09-01"}'
    api /books/1/permissions.csv

| Setting | |
|-|-|
| `DATABASE_URL` | The Postgres database. Several copies of the service can share it. Stop any from an older build before you upgrade, since they'd then let a holder be entered twice. They can't start on the upgraded database |
| `ADMIN_TOKEN` | The first admin's bearer token, of at least 16 bytes |
| `SMTP`, `SMTP_LOGIN` | The mail relay's HOST:PORT, which has to offer TLS, and user:password@HOST if it needs a login |
| `MAIL_FROM` | The address that letters come from, and that holders reply to |
| `REQUEST_DELAY` | How long a new request gathers quotations before it's mailed. The default is `10m` |
| `HOST`, `PORT`, `HOSTS` | Where it listens, which is 127.0.0.1:8080 by default, and the names that it answers to |

## Routes
Each takes a bearer token, and an admin may call them all. A field with `?` is optional. Lists have up to 100 `items`, and a `next` to pass as `?after=`. Send an `Idempotency-Key` header to make a retry safe.

| Route | Who | Body or reply |
|-|-|-|
| `POST /accounts` | admin | `name`, and a `role` of `editor`, `production_manager` or `admin` |
| `POST /accounts/:id/token` | admin | Replies with a new `token`, and ends the last. It gets 409 for account 1, whose token is `ADMIN_TOKEN` |
| `POST /books` | editor | `title` |
| `PUT /books/:id/edition` | editor | `author`, and `rights`: a `print_run`, `territories` such as `["GB", "IE"]` or `["world"]`, and `formats` from `audio`, `ebook` and `print`. It gets 409 if anyone would need a 101st request |
| `POST /books/:id/holders` | editor | `name`, `email`, `word_limit`, `line_limit?`. It gets 409 if another of the book's holders has the name |
| `PATCH /holders/:id` | editor | Any of the same. A new `email` reissues a pending request that has had a letter |
| `POST /holders/:id/quotations` | editor | `source`, `text`, and a `form` of `prose` or `verse`. Replies with its `words` and `lines` |
| `PATCH /quotations/:id` | editor | Any of the same, with the same reply. A `source` can always be corrected. A new `text` or `form` gets 409 with the code `asked` once a request that lists the quotation has been sent or answered, so then delete it and enter it again |
| `DELETE /quotations/:id` | editor | |
| `PUT /holders/:id/requests/:number/answer` | editor | An `outcome` of `granted` or `refused`, `fee?`, `note?`, `quotation_ids?`, and for a grant `rights?` and `credit_line?`. A new grant with no `rights` grants what was asked. Recording the same outcome again keeps its date, and whatever is left out or null. A letter's reference is `id-number` |
| `POST /holders/:id/requests/:number/reissue` | editor | Replaces a pending request with one for all that's now uncleared |
| `PUT /books/:id/press-date` | production manager | `date`. It gets 409 while anyone blocks it |
| `DELETE /books/:id/press-date` | production manager | |
| `GET /books`, `GET /holders/:id/quotations` | any account | Lists |
| `GET /books/:id` | any account | The `edition`, the press date, its `blockers` and the `other_holders` |
| `GET /holders/:id` | any account | Their totals, their requests with any `rights_asked`, `rights_granted` and `credit_line`, and a `standing` of `within_limit`, `cleared`, `awaiting_answer`, `undeliverable`, `insufficient` or `refused`. While a letter is over an hour late, `letter_overdue_since` says when it fell due, here and in the book. The server's log says why |
| `GET /books/:id/permissions.csv` | any account | The log, with a row for each quotation and each request. A request's ends with its rights and credit line |

`GET /healthz` needs no token.

## Holders' names
Two names are the same if they have the same letters and digits in the same order, ignoring case, full or half width, and the accents of Latin and Greek letters. İ and ı count as i. Other scripts' marks count. Spaces, punctuation, symbols and invisible characters don't. The rule has limits:
- **It misses some spellings of one name.** "&" and "and" differ, as do Müller and Mueller, Ёлка and Елка, and a name with and without "Ltd". Letters such as ø, ł and the Hawaiian ʻ are letters of their own, so Søren and Soren differ. So do letters of two scripts that look alike.
- **It takes some different names for one.** Müller and Muller clash, as do C++ and C, and any two names with no letter or digit. Add a word to one, such as its town.

## What's proved, and what's only tested
The proofs are about the rules, given a book's holders as they were loaded. They say nothing of a call that crashes. The rules on gaps and on having one pending request hold after a change if they held before it. A request is *pending* while it's open or undeliverable, and *sent* once it has a letter on record.

These are only tested, for every rule below:
- **Using the rule.** That each route or job gives it the right holder and the right change, and does nothing else to them. "Saving" has the part that's proved.
- **The SQL.** That it finds, locks, loads and saves the right rows.
- **The mail.** That a request's letters are queued and go at all, when they're due, to the right address, and with its quotations, its rights and the author.
- **The replies, the permissions log and the roles.**

**Counting**
- A quotation's stored word count is the number of maximal runs in its text. Which characters are letters, digits, accents, apostrophes and hyphens is only tested, and so is counting lines.
- A holder is over their limit exactly when the sum of all their quotations' words, or lines, is above it.
- A holder is only added or renamed after a check that none of the book's other names is the same. Finding those names, telling that two are the same, and accepting one that's free are only tested.

**The press date**
- A holder blocks it exactly when they're over their limit and have an uncleared quotation.
- A quotation is cleared exactly when one grant lists it, covers the edition, and isn't overridden. A refusal of the quotation overrides any grant that covers what was refused.
- So a holder who is over their limit blocks the date if they've refused a quotation for this edition or a smaller one, whatever else they've granted. Where there's no edition and no request asked for rights, any refusal wins.
- The rule for setting a date accepts it exactly when no holder blocks it. Saving a holder who blocks it lifts it.
- When a change to a holder lifts the date, it becomes `lifted_press_date`. That stays through later changes to holders, until the date is set or cleared. The same for a new edition is only tested.
- A holder's `standing` is `within_limit` or `cleared` exactly when they don't block the date. It's `refused` exactly when they've refused an uncleared quotation. Otherwise it's `insufficient` exactly when they were asked for enough of an uncleared quotation, and granted too little.

**The edition**
- Rights cover others exactly when they have as large a print run and all their territories and formats, with NOTES.md's rules for `world` and for absent rights. Reading, sorting and writing those lists is only tested.
- New rights put each of the book's holders through the rules on requests, and lift the press date if anyone then blocks it.
- Changing the edition never alters what a sent or ended request asked, or what was granted.
- A pending request asks for enough to cover the edition, and for exactly its rights until it's sent.
- No request opens for a quotation if its holder has answered one that lists it and asked for enough to cover the edition.
- It's only tested that a new edition keeps the press date if nobody blocks it, leaves a sent request alone if that asked for enough, and is refused if it would leave a quotation waiting behind request 100.

**Requests and answers**
- After each change, a holder who blocks the press date has a pending request, unless they're `refused` or `insufficient`. Nobody else has one, and nobody has two.
- A pending request lists something that needs permission, and until it's sent, it lists all that does and nothing else. Its list and the rights that it asks for can't change while it's sent, or once it's answered or withdrawn.
- A request that's answered or withdrawn is never pending again, and an undeliverable one is only reopened by a new address.
- An answer is accepted only if its request was sent, or it names exactly that request's quotations. It records the outcome, the fee, the credit line and the rights that were given, and answers no other request.
- A new grant with no rights gets those that were asked. It isn't accepted if the request asks for some and hasn't been sent.
- Recording the same outcome again changes what it gives, and nothing else of the request. So unless it gives rights, it never changes whether the holder blocks the press date.
- No change moves an answer's date, unless it changes the outcome.
- Withdrawing or reissuing a request, or changing a holder's terms, never answers one.
- No change takes a holder past 100 requests.

**A corrected address**
- After a change of address, any pending request is open and unsent, so the holder's next letter is a first letter. That leaves out a holder who already has 100 requests, and a change of case. Telling that two addresses differ only in case is only tested.
- It never changes an answer or a fee. Nor does it change whether the holder blocks the press date, unless their limits change with it.
- A rejection only makes a request undeliverable if its letter was for the address that we now have.
- Any change of address replaces an open request's job in the queue. That it then gets 24 tries is only tested.

**A corrected quotation**
- A new text or form is saved with its words and lines counted again. Otherwise the counts stay as they were.
- Correcting only a source can't open or end a request, or lift the press date. That it's always accepted is only tested.
- A new text or form has to pass a check, which refuses it exactly when a request that lists the quotation has been sent or answered. So no grant on record clears the new passage. That a refused correction changes nothing is only tested.
- Each time a letter is recorded, it's checked under the book's lock that its passages still read as it has them. That it's written afresh if they don't is only tested.

**Letters**
- One request's recorded letters are at least a week apart, and each gap is at least double the last, or at least 56 days. A letter is allowed as soon as its gap has passed. A new request starts again, so a holder can get its first letter at any time.
- An answered request stays answered, and no more letters are recorded for it.
- A letter is recorded before the mail library is told to complete it. Only taking it back removes it, and that's only done when the library reports that it didn't go. That the relay's reply is waited for, even if the request has ended, and that the right letter is then taken back, are only tested. One can stay on record though the relay rejected it: if the service stops before the reply, if the database fails, or if the reply takes over 15 minutes.
- `letter_overdue_since` is given exactly when an open request's next letter fell due over an hour ago, and is that time. A first letter's due time is set when its request opens or is reopened, and no other change moves it. That it's set to the end of `REQUEST_DELAY` is only tested.

**Saving**
- The function that locks a book is called before a holder is read for a change, before the holders are read for a press date or an edition, and before a quotation is added, corrected or deleted.
- Adding or deleting a quotation, or changing its text or form, is followed by the rules above, and what they give is passed on to be saved.
- The compiler refuses a write to the database from any function but those listed in src/main.stet.

Postgres also checks the press date rule at run time, at every commit. That check is tested on both limits, on pairs of grants and refusals, on their rights and the edition's, and on writes to each table that it reads.

Random runs compare the server and its letters with a plain model. Other tests have crashes, mail outages, an answer, a quotation, a correction, an edition or a new address that races a letter, each way that a request can end while a slow relay is deciding, an upgrade with a letter waiting, a grant on record or names that now clash, a real SMTP exchange with a login, two copies of the service at once, bad settings, and a book at its quotas. The scripts in slow/, which the gate doesn't run, have a relay that takes over a minute and one that refuses our login.
