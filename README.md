# Quotation Permissions Chaser

A nonfiction book needs a rights holder's permission if it quotes more of their work than their limit allows. This HTTP service, which keeps its data in Postgres, finds those holders and chases them for a publisher.

An editor enters a book, its edition, its holders and its quotations. The service totals each holder's words and lines of verse, and mails a request to any who are over their limit. It chases them after 7, 14, 28 and then every 56 days, until the editor records their answer. The production manager can't set the press date until those holders have granted the rights that the edition needs, and can export a log of what was asked, granted and charged.

## A first run
You need Stet, curl, and Postgres 14 or later. This builds the service and starts it on a new development database, with letters printed to its log instead of being mailed.

    stet build
    export ADMIN_TOKEN=$(openssl rand -hex 16)
    DATA=$(mktemp -d) SMTP=log MAIL_FROM=rights@press.example REQUEST_DELAY=0s kit/bin/with-database tmp/main &
    until curl -sf -o /dev/null 127.0.0.1:8080/healthz; do sleep 1; done
    api() { route=$1; shift; curl -sS "127.0.0.1:8080$route" -H "Authorization: Bearer $ADMIN_TOKEN" "$@"; echo; }

Enter a book that quotes 8 words from Faber, who allow 5.

    api /books --json '{"title": "Tides"}'
    api /books/1/edition -X PUT --json '{"author": "Anon", "rights": {"print_run": 3000, "territories": ["GB", "IE"], "formats": ["print"]}}'
    api /books/1/holders --json '{"name": "Faber", "email": "rights@faber.example", "word_limit": 5}'
    api /holders/1/quotations --json '{"source": "The Sea, p. 4", "form": "prose", "text": "The sea-road is long, and we are late."}'

The request to Faber goes within a second or two. The book lists them under `blockers`, and a press date is refused.

    sleep 2; api /books/1
    api /books/1/press-date -X PUT --json '{"date": "2027-09-01"}'

Record their grant, and the date is accepted. Then export the log, and stop the service.

    api /holders/1/requests/1/answer -X PUT --json '{"outcome": "granted", "fee": 150}'
    api /books/1/press-date -X PUT --json '{"date": "2027-09-01"}'
    api /books/1/permissions.csv
    kill $!

## Routes
Each route takes a bearer token, except `GET /healthz`, and an admin may call them all. A field with `?` is optional. Lists have up to 100 `items`, and a `next` to pass as `?after=` if there are more. Send an `Idempotency-Key` header to make a retry safe. A request is *pending* until it's answered or withdrawn. NOTES.md has the finer rules.

| Route | Who | Body or reply |
|-|-|-|
| `POST /accounts` | admin | `name`, and a `role` of `editor`, `production_manager` or `admin` |
| `POST /accounts/:id/token` | admin | Replies with a new `token`, and ends the last. It gets 409 for account 1, whose token is `ADMIN_TOKEN` |
| `POST /books` | editor | `title` |
| `PUT /books/:id/edition` | editor | `author`, and `rights`: a `print_run`, `territories` such as `["GB", "IE"]` or `["world"]`, and `formats` from `audio`, `ebook` and `print`. It gets 409 if anyone would need a 101st request |
| `POST /books/:id/holders` | editor | `name`, `email`, `word_limit`, `line_limit?`. It gets 409 if another of the book's holders has the name |
| `PATCH /holders/:id` | editor | Any of the same. A new `email` reissues a pending request that has had a letter |
| `POST /holders/:id/quotations` | editor | `source`, `text`, and a `form` of `prose` or `verse`. Replies with its `words` and `lines` |
| `PATCH /quotations/:id` | editor | Any of the same, with the same reply. A `source` can always be corrected. A new `text` or `form` gets 409 with the code `asked` once a request that lists the quotation has been sent or answered, so then delete it and enter it again |
| `DELETE /quotations/:id` | editor | |
| `PUT /holders/:id/requests/:number/answer` | editor | An `outcome` of `granted` or `refused`, `fee?`, `note?`, `quotation_ids?`, and for a grant `rights?` and `credit_line?`. A new grant with no `rights` grants what was asked. Recording the same outcome again keeps its date, and whatever is left out or null. A letter's reference is `id-number` |
| `POST /holders/:id/requests/:number/reissue` | editor | Replaces a pending request with one for all that's now uncleared |
| `PUT /books/:id/press-date` | production manager | `date`. It gets 409 while anyone blocks it |
| `DELETE /books/:id/press-date` | production manager | |
| `GET /books`, `GET /holders/:id/quotations` | any account | Lists |
| `GET /books/:id` | any account | The `edition`, the press date, its `blockers` and the `other_holders` |
| `GET /holders/:id` | any account | Their totals, their requests with any `rights_asked`, `rights_granted` and `credit_line`, and a `standing` of `within_limit`, `cleared`, `awaiting_answer`, `undeliverable`, `insufficient` or `refused`. While a letter is over an hour late, `letter_overdue_since` says when it fell due, here and in the book. The server's log says why |
| `GET /books/:id/permissions.csv` | any account | The log, with a row for each quotation and each request. A request's ends with its rights and credit line |

## Settings
| Setting | Meaning |
|-|-|
| `DATABASE_URL` | The Postgres database. Several copies of the service can share it |
| `ADMIN_TOKEN` | The first admin's bearer token, of at least 16 bytes |
| `SMTP`, `SMTP_LOGIN` | The mail relay's HOST:PORT, which has to offer TLS, and user:password@HOST if it needs a login |
| `MAIL_FROM` | The address that letters come from, and that holders reply to |
| `REQUEST_DELAY` | How long a new request gathers quotations before it's mailed. The default is `10m` |
| `HOST`, `PORT`, `HOSTS` | Where it listens, which is 127.0.0.1:8080 by default, and the names that it answers to |

## Limits to know about
**A book can go to press without the permission that it needs.**
- Some passages count as far too short. A Chinese, Japanese or Thai clause with no spaces is one word, and verse that's run in with slashes is one line. Check those against the limit by hand.
- Two spellings of a name can get two limits, so enter each holder once. Names are the same only if they have the same letters and digits in the same order, ignoring case, width, and the accents of Latin and Greek letters. So "Faber & Faber" and "Faber and Faber" are two holders, as are Müller and Mueller. So are Søren and Soren, since ø, ł and đ are letters of their own.
- A grant that's recorded for the wrong holder can't be taken back. It stops their chasers and clears them, and it can only be changed to a refusal.
- A grant still stands if its quotation's source is corrected to another work, or its holder is renamed to someone else.
- A request that hasn't been sent is about its quotations as they read at that moment. So a grant of it covers a text that another editor has just replaced.
- A letter has only the first 1,000 characters of each passage, but its grant covers the whole.

**An editor can be held up.**
- An answer is for all of its request's quotations, so "yes to this one, but no to that" can't be recorded.
- A passage's text or form can't be corrected once its holder has been asked about it. It has to be deleted and entered again, and the holder is then asked afresh, even if they've been paid.
- A holder who has refused a quotation isn't asked about it again, even for a smaller edition, for another format or at a new address, and their request can't be reissued.
- An earlier refusal overrides a later grant of the same rights or more. If the holder has changed their mind, change their answer to the request that they refused.
- A quotation that's entered after the letter has gone isn't in its chasers. The holder shows as `awaiting_answer`, but isn't asked about it until they answer or the request is reissued.
- A holder can have 100 requests, counting withdrawn ones. After that they can't be given a quotation, even within their limit. Any change that needs another request gets 409, even a true answer to an earlier one.
- Some different names are taken for one, such as Müller and Muller, or C++ and C. Add a word to one of them, such as its town.
- Some words count as two, so a holder may be asked needlessly. The invisible joiners in Persian and Sinhala spelling split a word, and so does the ‘ in Hawai‘i.
- A title can't be corrected, though it's in every letter. A press date may be in the past, so a mistyped year isn't caught.

**The records leave some things out.**
- Nothing says why the relay rejected a letter. The holder is just `undeliverable`, whether the address was unknown or the letter too large. Bounces that come back by mail aren't read.
- A rejected letter can stay on record as sent, if the service stops before the relay's reply, if the database fails, or if the reply takes over 15 minutes.
- Deleting a granted quotation leaves its fee in the log with no passage or source, only a number such as `#13`.
- A book can be within its quotas and too large to load. With 1,000 holders who each have 99 grants with the longest notes and credit lines, the book and its log get 507, and a press date or an edition gets 500. With 30 grants each, it works.

## Upgrading
The service updates its database as it starts. Stop any copies of an older build first, since one could then let a holder be entered twice. A build that would do that refuses to start on the upgraded database.

Before you give a book its first edition, record the rights of the grants that it already has. Record each answer again with its `rights`, and the rest of it stays. A grant with no rights covers no edition, so otherwise that holder is asked again, and the press date is lifted.

## What's proved, and what's only tested
`stet prove` shows that the rules below hold for every input. The proofs are about what the service decides, given a book's holders as they were loaded, and they say nothing of a call that crashes. The work around each decision is only tested: that a route or a job gives it the right holder and the right change, that the SQL loads and saves the right rows, and that letters go on time, to the right address and with the right words. So are the replies, the log and the roles.

**Words are counted by the spec's rule,** and a holder is over their limit exactly when the sum of all their quotations is. A corrected passage is counted again. Which characters are letters, digits or hyphens is only tested, and so is counting lines. A new name for a holder is always checked against the book's others, but finding those, and telling that two are the same, is only tested.

**A book can't go to press while it needs a permission.** A date is accepted exactly when every holder who is over their limit has granted each of their quotations, with rights that cover the edition, and no refusal overrides that. A change to a holder or the edition that undoes this lifts the date. A holder's `standing` always says truly whether they block it. It's only tested that a new edition keeps a date that nobody blocks, or shows one that it lifted. Postgres also checks the press date at every commit, and that check is tested.

**A holder is asked when we need their permission, and not otherwise.** After each change, one who blocks the date has a pending request, unless they've refused or granted too little. Nobody else has one, and no change gives anyone a second, or takes them past 100 in all. Nobody is asked again for what they've answered. What a request asked can't change while it has a letter on record, or once it has ended, and one that has ended never reopens.

**A grant covers only what was asked about.** An answer is accepted only if its request was sent, or it names that request's quotations, and it answers no other request. Recording the same outcome again changes only what the editor gives. Correcting only a source or an address never changes an answer, or who blocks the date. A new text or form has to pass a check, which refuses it exactly when the holder has been asked about the passage. That a refused change leaves nothing behind is only tested.

**Chasers back off, and stop at an answer.** A request's next letter is only recorded a week or more after its last, and after a gap that's at least double the one before, or at least 56 days. That assumes that its earlier letters kept the rule. The letter is allowed as soon as its gap has passed, and never after an answer. A letter is recorded before it's completed, and is taken back just when the mail library says that it didn't go. After a corrected address, the next letter is a first letter, unless only its case changed or the holder has 100 requests. A letter shows as overdue exactly when it's over an hour late. The length of the first letter's delay, the count of tries, waiting for a slow relay, and taking back the right letter are only tested.

**Changes to a book take turns.** Each calls for the book's lock before it reads the holders, and adding, deleting or rewording a quotation is always followed by the rules above. That the lock keeps other callers out is only tested.

`stet test --scripts` runs the tests. Most run the whole service on a simulated clock, with crashes, mail outages, changes that race a letter, and upgrades from older builds. Random runs compare it with a plain model of the rules. The scripts in test/ try the built program with a real SMTP exchange, two copies at once, and a book at its quotas. Those in slow/ are run by hand, and have a relay that takes over a minute and one that refuses our login.
