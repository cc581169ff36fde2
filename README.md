# Quotation Permissions Chaser

An HTTP service on Postgres for a nonfiction publisher. An editor enters a book's rights holders and quotations. The service totals each holder's words and lines of verse, mails a request to any who are over their limit, and chases them after 7, 14, 28 and then every 56 days until the editor records an answer. The production manager sees who blocks the press date, can't set it until they're cleared, and exports the permissions log. NOTES.md has the open questions and the finer rules.

## Running it
This builds the program and runs it on a development database, with letters printed to the log. Postgres 14 or later has to be installed.

    stet build
    export ADMIN_TOKEN=$(openssl rand -hex 16)
    SMTP=log MAIL_FROM=rights@press.example REQUEST_DELAY=0s kit/bin/with-database tmp/main &

Once it's listening:

    api() { path=$1; shift; curl -sS "127.0.0.1:8080$path" -H "Authorization: Bearer $ADMIN_TOKEN" "$@"; echo; }
    api /books --json '{"title": "Tides"}'
    api /books/1/holders --json '{"name": "Faber", "email": "rights@faber.example", "word_limit": 5}'
    api /holders/1/quotations --json '{"source": "The Sea, p. 4", "form": "prose", "text": "The sea-road is long, and we are late."}'
    api /books/1/press-date -X PUT --json '{"date": "2027-09-01"}'   # refused, since Faber blocks it
    sleep 2; api /books/1                                            # by now the request has gone
    api /holders/1/requests/1/answer -X PUT --json '{"outcome": "granted", "fee": 150}'
    api /books/1/press-date -X PUT --json '{"date": "2027-09-01"}'
    api /books/1/permissions.csv

| Setting | |
|-|-|
| `DATABASE_URL` | The Postgres database. Several copies of the service can share it |
| `ADMIN_TOKEN` | The first admin's bearer token, of at least 16 bytes |
| `SMTP`, `SMTP_LOGIN` | The mail relay's HOST:PORT, which has to offer TLS, and user:password@HOST if it needs a login |
| `MAIL_FROM` | The address that letters come from, and that holders reply to |
| `REQUEST_DELAY` | How long a new request gathers quotations before it's mailed. The default is `10m` |
| `HOST`, `PORT`, `HOSTS` | Where it listens, which is 127.0.0.1:8080 by default, and the names that it answers to |

## Routes
Each takes a bearer token, and an admin may call them all. A field with `?` is optional. Lists have up to 100 `items`, and a `next` to pass as `?after=`. Send an `Idempotency-Key` header to make a retry safe.

| Route | Who | Body or reply |
|-|-|-|
| `POST /accounts` | admin | `name`, and a `role` of `editor`, `production_manager` or `admin` |
| `POST /accounts/:id/token` | admin | Replies with a new `token`, and ends the last |
| `POST /books` | editor | `title` |
| `POST /books/:id/holders` | editor | `name`, `email`, `word_limit`, `line_limit?` |
| `PATCH /holders/:id` | editor | Any of the same |
| `POST /holders/:id/quotations` | editor | `source`, `text`, and a `form` of `prose` or `verse`. Replies with its `words` and `lines` |
| `DELETE /quotations/:id` | editor | |
| `PUT /holders/:id/requests/:number/answer` | editor | An `outcome` of `granted` or `refused`, `fee?`, `note?`, `quotation_ids?`. A letter's reference is `id-number` |
| `POST /holders/:id/requests/:number/reissue` | editor | Replaces a pending request with one for all that's now uncleared |
| `PUT /books/:id/press-date` | production manager | `date`. It gets 409 while anyone blocks it |
| `DELETE /books/:id/press-date` | production manager | |
| `GET /books`, `GET /holders/:id/quotations` | any account | Lists |
| `GET /books/:id` | any account | The press date, its `blockers` and the `other_holders` |
| `GET /holders/:id` | any account | Their totals, their requests, and a `standing` of `within_limit`, `cleared`, `awaiting_answer`, `undeliverable` or `refused` |
| `GET /books/:id/permissions.csv` | any account | The log, with a row for each quotation and each request |

`GET /healthz` needs no token.

## What's proved, and what's only tested
These are proved of the rules, given a book's holders as they were loaded:
- A press date is accepted exactly when no holder is over their limit with an ungranted quotation, and a change that leaves a holder in that state lifts it.
- A holder is over their limit exactly when the sum of all their quotations' words, or lines, is above it.
- A word count is the number of maximal runs. Which characters are letters, digits, apostrophes and hyphens is only tested.
- A request's list of quotations changes only while it's pending with no letter recorded, and one that's answered or withdrawn is never pending again.
- After each change, a holder has a pending request only if they block the press date, and always has one if they block it and none of their quotations is refused.
- A request's recorded letters are at least a week apart, and each gap is at least double the last, or 56 days.
- An answered request stays answered, and no more letters are recorded for it.

Postgres also checks the press date rule at every commit.

The rest is only tested: loading, saving and locking; that a letter is recorded before it's sent, lists its request's quotations and goes when it's due; counting lines; roles; and the log. The tests include crashes, mail outages, an answer that races a chaser, a real SMTP exchange, and a book at its quotas.
