# Reviews

## 2027-01-07, at 716f75f
**No bug was found.**

### What I tried
All of it was on the built server, mostly as two copies, with Postgres and a small SMTP relay.
- Odd bodies, filters, sorts, coordinates and points: nulls, huge exponents, deep nesting, NULs and
  unusual text. Also text that looks like mail encoding, in subjects and bodies.
- 5,000 random searches on 80 entries. Each matched the same entries when it was run as in its alerts.
  200 random sorts gave the same list in pages of 3 as in one.
- Strangers, other members and staff on someone's search, repeated and reused idempotency keys, edits
  that race or contradict each other, and 140 saves, eight at a time, against the limit of 100.
- 900 edits of searches and entries, with servers killed and their database connections cut. All 10,026
  emails that a plain model expected came once, with the right distances, and there were no others.
  No point, distance or address was in the log.
- A relay that defers or refuses some addresses, which didn't hold up the others.
- The longest filters on 20,000 entries (0.25 s at most), and 30 callers at once with 5,000 searches.

I didn't try a database whose collation isn't C, an upgrade from an earlier release, or a relay with TLS.

### For the owner to decide
I saw each of these. They look deliberate or arguable, but could hurt a member.
1. **A late email can put the old distance beside the new name.** Ann has "Home" at CN85, with
   `distance_mi <= 30`. Bob adds an entry at (45.6, -123). Before its email goes, she edits the search
   with `{"name": "New house", "near": "CN84"}`. The email says "- New house (6.9 mi)", though the entry
   is 76.0 miles from there and her search lists nothing. This is NOTES.md's first open question. If the
   relay is down, it can happen for up to a week. Should the email say that the search has changed?
2. **Staff can edit a member's search, by making a token for that member.** Their own token gets 404,
   but the one from `POST /accounts/2/token` gets 200, and the member's old token gets 401. Rule 14 says
   "Not even staff can", and NOTES.md only excuses staff from rules 7 and 11. Is 14 excused too?
3. **Some refused emails stay `waiting`.** If the relay answers `554 5.7.1 spam`, the log says "refused",
   but the alert is `waiting`, and is due again in five minutes. By the code, that goes on for a week.
   NOTES.md says that a refused one is `failed`, as it was after `550 5.1.1`. Trying again serves rule 5,
   but a provider may count it against the sender. Which is wanted?
4. **A page's `next` has a distance in it.** With `GET /searches/1/repeaters?sort=distance_mi&limit=1`,
   it's base64 of the last entry's id and "18.9". It comes back in a URL, so a proxy's log of a few pages
   would give away a saved point. The server's own log doesn't have it. Does rule 11 cover a proxy's?
5. **A point that's been removed is still stored.** After `{"near": null}`, with every alert sent, the
   old point is in `past_search` until the search is deleted. This is NOTES.md's second open question.
6. **An edit can silence a search with no warning.** `offset_hz = -600`, `offset_hz = -0.6`,
   `mode contains "c4fm"` and `distance_mi < -1` each get 200, as they get 201 in a new search. The first
   two are how radios show a 2m offset, and are the mistake of unit that's refused for `output_hz`.
7. **An old entry below 28,000,000 Hz can't simply be taken off the air.** `{"status": "off_air"}` gets
   422, so nobody is alerted until someone also corrects its frequency.

## 2027-01-07, at 1b7ce64
**One bug was found.** It needs a very large backlog, and it shows as an error.

### The bug: a large retry keeps getting 503 while members edit the directory
**Input.** On one server, 250 members each save `true`. The relay answers `550 5.1.1` to every address
while 200 entries are added, which leaves 50,000 alerts `failed`. The relay is then put right. One member
edits an entry's tone once a second, as a script might. Meanwhile the admin sends `POST /alerts/retry`.
No other retry is running.

**The right answer** is 200 with `{"retried": 50000}`, and then the emails. README.md says that a retry
puts everyone's failed alerts back to `waiting`. NOTES.md only allows a 503 for a retry that has to wait
for another retry.

**What it did.** It answered 503 `{"error": "it can't be done now"}`, three times in a row, and retried
nothing. The reply doesn't say that edits have to stop, and these alerts can only be retried for a week.

I then varied it on a four-core machine, with the failed alerts inserted by SQL. The edits all got 200,
though some waited two seconds.

| Failed alerts | Time between edits | Answers to retries, one after another |
|-|-|-|
| 8,000, 20,000 or 30,000 | 1 s | 200 |
| 50,000 | 1 s | 503 all ten times, over 90 s, with all 50,000 still `failed` |
| 50,000 | 2 s | 503 all three times |
| 50,000 | 3 s | 503, and then 200 |
| 200,000 | 5 s or 10 s | 503 both times |
| 200,000 | Only one edit | 200, in 14 s |

### What else I tried
I used the built server, and looked where the last review didn't. None of this went wrong.
- Upgrades from builds of four earlier releases, from each directly and through all in turn. Each was
  killed with alerts that were failed, waiting and not yet saved. Every email came once, and old
  searches and idempotency keys still worked.
- A relay with STARTTLS: logins with punctuation, a wrong password, and an untrusted or misnamed
  certificate. A relay that hangs up at each stage, hangs on one address, or defers for five minutes.
- A server that's frozen past its lease, or told to stop, in the middle of an email. None came twice.
- Unusual and international addresses, with and without SMTPUTF8.
- English, Turkish and Danish collations. In each, 588 searches matched the same entries when they were
  run as in their alerts. I imitated those with an ICU collation named "default" on the search path and
  the columns, since the development database's own is C.
- Paging by the longest texts, 1,500 damaged `after` values, and searches that compare only constants.
- 3,000 members with 90,000 searches (4 s for a change's 3,001 emails), lists among a million alerts,
  and 100 callers editing one entry.

I didn't try TLS on port 465, or a connection pooler.

### For the owner to decide
I saw each of these too. The last review's seven questions are still open.
1. **An accent or a pasted space can hide an entry.** `county in ("North", "doña ana")` neither lists nor
   alerts of "DOÑA ANA", "Doña Ana" with a combining tilde, or "North" with a no-break space after it.
   README.md and NOTES.md only promise ASCII capitals and ordinary spaces, but the last two look the same
   as entries that do match. Should they match?
2. **Moving a search's point between two of its pages skips entries with no warning.** I read a page by
   `sort=distance_mi`, edited `near`, and went on with that page's `next`. The five entries nearest the
   new point were never listed, and five others came twice. Should that `after` get 400?
