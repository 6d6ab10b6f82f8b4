# Notes

## What must always hold
1. An entry's input frequency is its output frequency plus its offset.
2. An entry's offset is the standard one for the segment that holds its output, unless it's marked
   split.
3. I'm alerted of a change only if the entry matched one of my saved searches before or after it.
4. I'm alerted of a change at most once, however many of my searches match, however often staff retry,
   and however their retries overlap or stop. No retry takes the same alert twice.
5. If a saved change matches one of my searches, I'm alerted, even if the server restarts or the
   mail relay is down for a while. Rule 4 comes first where the two conflict.
6. A search that names a field the directory lacks, or has one of README.md's impossible values, is
   refused when I save it. An edit may keep an impossible value, if it leaves out the filter.
7. My searches can only be seen, edited or deleted with my own account's token, and no other member
   can see my alerts or my address.
8. A search matches the same entries, at the same distances, whether I run it or it's tested for an
   alert, even at the very edge of my range.
9. Every entry and search that an earlier release stored can still be read.
10. No write leaves an entry's output or input below 28,000,000 Hz, even for a split.
11. Neither my search's point nor a distance from it reaches another member or the log, and no error
    gives away the point. A `next` may have its last entry's distance, since only I and a trusted
    proxy see it. Nothing else in a `next` comes from the point.
12. A stored entry has both coordinates or neither.
13. A refused edit leaves my search exactly as it was.
14. If two edits of different fields of my search are accepted at the same moment, both take effect.
15. A retry succeeds however many alerts have failed, while edits go on. If it's cut short, asking
    again takes what's left.
16. My search's list by distance never goes on from a page that was measured from another point.

## Other rules

### Accounts
- Staff, and whoever runs a proxy, are trusted with addresses, points and tokens, so rules 7 and 11
  don't bind them. Removing one of the staff doesn't end the tokens that they made for other accounts.
- The staff's word is taken for an address. Two accounts may share one, and each gets its own email.
- The admin's account can't be removed or given a token, and needs an address before it can save a
  search. Any other account's new token ends its last one.
- Removing a member deletes their searches and alerts. Otherwise alerts are kept for good.

### Entries
- The band plan is the US-style one in src/band_plan.stet. A release that changes it has to correct or
  mark split the entries that disagree, and replace the constraint in src/database.stet.
- Any member may edit any entry. None is ever deleted, and taking one off the air is an edit of its
  status.
- Two entries may have the same frequency and location.
- A split may have the standard offset, and may lie outside every band, up to 3 THz.
- An entry that an earlier release stored below 28,000,000 Hz stays until an edit brings it into range.
  Any other edit of it gets 422, even taking it off the air, unless it changes nothing.
- A 422's `code` is the first that applies of `no_segment`, `nonstandard_offset`, `impossible_input`,
  `frequency_too_low` and `incomplete_position`. Whatever the code, its sentence is about hertz if the
  output or the input is below 28,000,000.
- A tone, a location, a county or a search's name is one line of up to 200 characters.
- Coordinates are rounded from the digits that were sent, however many there are.

### Searches
- A member may have 100 searches, of up to 2,000 characters each.
- Search ids may have gaps, which show how many searches the others save.
- A search that compares different kinds of value, as `tone = 88.5` does, is refused.
- A no-break space only counts as a space inside a search's quotes, and not between its words.
- Apart from what README.md says that they ignore, sorts follow the database's collation.
- A `filter` that an edit gives is checked even if it's the one that the search already has.
- An edit of a search that isn't mine gets 404 even if its body is bad.
- A stored search that a later release can't read is logged, and alerts nobody. It can be renamed or
  given another filter, but not just moved.

### Points
- A number in a `near` may have a plus sign, leading zeros or an exponent. It may only have ordinary
  spaces around it, and a locator may have none.
- An empty `near`, as in `GET /repeaters?near=`, gets 400, though an empty `filter` or `sort` there
  counts as left out. A `near` in the query of `GET /searches/:id/repeaters` is ignored.
- Two points are the same if they are once they're rounded to six places. So are longitudes 180 and
  -180, and any two longitudes at a pole.
- An edit that would leave a search naming `distance_mi` with no point gets 400.
- A replaced point may be stored until its search is deleted, though no route shows it.
- A saved search's list by distance also has to start again if its point has moved and come back, or
  if the `after` came from another list, or from a release that didn't count a search's moves. That
  400's `code` is `point_moved`. Once the point has been removed, the 400 says instead that
  `distance_mi` needs one.

### Alerts
- A search hears only of changes made after it was saved, including its own member's.
- An edit that changes nothing alerts nobody, nor does one whose coordinates round to what's stored.
  Correcting capitals, spaces or how an accent was typed is a change.
- A change whose alerts are still being worked out during an upgrade is judged by the new release.
  One that has been judged is never judged again.
- There's no rate limit, so one member can slow the others down. Very slow searches, such as hundreds
  of `like` tests on long text, delay other members' alerts by up to a few seconds for each member who
  has them, on each change. They don't stop them.
- An email goes to the address that the member has when it's sent, and names only searches that they
  still have, by their latest names. If any of that changes during a try, or whether a search still
  has its point, the email waits five minutes for another.
- Emails may arrive out of order, so each has the time of its change, to the second.
- An email about a new entry has no "was" in its distances. `GET /alerts` shows no distances.
- An email words a null distance as "unknown", and treats it as any other, as in
  "- Home (unknown, from its earlier point)".

### Delivery and retries
- An alert's `delivery` is `waiting` until it's `sent` or `unconfirmed`. It's `canceled` if all the
  searches that matched were deleted first.
- It's `unconfirmed` if it can't be known whether the relay took the email, as after a crash. That one
  isn't sent again, even by a retry.
- It's `failed` if the relay refused the email for good, as with "550 5.1.1", or was still not taking
  it a week after the change. A refusal that may be the relay's limit or setting, such as "554 5.7.1",
  leaves it `waiting`.
- The relay has five minutes for each answer and ten for its last, as SMTP allows, and a try has 15
  minutes to reach that one. So a relay that hangs can hold up other emails for as long.
- A retried alert's week still counts from its change. A retry takes those whose week hadn't ended
  when it began, at about 5,000 a second. Their emails start before it has answered.
- Retries that overlap share the alerts, and each counts those that it took. One that's asked again
  after being cut short counts only what was left, even under the same idempotency key.
- The log has the relay's reason for each try that didn't send an email, and a line for each alert
  that's left `failed` or `unconfirmed`. Those have the ids of the member and the change, and no address.
