# Notes

## Open questions
- **Does "- Home (unknown)" count as a line with distances?** It's taken to, since "unknown" is how an
  email words a null distance. So after a move it's "- Home (unknown, from its earlier point)".
- **May a `next` still have a distance in it?** One from a list that's sorted by distance has its last
  entry's, as it always has, and a few of those would locate the point. That's taken to be allowed,
  since only I and a trusted proxy see it. Nothing else in a `next` comes from the point.

## What must always hold
1. An entry's input frequency is its output frequency plus its offset.
2. An entry's offset is the standard one for the segment that holds its output, unless it's marked
   split.
3. I'm alerted of a change only if the entry matched one of my saved searches before or after it.
4. I'm alerted of a change at most once, however many of my searches match, and however often staff
   retry, and however their retries overlap or stop.
5. If a saved change matches one of my searches, I'm alerted, even if the server restarts or the
   mail relay is down for a while. Rule 4 comes first where the two conflict.
6. A search that names a field the directory lacks, or has one of README.md's impossible values, is
   refused when I save it. An edit may keep an impossible value, if it leaves out the filter.
7. No other member can see, edit or delete my searches, or see my alerts or my address.
8. A search matches the same entries whether I run it or it's tested for an alert.
9. Every entry and search that an earlier release stored can still be read.
10. No write leaves an entry's output or input below 28,000,000 Hz, even for a split.
11. Neither my search's point nor a distance from it reaches another member or the log. No `next` or
    error gives away the point.
12. An entry has the same distance in my list as in my alerts, so it matches both or neither, even at
    the very edge of my range.
13. A stored entry has both coordinates or neither.
14. My search can only be edited with my own account's token.
15. A refused edit leaves my search exactly as it was.
16. If two edits of different fields of my search are accepted at the same moment, both take effect.
17. A retry succeeds however many alerts have failed, while edits go on, and takes each once at most.
    If it's cut short, asking again takes what's left.
18. My search's list by distance never goes on from a page that was measured from another point.

## Other rules
The owner has settled these:
- The band plan is the US-style one in src/band_plan.stet. A release that changes it has to correct or
  mark split the entries that disagree, and replace the constraint in src/database.stet.
- At most once wins over always. If it can't be known whether the relay took an email, as after a
  crash, the alert stays `unconfirmed`, and isn't sent again even by a retry.
- Staff add members, and their word is taken for an address. Any member may edit any entry. Two
  accounts may share an address, and each gets its own email.
- There's no rate limit, so one member can slow the others down.
- Search ids may have gaps, which show how many searches the others save.
- Staff are trusted with addresses, points and tokens, so rules 7 and 11 don't bind them. Removing one
  of them doesn't end the tokens that they made for other accounts.
- Staff can edit a member's search by making a token for that member.
- Whoever runs a proxy is trusted as staff are.
- An empty `near`, as in `GET /repeaters?near=`, gets 400, though an empty `filter` or `sort` there
  counts as left out.
- A change whose alerts are still being worked out during an upgrade is judged by the new release.
  One that has been judged is never judged again.
- An edit of a search applies only to later changes. A replaced point may be stored until its search
  is deleted, though no route shows it.
- A refusal that may be the relay's limit or setting, such as "554 5.7.1", leaves the alert `waiting`.
- `offset_hz = -600` is saved, though it matches no standard offset.
- An entry that an earlier release stored below 28,000,000 Hz stays until an edit brings it into range.
  Any other edit of it gets 422, even taking it off the air, unless it changes nothing.

The rest:
- An entry is never deleted. Taking it off the air is an edit of its status.
- Two entries may have the same frequency and location.
- A split may lie outside every band, up to 3 THz.
- An entry may be marked split though its offset is the standard one.
- A tone, a location, a county or a search's name is one line of up to 200 characters.
- An edit that changes nothing alerts nobody, nor does one whose coordinates round to what's stored.
  Correcting capitals, spaces or how an accent was typed is a change. Members are alerted of their
  own edits too.
- Coordinates are rounded from the digits that were sent, however many there are.
- A number in a `near` may have a plus sign, leading zeros or an exponent. It may only have ordinary
  spaces around it, and a locator may have none.
- A `near` in the query of `GET /searches/:id/repeaters` is ignored.
- A saved search's list by distance also has to start again if its point has moved and come back, or
  if the `after` came from another list or an earlier release. That 400's `code` is `point_moved`.
  Once the point has been removed, the 400 says instead that `distance_mi` needs one.
- An email about a new entry has no "was" in its distances. `GET /alerts` shows no distances.
- With `SMTP=log`, an email is printed without its distances, because of rule 11.
- Apart from what README.md says that they ignore, sorts follow the database's collation.
- A no-break space only counts as a space inside a search's quotes, and not between its words.
- A search hears only of changes made after it was saved.
- An edit that would leave a search naming `distance_mi` with no point gets 400, because of rule 6.
- A `filter` that an edit gives is checked even if it's the one that the search already has.
- An edit of a search that isn't mine gets 404 even if its body is bad.
- A member may have 100 searches, of up to 2,000 characters each.
- A search that compares different kinds of value, as `tone = 88.5` does, is refused.
- Very slow searches, such as hundreds of `like` tests on long text, delay other members' alerts by up
  to a few seconds for each member who has them, on each change. They don't stop them.
- A stored search that a later release can't read is logged, and alerts nobody. It can be renamed or
  given another filter, but not just moved.
- The admin's account can't be removed or given a token, and needs an address before it can save a
  search. Any other account's new token ends its last one.
- Removing a member deletes their searches and alerts. Otherwise alerts are kept for good.
- An email goes to the address that the member has when it's sent, and names only searches that they
  still have, by their latest names. If any of that changes during a try, or whether a search still
  has its point, the email waits five minutes for another.
- Two points are the same if they are once they're rounded to six places. So are longitudes 180 and
  -180, and any two longitudes at a pole.
- Emails may arrive out of order, so each has the time of its change, to the second.
- The relay has five minutes for each answer and ten for its last, as SMTP allows, and a try has 15
  minutes to reach that one. So a relay that hangs can hold up other emails for as long.
- An alert's `delivery` is `waiting` until it's `sent` or `unconfirmed`. It's `canceled` if all the
  searches that matched were deleted first. It's `failed` if the relay refused the email for good, as
  with "550 5.1.1", or was still not taking it a week after the change.
- A retried alert's week still counts from its change. A retry takes those whose week hadn't ended
  when it began, at about 5,000 a second. Their emails start before it has answered.
- Retries that overlap share the alerts, and each counts those that it took. One that's asked again
  after being cut short counts only what was left, even under the same idempotency key.
- The log has the relay's reason for each try that didn't send an email, and a line for each alert
  that's left `failed` or `unconfirmed`. Those have the ids of the member and the change, and no address.
