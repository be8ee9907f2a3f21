# Notes

## Open questions
None.

## Rules that must always hold
1. A part is never on two cranes at once.
2. Moving a part never resets its clocks. Only a service does, and only its own clock and those of
   the smaller services that it includes.
3. Once readings cover its work, a part is never charged fewer hours than it worked. Until then its
   hours are marked, and it can't pass a kit check on an hour limit, unless a plan restarts that
   clock in the yard. When a swap falls between two readings, both parts are charged the whole
   interval.
4. Whichever limit comes first makes a part due. If the records are true and no crane works more
   than `--daily` hours on any day, `due` lists every part in use that has really reached an hour
   limit.
5. A kit never passes `check` if one of its parts would run out during the rental. Unless it's
   refused, `plan` passes with no jobs exactly when `check` passes.
6. If a kit passes `plan`, the crane works as planned and each job is done on its morning, no part
   works beyond any limit, with `--weekdays` or without.
7. No plan that keeps every part within its limits has fewer site visits than the one `plan` prints.
   With `--weekdays`, no such plan that keeps off weekends has, and no row that says `site` is dated
   on a Saturday or a Sunday.
8. A workshop service is never planned, and a site service never includes one.
9. A batch of records is kept whole or not at all. What a part is charged depends only on which
   records the ledger has, and not on their order or how often they were sent.
10. `record` names every record that leaves the ledger, and every crane with newly bare hours.
11. No meter gains more than 24 hours for each date from one reading to the next, both included.
12. A ledger that's refused for what a reading gained, or for a part's or a crane's name that's blank
    or looks like another, can be mended by withdrawing those records, so long as its lines can be
    read. A line that can't be read is mended by hand, since a file to withdraw can't have it either.
    That includes a line with hours like `5.000`, with an empty cell for a name, or with a control
    character or a direction mark in a name.

## Other rules
**Records**
- Every record needs a time of day. Within one minute, events take effect in the order reading, new,
  remove, service, used, fit, retire. So a part can't be fitted and then removed in the same minute,
  and an assembly or outside use in a service's minute counts toward the next service.
- A record dated after today is refused, in a new file or in the ledger. So `--today` can't look
  back before the ledger's last record. One may be dated later today, and counts at once, so a
  service that's dated this evening clears a part this morning.
- A meter may not run backward. After one is replaced, add the old one's final hours to its readings.
- A column that isn't known, or a cell that the row's event doesn't use, is refused.
- Two `used` rows are the same record if their minute, part and amounts are equal, however they're
  written. The ledger and a file to withdraw may repeat one, and it counts once.
- Hours and counts go up to 10,000,000, and months to 12,000.
- Every command but `record` refuses a folder with no ledger.

**Withdrawals**
- Withdrawing a record that isn't in the ledger is refused. To withdraw a reading that was once
  accepted as `5.300`, write `5.3`.
- Withdrawing a reading joins the two intervals beside it into a new one, which is listed if it's
  bare, even if both were before. A reading that's withdrawn and put back in one batch isn't new.
- A batch that mends a refused ledger doesn't print the hours that it credited.

**Names**
- Cranes aren't declared. One exists from its first reading, so a reading under a misspelled name
  starts a new crane.
- Names are compared exactly, so case matters. But two parts, cranes, kinds, or services of one kind
  look the same if their names differ only in characters that aren't shown, in the sort or number of
  spaces in a gap or at an end, in how an accent is encoded, or in the sort of dash (`-`, U+2010 to
  U+2015 and U+2212). So do two kinds that differ only in case.
- A retired part's name can't be used again, and nor can one that looks the same.

**Service rules**
- The current rules apply to the whole history, so a new `includes` counts for past services too.
  A kind or a service that the ledger names has to stay in rules.csv. A rule with no limits is
  allowed for that, and is never due.
- Months run in the yard as well as on a crane. A limit that ends on a day that the month lacks ends
  on the month's last day.
- A `place` is written in lower case, so `Site` is refused.

**Work, kits and plans**
- `due` exits with 0 even if work is due.
- `--daily` may be 0. Its days count from a crane's last reading even if the part went on later or
  has since come off, so a crane that's been taken down needs a final reading.
- A kit check looks at one kit's clocks, and shows them even for a part that's on a crane. It
  reserves nothing, and doesn't know what a crane needs.
- A rental's days include its first and its last.
- A plan doesn't know when the assemblies happen, so it counts all of them against a clock, both
  before and after each job.
- With `--weekdays`, each visit is counted from the day that the one before is really made, and
  moves to Friday even if the next one then needs a call-out on the same weekend.
