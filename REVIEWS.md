# Reviews

## 2027-01-07, at 14817a1

One small bug, which is a needless refusal. No wrong clock, verdict or plan was found for true and
complete records. The cases below start from the example yard, after `record autumn.csv`.

### Bug: a yard or a file that's named through a link in the current folder is refused

- **Input:** in some other folder, such as a home folder, make a link to the yard's folder with
  `ln -s PATH-TO-THE-YARD yard`, and run `craneclock --yard yard due`.
- **Right answer:** the list of work, with R1 due and M1 coming due, and exit code 0. README.md says
  that `--yard DIR` names the yard's folder, and the user may read this one. The very same link
  works when the command is run from a folder that doesn't hold it.
- **What it did:** exits with 2 and `craneclock: yard/rules.csv: access is denied`, after a paragraph
  that tells the user to edit package.stet. Giving the link's whole path doesn't help.

In the yard's folder, `record inbox/autumn.csv` and `record latest.csv` fail in the same way if inbox
or latest.csv is a link to somewhere else. So does `show` if rules.csv or ledger.csv is such a link,
though an owner might want that. Nothing is lost or changed.

### Gaps for the owner to decide

Each was tried, and could hurt a user. None breaks a written rule.

1. **A file that's cut short can go unnoticed.** Keep the first six lines of ledger.csv, as a failed
   copy might. `check W2 --until 2027-02-15 --hours 180` then passes with `0/250`, where it should
   fail with `85.5/250`, and `record` builds on the short ledger. A batch that ends in a reading of
   `26`, cut from `260`, credits 26 hours if the meter was at 0. No save was seen to cut a file.
2. **A withdrawn service comes back with its old file.** Record an inspection of R1, withdraw it, and
   send its file again. R1, at 215.5 of 200 hours, passes `check`. The only sign is `1 added`.
3. **Coming due ignores hours that haven't been read.** Fit W1 on 1 December, with a reading then and
   none since. On 20 December it may have 240 of its 250 hours, but `due` doesn't list it as within
   50 hours, and only names the crane's last reading. On the 21st it's already `may be due`.
4. **`--weekdays` can add a visit without saving a call-out.** Give the rope a limit of 20 hours, and
   run `plan R1 --from 2027-01-14 --until 2027-01-17 --hours 40`. It has one visit, on Saturday. With
   the option it has two, on Friday and on Sunday.
5. **A letter from another alphabet gets past the test for look-alike names.** `new` accepts a second
   M1 that's written with a Cyrillic M (U+041C), so a worn part could come back with fresh clocks.
6. **A replaced meter is noticed only if it reads lower.** If the old one stopped at 40 and the new
   one is first read at 60, the parts are charged 20 hours, unless someone adds the 40 by hand.
7. **`record --withdraw a.csv b.csv` withdraws only a.csv,** and keeps or adds b.csv, as README.md
   says. That's easy to do by mistake with `--withdraw wrong*.csv`, and only the counts show it.

The owner has already accepted these, and they behave as written:
- `due` misses W1 after 18 unread days of 16 hours, unless it's given `--daily 16`.
- With the overhaul rule under `winches`, and one part of that kind, W1 passes `check` with 2,215.5
  of 2,000 hours and no warning.
- Two hires with the same `used` row, in two files, count as one.
- A service that's dated 23:59 today clears a part at once.
- M1 passes `check` and `plan` with 3 of 4 assemblies, and is due as soon as it's fitted.

### What was tried

- **A separate model,** on 3,000 random yards with shuffled records, swaps between readings, nested
  `includes` and month ends. The clocks of `show`, the rows of `due`, 12,000 kit verdicts and 24,000
  plans all agreed, half of the plans with `--weekdays`. In the 6,267 passing plans where the
  ticket's own steps were safe, the dates were exactly the ticket's. In the other 2,050, its steps
  would have run a part past a limit, which supports the choice in NOTES.md's open question.
- **Weekends:** rentals that start on a Friday, a Saturday or a Sunday, limits of about two days,
  rounded daily hours, the end of the year 9999, and `--weekdays` on the other commands.
- **Text:** odd numbers, a byte-order mark, CR and CRLF, repeated columns, short and long rows, and
  names such as `a,b`, `=A1`, `-5`, `help` and Chinese ones. Several time zones.
- **Files:** recording the ledger itself, pipes, links, cut and empty files, a full output, 40 runs
  of `record` at once, and killing one on a large ledger.
- **Size:** test/large.sh took 7 seconds in all. A ten-year plan of 100 parts, each with 20 nested
  services, took under a second.

## 2027-01-07, a second review, at 2d9ee41

No new bug was found. The link bug above is still there. The cases below start from the example
yard, after `record autumn.csv`, and today is 2027-01-07.

### More gaps for the owner to decide

Each was tried. In 8 to 13, a part that may be worn or scrapped passes `check` with no warning.

8. **A point between thousands is read as a decimal point.** Readings of `5.000` and `5.300` around
   a stay of W2 credit it 0.3 hours where 300 were meant, so it passes at `85.8/250`. `--hours 1.400`
   plans for 1.4 hours. NOTES.md allows two decimal places, but only a third that isn't 0 is
   refused, as in `2.405`. Refusing any third would stop this, but would also refuse `5215.500`.
9. **Withdrawing a file also withdraws the rows that it shares with a good file.** Retire W1. Then
   record a second file that repeats that row, as is allowed, and has a wrong service. Withdraw the
   second file, and the scrapped W1 passes. The only sign is `2 withdrawn`.
10. **README.md's steps for a part with a past can leave out most of its life.** They ask for `new`,
    the latest services, and a `used` row "after each". Read as each service, that omits the use
    before the first. A winch that was new in January 2025, had its oil changed on 2026-12-01 and
    has worked 40 hours since shows `40/2000` for its overhaul. It needs a `used` row after `new` too.
11. **Outside use that spans a service isn't charged whole, as a crane's interval is.** Date a hire of
    400 hours for W1 at its start, 1 December, and record an oil change on the 10th. The oil shows
    `0/250`. README.md doesn't say to date a `used` row at the end of the use.
12. **A rule can drop out of rules.csv unnoticed,** if the ledger doesn't name its service. W1 at
    `2215.5/2000` fails, but passes once the overhaul's row is lost, or its limits are left empty.
13. **A crane may work with no part on it.** TC1 is bare after 30 November. A reading of 5500 on
    6 January is accepted, and nothing says that its 284.5 hours went to no part. That's the sign of
    a missing file of fittings, and meanwhile the parts count as unused and in the yard.
14. **A meter may run faster than time.** `52235`, typed for `5223.5`, credits 47,019.5 hours in two
    days. The next true reading is the one that's refused.
15. **A rental that has begun can't be planned again.** If the crane is busier than expected, `plan`
    fails with `still on TC1`, even with `--assemblies 0`.
16. **Gap 5 needs no other alphabet.** `W-1` is accepted beside the same name with a no-break hyphen
    (U+2011) or an en dash. A part's whole name may also be one no-break space, which prints as blank.

### What was tried

The review above compared answers with a model, so this one looked mostly at what's around them.

- **Plans, followed in the program itself.** For 1,197 random plans, half with `--weekdays`, each job
  and its readings were recorded, and `show` was run on the eve of each visit and on the last day.
  No clock was past a limit.
- **The build from before `--weekdays`** (33ca9aa) printed the same for 4,800 runs of `plan`, `check`,
  `due` and `show`, on ledgers that either build had written.
- **The release,** built as README.md says, prints its four whole examples exactly.
- **Names:** nearly every Unicode character at both ends of a name, and 19,000 names of quotes, commas
  and words such as `null`, all came back from the ledger unchanged.
- **Options and folders:** each way to write `--yard`, repeated options, odd folder names, one yard
  inside another, a deleted current folder, and twelve values of `TZ`.
- **Saving:** a ledger that's a link, a broken link, a hard link, a folder or empty, a limit on file
  size, and closed streams. Rules that changed while `record` waited for its turn. 30 corrections at
  once beside 30 readers, none of which saw half a batch.
- **Size:** 30,000 files in one batch, a million readings in reverse order, 5,000 kinds, and 60 nested
  services each took under 3 seconds. The slowest was a plan of 12 seconds, for 60 parts that had 20
  clocks and 2,000 moves each.
- **Not tried:** a yard on a network drive. `stet doc io.lock` warns that a lock on a folder there may
  not keep out another machine, so two machines that run `record` at once might lose a batch.
