# craneclock

craneclock is a command for a yard that rents out tower cranes, and builds them from interchangeable
mast sections, winches and ropes. It keeps each part's working hours and inspection dates as the part
moves between machines. It lists the work that's coming due, checks whether a kit of parts will last
the next rental, and plans the site visits for a long one.

Build it with `stet release -o out/craneclock`, and put the folder out/ on your PATH.

## Try it

The folder example/ has a yard's service rules in rules.csv, and some of its records in autumn.csv.
First, add those records to the yard's ledger.

    $ cd example
    $ craneclock record autumn.csv
    Records: 17 added, 0 already known, 0 withdrawn.

    PART  HOURS CREDITED  HOURS SINCE NEW
    M1            +615.5            615.5
    R1            +215.5            215.5
    W1            +215.5            215.5
    W2             +85.5             85.5

Winch W2 replaced W1 between two readings, so both were charged the 85.5 hours between those.
Next, list the work that's due, and check two parts against a rental of 180 hours.

    $ craneclock --today 2026-12-01 due
    1 due, and 1 coming due by 2026-12-31 or within 50 hours or 1 assembly.

    PART  KIND  WHERE  SERVICE  HOURS      ASSEMBLIES  SINCE       DUE ON      STATUS
    R1    rope  yard   inspect  215.5/200  1           2026-09-01  2026-12-01  due: hours, months
    M1    mast  yard   bolts    615.5      3/4         2026-03-02  2027-03-02  soon: assemblies

    $ craneclock --today 2026-12-01 check M1 W2 --until 2027-02-15 --hours 180
    The kit fails on W2. The rental is for 180 hours and 1 assembly, until 2027-02-15.

    PART  KIND   WHERE  SERVICE   HOURS      ASSEMBLIES  SINCE       DUE ON      STATUS
    M1    mast   yard   bolts     615.5      3/4         2026-03-02  2027-03-02  lasts
    M1    mast   yard   welds     615.5      3/12        2026-03-02  2030-03-02  lasts
    W2    winch  yard   oil       85.5/250   1           2026-09-01  2027-03-01  runs out: hours
    W2    winch  yard   overhaul  85.5/2000  1           2026-09-01  2029-09-01  lasts

`85.5/250` is the use since that service, and its limit. A `+` after the hours means that the part
has been on a crane since that crane's last reading, so it may have worked more.

## Commands

| Command | What it does |
|-|-|
| `record FILE...` | It adds the files' records to the ledger: all of them, or none if one is refused. A record may come late, and one that's sent twice counts once. |
| `record --withdraw WRONG [FILE...]` | It first takes the records in the file WRONG out of the ledger. This is how to correct a mistake. |
| `due [--days 30] [--hours 50] [--assemblies 1] [--daily 12]` | It lists the services that are due, then those that may be due, and then those that this much more time or use would make due. |
| `check PART... --until DATE --hours N [--assemblies 1]` | It passes a kit if each part is in the yard and will stay within all its limits until the rental's last day. A part with an hour limit also needs readings that cover its work. |
| `plan PART... [--from DATE] --until DATE --hours N [--assemblies 1] [--weekdays]` | It judges a kit as `check` does, but plans its site services, with as few visits as possible. The rental starts today unless you give `--from`. `--weekdays` keeps the visits off weekends where it can. |
| `show [PART...]` | It prints every clock of these parts, or of all that aren't retired. |

The yard's folder holds rules.csv, which you write, and ledger.csv, which `record` keeps. It's the
current folder unless you give `--yard DIR`. `--today DATE` stands in for the computer's date.

Give the real path of a yard or a file, since a link that leads out of the current folder is refused.

**A yard on a network drive is untried, and its lock may not keep out another machine.** Two machines
that ran `record` at once might then lose a batch.

The exit code is 0 on success, 1 for a kit that fails, 2 for input that's refused or can't be read,
and 3 if the ledger or the output couldn't be written.

## Cranes that haven't been read

`--daily N` is the most hours that a crane works in a day, up to 24. For each crane that a clock
with a `+` is waiting for, `due` counts the days from the last reading to today, both included. If N
hours for each of those days would take the clock to its hour limit, it's listed as
`may be due: hours`. Read the crane to settle it. The hours that are printed don't include this guess.

**`due` can miss a part whose crane works more than N hours a day.**

## Planning a long rental

    $ craneclock --today 2026-12-01 plan M1 W2 R1 --from 2027-01-11 --until 2027-05-28 --hours 560
    The kit passes with 2 site visits. The rental is for 560 hours and 1 assembly, from 2027-01-11 until 2027-05-28.

    PART  KIND   WHERE  SERVICE   HOURS      ASSEMBLIES  SINCE       DUE ON      STATUS
    M1    mast   yard   bolts     615.5      3/4         2026-03-02  2027-03-02  planned
    M1    mast   yard   welds     615.5      3/12        2026-03-02  2030-03-02  lasts
    W2    winch  yard   oil       85.5/250   1           2026-09-01  2027-03-01  planned
    W2    winch  yard   overhaul  85.5/2000  1           2026-09-01  2029-09-01  lasts
    R1    rope   yard   inspect   215.5/200  1           2026-09-01  2026-12-01  planned

    DATE        WHERE  RENTAL HOURS  PART  SERVICE
    2027-01-11  yard   0             W2    oil
    2027-01-11  yard   0             R1    inspect
    2027-03-01  site   198.84        M1    bolts
    2027-03-01  site   198.84        W2    oil
    2027-03-01  site   198.84        R1    inspect
    2027-04-19  site   397.68        W2    oil
    2027-04-19  site   397.68        R1    inspect

A site clock that would run out, or needs a reading, is `planned` if its part is in the yard. It
still fails the kit if one day's hours, or the rental's assemblies, exceed its whole limit. Workshop
services are never planned.

Each job is done in the morning, when the crane has worked RENTAL HOURS. The first day's jobs are
done in the yard, and aren't a visit. Each visit is as late as it can be, and has just the jobs that
can't wait for the next one. A job that's included in another isn't listed.

A rental can have up to 3,660 days, and average up to 24 hours a day. Nothing is saved, so record
each job as a `service` once it's done. A rental that has begun can't be planned again, since its
parts are on a crane.

**A plan supposes even use, and jobs that are done on their dates. So during the rental, go by
readings and `due`.**

### Keeping off weekends

With `--weekdays`, a visit that would be on a Saturday or a Sunday moves to the Friday before, and
the jobs are chosen for the new dates. For 580 hours, the rental above has visits on Saturday
27 February and on 15 April. With the option, its plan ends:

    DATE        WHERE  RENTAL HOURS  PART  SERVICE
    2027-01-11  yard   0             W2    oil
    2027-01-11  yard   0             R1    inspect
    2027-02-26  site   193.33        M1    bolts
    2027-02-26  site   193.33        W2    oil
    2027-02-26  site   193.33        R1    inspect
    2027-04-14  site   390.86        W2    oil
    2027-04-14  site   390.86        R1    inspect

**A service that's done sooner runs out sooner, so later visits may come forward too, and there may
be more of them.** Here the rope would have worked 201.74 of its 200 hours by 15 April. Mind this if
you move a visit by hand.

A visit moves only if that Friday is later than both the rental's first day and the visit before,
and a service on Friday would last through the visit's own day. Otherwise it keeps its date, and its
rows say `weekend` in place of `site`, so book a call-out. It still counts as a site visit.

The first day's jobs are done in the yard on any day of the week. The crane works on all seven days,
and public holidays are ordinary days. The option changes no refusal, clock, verdict or exit code.

## Rules

rules.csv has a row for each service of each kind of part. Leave a limit empty if it doesn't apply.
Whichever limit comes first makes the part due. `includes` names the smaller services that count as
done along with this one, with semicolons between them.

    kind,service,hours,months,assemblies,includes,place
    winch,oil,250,6,,,site
    winch,overhaul,2000,36,,oil,workshop

`place` says where the service is done: `site` or `workshop`. If it's empty or left out, that's the
workshop. A site service can't include a workshop one. Otherwise, `place` only matters to `plan`.

Rules may be written before their parts are bought. But a rule under a misspelled kind applies to
nothing, so `due`, `check` and `plan` end by naming the kinds that no part has, counting retired parts
too:

    No part is of these kinds in rules.csv: jib, winches

This changes no verdict or exit code. **A misspelled kind is noticed only if no part has that
spelling.**

**A rule that's lost from rules.csv isn't noticed,** unless the ledger or another rule needs it.

## Records

Each row has a `time` on the yard's clock, such as `2026-10-01 07:00`, and an `event`. A file needs
only the other columns that its events use. See example/autumn.csv.

| Event | Columns | Meaning |
|-|-|-|
| `new` | part, kind | The part enters service, and all its clocks start. |
| `reading` | crane, hours | The crane's hour meter shows these hours. A crane needs a reading before it gets its first part, or in the same minute. |
| `fit` | part, crane | The part goes on the crane, which counts as one assembly. |
| `remove` | part, crane | The part comes off. |
| `service` | part, service | The service is done, and its clock restarts. |
| `used` | part, hours, assemblies | The part had use that these cranes' records don't show, such as before you bought it. |
| `retire` | part | The part is scrapped or sold. |

Write hours with no mark between thousands. More than two digits after the point, as in `5.000`, are
refused, here and in rules and options.

If a swap or a service falls between two readings, the whole interval is charged on both sides of it.
To split the hours exactly, give a reading with the same time.

For a part with a past, give `new` its real date, and then its latest services. Add a `used` row
after `new` and after each of those services, for the use that followed. Date a `used` row at the end
of the use, since a service that's dated later clears all of it.

A file to add is refused if it has the same `used` record twice, so give each use its own minute. In
different files or runs, the same record counts once, as does any other row that's repeated.

### Correcting a mistake

Withdraw a file that has the wrong rows, and send the right ones in the same command. Each file to
withdraw needs its own `--withdraw`, so `record --withdraw a.csv b.csv` withdraws a.csv and adds
b.csv. Take a withdrawn row out of its own file too, or it comes back when that's sent again.

A ledger that's refused for what a reading gained, or for a part's or a crane's name that's blank or
looks like another, is mended by withdrawing those records. But a line that can't be read has to be
mended by hand in ledger.csv, and the refusal gives its number. That includes a line with hours like
`5.000`, with an empty cell for a name, or with a control character or a direction mark in a name.

### Slips that `record` points out

A withdrawal also takes out the rows that a wrong file shares with a good one. So right after its
counts, `record` lists each record that it took out and didn't put back, in the order they took
effect. Send the good ones again.

    Taken out of the ledger:
      2026-12-02 08:00 retire W1
      2026-12-02 09:00 service inspect on R1

An interval between two consecutive readings is *bare* if the meter rose and no part was on the crane
for any of it. That usually means that its fittings are missing. The batch is accepted, but if it
leaves bare intervals that the ledger didn't have before, `record` ends with a line for each crane:

    Hours worked with no part fitted:
      TC1: 284.5 between 2026-11-30 17:00 and 2027-01-06 17:00

That's the total of the new intervals, from the first one's start to the last one's end. After a batch
that mends a refused ledger, all of them count as new. **A crane that lacks only some of its fittings
isn't noticed.**

### Readings that can't be true

A reading is refused if it gains more than 24 hours for each date from the reading before to its own,
both included. So 30 November to 2 December allows 72. A ledger that has such a reading is refused
until it's withdrawn. **A wrong reading within that allowance isn't noticed,** and a meter that's
been replaced is noticed only if it reads lower.

## What's proved

In short, these are proved for any yard whose records are true and complete:

- A part is never on two cranes at once, and moving it never resets its clocks.
- Once readings cover its work, a part is never charged fewer hours than it worked.
- Whichever limit comes first makes a part due, and the list of work has every part in use that's
  due.
- A kit that passes `check` stays within its limits, if the rental goes as expected. So does one that
  passes `plan`, if the crane works evenly and the jobs are done on their dates.
- `record` saves only a ledger that it has accepted as a whole, and drops only the records that were
  withdrawn.

Reading the files and options, printing the answers, and surviving a crash during a save are only
tested. The rest of this page says exactly where the line is.

### The proofs in full

The proofs start from the rules and records as they were read. They end at the clocks, the list of
work, a kit's verdict, a plan and the two lists of `record`, before those are printed. That each
command hands the proved code today's date, and the yards that it loaded, is only tested.

Where a rule speaks of the hours that a part *really* worked, it supposes that the records are true
and complete, and that the meters counted all the work.

**From records to each part's history** (src/yard.stet, src/replayed.stet, src/meter.stet)
- Records take effect in order of time, and within a minute in the order that NOTES.md gives.
- If the records are accepted, the yard has each of their readings, parts, moves, outside uses and
  retirements, once, and no others. None of them is dated after today.
- A part is never on two cranes at once.
- No meter gains more than 24 hours for each date from one reading to the next. A meter takes any
  later reading that's no lower, and that gained no more hours than have passed.
- Each clock dates from the latest service that is that one, or includes it at any depth. If there
  has been none, it dates from when the part was new. Nothing else restarts it.

**The clocks** (src/clock.stet, src/charges.stet, src/wear.stet)
- A part has a clock for each rule of its kind, with that rule's limits.
- A clock's hours are exactly the intervals between readings that the part was there for any of
  since the clock started, each whole and once, on all cranes, plus its outside use since then. Its
  assemblies are all of its fittings and outside assemblies since then.
- A clock waits for a reading from exactly those cranes that the part has been on since both the
  clock's start and the crane's last reading.
- A clock that isn't waiting never shows fewer hours than the part really worked, however the work
  was spread between the readings. A clock that is waiting is printed with a `+`, and may be short.
- When a fitting or a removal takes effect, every clock keeps its start and its hours, and loses no
  assembly. A removal that's sent late can still take back hours from after the part came off.

**Work and kits** (src/due.stet, src/kit.stet, src/wear.stet, src/yard.stet)
- A clock is due exactly when one of its limits is reached, and more use or time never makes it
  less so. The date that's some months after another comes from Stet's library.
- The list of work has every clock, of every part that isn't retired, that's due, that may be due,
  or that the days, hours or assemblies ahead would make due, and no others. Each has the right
  urgency and limits, and the most urgent come first. The hours ahead are added to the printed
  hours, so a clock with a `+` can be close to its limit and not be listed.
- If no crane works more than `--daily` hours on any day, every hour limit that a part in use has
  really reached by the end of today is on the list, as due or as may be due.
- `--daily` never changes a clock's hours, and the kit check isn't given it.
- A kit of known parts passes `check` exactly when none is retired, on a crane, already due, due by
  date on or before the rental's last day, short of the hours or assemblies that the rental needs,
  or waiting for a reading that an hour limit depends on.
- In a kit that passes `check`, the hours that each part really worked, plus the rental's, are within
  all its limits. A rental may use the last hour or assembly, so a part can still become due on it.
- The kinds that are found to have no part are exactly those in the rules that no part has, retired
  or not. That `due`, `check` and `plan` print them is only tested.
- `due`, `check` and `plan` pass on just the amounts that their options were read as.

**Plans** (src/rental.stet, src/schedule.stet, src/upkeep.stet, src/plan.stet)
- A rental's dates and hours are accepted exactly when it starts today or later, and has 1 to 3,660
  days that average at most 24 hours.
- A kit of known parts passes `plan` exactly when each is in the yard, and each clock either passes
  `check` or is a site clock whose whole limit covers any one day's hours and all the rental's
  assemblies. So `--weekdays` never changes whether it passes.
- A plan that passes is *safe*, with `--weekdays` or without: every clock of the kit is within all
  its limits on every day. This supposes that the parts stay unused until the first day, that use is
  even, and that each job is done on its morning.
- Without `--weekdays`, no safe plan has fewer site visits.
- With `--weekdays`, a visit is on a weekend only if no safe plan could keep off that weekend.
- With `--weekdays`, no safe plan that keeps off all weekends has fewer visits. A plan that needs a
  call-out may have more visits than it needs.
- With `--weekdays`, a Saturday or a Sunday is never labeled `site`. Printing that label on the day's
  rows is only tested. The day of the week comes from Stet's library.
- Each job is a site service of a part in the kit, and falls on the first day or on a visit.
- Unless it's refused, `plan` passes with no jobs exactly when `check` passes.

**The ledger** (src/ledger.stet, src/bare.stet, src/main.stet)
- Only `record` changes a file. It saves at most once, and doesn't succeed without saving.
- What it saves has been accepted as a whole, under the rules that it read. It's the records that it
  read from the ledger, less those withdrawn, plus those added. No row that was read from a batch's
  files is left out of the batch.
- The records that it lists as taken out are exactly those that it read from the ledger and didn't
  save, in the order they took effect.
- The intervals that it finds newly bare are exactly those that are bare in the yard that it saved,
  and weren't in the yard before, if there was one. That there's none just when the ledger was
  refused is only tested, as is adding the intervals up for each crane.
- A yard is loaded from the rules and all the records that were read. An error in reading the ledger
  is never taken for its end. **But a ledger that has lost whole rows, as in a failed copy, can be
  accepted without a warning,** and `record` starts a new ledger if there's none.

## What's checked on every run

The whole ledger is checked for impossible records each time that it's read, and before each save.
rules.csv is checked for services that are unknown or include themselves, and for a site service
that includes a workshop one. Both are checked for two names that look the same, such as `W1` with
and without a no-break space after it, or `W-1` with another sort of dash, but not for look-alike
letters from different alphabets. Both are checked for a name that has only gaps and characters that
aren't shown, which only a file to withdraw may have. Each file to add is checked for a repeated
`used` record, and it's proved that no batch skips that check.

## What's only tested

- Tests cover reading the command line, rules.csv and the records, and writing the ledger as CSV.
  That includes opening the right files.
- They cover which records, rules and options are accepted, and the reason for a refusal. The proofs
  would allow a program that refused too much.
- They check that the order in which records arrive makes no difference. The clocks are compared with
  a separate model on generated, shuffled and repeated records.
- They check the printed text, the exit codes, today's date, and that no job is listed twice. Every
  line of `show`, `due` and `check` is compared with the model's, on generated yards of two parts and
  two cranes. The two lists that `record` prints are compared with a model's on generated batches,
  and the hours that it says it credited are tested on examples.
- They check that hours with a third digit after the point are refused everywhere, and that a
  withdrawal mends a ledger that's refused for a reading, a blank name or names that look the same.
- They check that a plan's visits are as late as they can be, that it has no job that could wait or
  that another includes, and the order of its jobs. What `plan` prints is compared with a model's on
  generated kits of up to three parts, with `--weekdays` and without, and each printed plan is lived
  through a day at a time.
- They check that `--weekdays` moves a visit to just the Friday before, and moves no other unless a
  limit calls for it. They also check that it changes no refusal and no row of the clocks, and that
  no other command takes it.
- They check that two commands at once take turns, and that a save is all or nothing. They try a
  kill, a power cut and a failing disk at each step of one.
- A script runs each command on 460,000 records, which takes each about a second or less, or about
  two for a ten-year plan of 3,000 parts.

A module's own tests are beside it in src/. Those that run whole commands are in src/scenes/, by
subject, and use the helpers in src/main.tests. Run `stet prove` for the proofs, and
`stet test --scripts` for the tests.
