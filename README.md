# craneclock

Carries working hours and inspection dates with tower crane parts as they move between machines,
lists the work that's coming due, and checks whether a kit of parts will last the next rental.

Build it with `stet release -o out/craneclock`, and put the folder out/ on your PATH.

## Try it

    $ cd example
    $ craneclock record autumn.csv
    Records: 17 added, 0 already known, 0 withdrawn.

    PART  HOURS CREDITED  HOURS SINCE NEW
    M1            +615.5            615.5
    R1            +215.5            215.5
    W1            +215.5            215.5
    W2             +85.5             85.5

Winch W2 replaced W1 between two readings, so both were charged the 85.5 hours between those.

    $ craneclock --today 2026-12-01 due
    1 due, and 1 coming due by 2026-12-31 or within 50 hours or 1 assembly.

    PART  KIND  WHERE  SERVICE  HOURS      ASSEMBLIES  SINCE       DUE ON      STATUS
    R1    rope  yard   inspect  215.5/200  1           2026-09-01  2026-12-01  due: hours, months
    M1    mast  yard   bolts    615.5      3/4         2026-03-02  2027-03-02  soon: assemblies

    $ craneclock --today 2026-12-01 check M1 W2 --until 2027-02-15 --hours 180
    The kit fails on W2. The rental is for 180 hours and 1 assembly, until 2027-02-15.

    PART  KIND   WHERE  SERVICE   HOURS      ASSEMBLIES  SINCE       DUE ON      STATUS
    M1    mast   yard   bolts     615.5      3/4         2026-03-02  2027-03-02  lasts
    M1    mast   yard   welds     615.5      3/12        2026-03-02  2030-03-02  lasts
    W2    winch  yard   oil       85.5/250   1           2026-09-01  2027-03-01  runs out: hours
    W2    winch  yard   overhaul  85.5/2000  1           2026-09-01  2029-09-01  lasts

`85.5/250` is the use since that service, and its limit. A `+` after the hours means that the part
has been on a crane since that crane's last reading, so it may have worked more.

## Commands

| Command | What it does |
|-|-|
| `record FILE...` | Adds the files' records to the ledger: all of them, or none if one is refused. A record may come late, and one that's sent twice counts once. |
| `record --withdraw WRONG [FILE...]` | First takes the records in the file WRONG out of the ledger. This is how to correct a mistake. |
| `due [--days 30] [--hours 50] [--assemblies 1]` | Lists the services that are due, and then those that this much more time or use would make due. |
| `check PART... --until DATE --hours N [--assemblies 1]` | Passes a kit if each part is in the yard and will stay within all its limits until the rental's last day. A part with an hour limit also needs readings that cover its work. |
| `show [PART...]` | Prints every clock of these parts, or of all that aren't retired. |

The yard's folder holds rules.csv, which you write, and ledger.csv, which `record` keeps. It's the
current folder unless you give `--yard DIR`. `--today DATE` stands in for the computer's date.

The exit code is 0 on success, 1 for a kit that fails, 2 for input that's refused or can't be read,
and 3 if the ledger or the output couldn't be written.

## Rules

rules.csv has a row for each service of each kind of part. Leave a limit empty if it doesn't apply.
Whichever limit comes first makes the part due. `includes` names the smaller services that count as
done along with this one, with semicolons between them.

    kind,service,hours,months,assemblies,includes
    winch,oil,250,6,,
    winch,overhaul,2000,36,,oil

## Records

Each row has a `time` on the yard's clock, such as `2026-10-01 07:00`, and an `event`. A file needs
only the other columns that its events use. See example/autumn.csv.

| Event | Columns | Meaning |
|-|-|-|
| `new` | part, kind | The part enters service, and all its clocks start. |
| `reading` | crane, hours | What the crane's hour meter shows. A crane needs one before it gets its first part, or in the same minute. |
| `fit` | part, crane | The part goes on the crane, which counts as one assembly. |
| `remove` | part, crane | The part comes off. |
| `service` | part, service | The service is done, and its clock restarts. |
| `used` | part, hours, assemblies | Use that these cranes' records don't show, such as before you bought the part. |
| `retire` | part | The part is scrapped or sold. |

To split the hours exactly at a swap or a service, give a reading with the same time. For a part
with a past, give `new` its real date, and then its latest services, with a `used` row after each
for the use that followed.

## What's proved

- A part's history never has it on two cranes at once.
- Fitting or removing a part changes none of its service dates and none of its finished stays on
  cranes. A service restarts the clocks that it's given, and no others. Working out which smaller
  services those include is only tested.
- On one crane, a part is charged exactly the intervals between readings that it was there for any
  of, each whole and once. For a stay with readings on both sides, that's never less than the meter
  really ran. Adding up the cranes and outside use, counting assemblies and noticing that a reading
  is missing are only tested.
- Given a clock's hours, assemblies and start, it's due exactly when one of its limits is reached,
  and more use or time never makes it less so.
- Given those clocks, a kit that gets a verdict passes exactly when no part is retired, on a crane,
  due by the rental's last day, short of the hours or assemblies that the rental needs, or waiting
  for a reading that an hour limit depends on.

## What's checked on every run, or only tested

The whole ledger is checked for impossible records each time that it's read, and before each save.

Tests cover reading the files, the list of work, the printed text and the exit codes. They compare
the clocks with a separate model on generated, shuffled and repeated records, run two commands at
once, and try a kill, a power cut and a failing disk at each step of a save. A script runs each
command on 460,000 records, which takes each about a second or less.
