# Stranded Host Capacity

A cloud provider's dashboard can show thousands of free cores while customers are refused large
machines. `stranded` is a command that reports how much of a server fleet's free capacity can really be
sold as virtual machines, and why the rest can't. It also plans the moves of guests that would make room.

## A first report
Build the program, and run it on the fleet in [demo/](demo):

    stet build -o tmp/stranded
    tmp/stranded sizes demo

It prints a row for each size of machine that is on sale:

    Free cores: 364 of 512, on 7 hosts.
    Sizes are alternatives for the same cores, so don't add them. Counts after "machines" are cores.

    size   machines  total  used  reserved  sellable  stranded  fragmentation  memory  disk  policy
    small        67    512   148       105       134       125              0      19    39      67
    large         6    512   148       105        96       163             43      16    48      56
    huge          1    512   148       105        64       195            139       0     0      56

So the demo fleet has 364 free cores, and room for only one 64-core machine. On every row,
total = used + reserved + sellable + stranded. A stranded core gets the first reason that applies:

| Reason | The cores can't be sold because |
|-|-|
| fragmentation | they are in pieces too small for this size, or on too few sockets |
| memory | their sockets lack the memory, even if another socket has it |
| disk | their host lacks the disk |
| policy | one more machine would cut into the reserve |

All the free cores of a host under maintenance count as policy. A later reason may apply as well, so
adding memory doesn't always make the cores under "memory" sellable.

The other reports have the same columns:

    tmp/stranded clusters demo --size large       # rank the clusters by sellable room
    tmp/stranded hosts demo --cluster east        # show what fits on each host
    tmp/stranded hosts demo --csv                 # print any report's rows as CSV, with no opening lines

`clusters` and `hosts` print a table for each size, unless `--size` picks one. No option may be given
twice.

## Writing a fleet
A fleet is a folder with four CSV files, so an easy way to start is to copy those in [demo/](demo). Each
file needs its header, even if it has no rows, and its last line must end with a line ending. Columns
may be in any order, and extra ones are ignored. Numbers are whole.

| File | Columns | Example |
|-|-|-|
| hosts.csv | `host,cluster,cores,memory_mib,disk_gib,reserve_percent` | `e1,east,32+32,131072+131072,2000,10` |
| guests.csv | `guest,host,socket,cores,memory_mib,disk_gib` | `web-1,e1,0,20,81920,200` |
| maintenance.csv | `host,reason` | `e3,firmware update` |
| sizes.csv | `size,sockets,cores,memory_mib,disk_gib` | `huge,2,64,262144,800` |

- A host's `cores` and `memory_mib` have one number for each socket, joined by `+`. It keeps
  `reserve_percent` of its cores, memory and disk free for failures, rounded up.
- **Each guest needs a name that is unique over the whole fleet,** such as its id. Two guests with one
  name stop every command, even if they are on different hosts.
- A guest's `socket` counts from 0. One that spans sockets lists them, and what it uses on each, as
  in `db-1,w1,0+1,8+8,32768+32768,500`.
- guests.csv may also have a column `pinned`, holding `yes`, `no` or nothing. A plan never moves a guest
  that has `yes` there.
- A row of maintenance.csv, which is called a mark, takes its host off sale.
- A size takes equal parts of its cores and memory from exactly `sockets` different sockets of one host.

A mistake, such as a name that is listed twice or a guest or a mark on an unknown host, stops the
command with a message that names the file and the line. [The fine print](#the-fine-print) has the rest.

## Making room
`stranded moves FOLDER --size NAME [--want N] [--max-moves N] [--cluster NAME] [--csv]` prints a plan,
and changes no file. The fleet in [demo/crowded/](demo/crowded) has 168 free cores, and no room for a
huge machine. `tmp/stranded moves demo/crowded --size huge` prints this plan for it:

    The plan has 2 moves. 1 guest is pinned.

    huge: 64 cores and 262144 MiB on 2 sockets, with 800 GiB of disk
    step  guest    cores  memory_mib  cluster  from  to  socket  machines
    1     db-1        24       98304  west     w2    w3  0+1            0
    1     cache-1     14       57344  west     w2    w1  0              1

    Machines for sale. Sizes are alternatives for the same cores, so don't add them.
    size   before  after
    small      69     69
    large       7      6
    huge        0      1

`socket` is the guest's new cell for guests.csv, and `machines` is the count after that move, in the
one cluster if `--cluster` is given. You can stop after any move. Room for one size can cost another,
as it costs a large machine here. `--csv` prints just the moves.

**A shorter or better plan may exist.** This one is made a step at a time, and never looks ahead:
1. Take the host in service with the most stranded cores that hasn't been set aside.
2. Move its guests, most cores first, then most memory, then in file order, until it sells more.
3. If it never does, undo those moves and set the host aside. It can still take guests.
4. Otherwise, from the last move to the first, undo each that the gain doesn't need.

A guest moves whole, at most once, within its cluster, and never if it's pinned. Its parts that share
a socket stay together, and the others stay apart. Each such group, in listed order, takes the unused
socket with the fewest free cores that holds it, the lowest on a tie. The guest goes to the host in
service with the fewest free cores on which it fits that way, without using the reserve or costing a
machine of the size. Ties between hosts go to the one that `hosts` lists first.

The plan ends when every host in service is set aside, when there are `--want` machines, counting
those that already fit, or at `--max-moves`, whichever comes first. Each N is from 1 to 4,294,967,295.

`--max-moves 20` fits a plan to a window with time for 20 migrations. Its rows are the first rows of the
full plan, and its counts describe just those. Moves that are tried and undone use up nothing. **A step
is taken whole or not at all,** since part of one gains nothing, so the plan ends before the first step
that would pass the limit. It may then have fewer moves than allowed: with `--max-moves 1`, the plan
above has none. Reaching the limit is no failure, unless the plan falls short of `--want`.

Whenever the plan would have more moves without the limit, standard error gives the length of the first
step that was left out, before any message about `--want`:

    stranded: --max-moves ended the plan: the next step needs 2 moves

## What to watch for
- **A file that is cut exactly between rows can't be detected.** It gives a report without the lost rows,
  which oversells if they were guests or marks.
- **Only the heading `pinned` pins a guest.** Any other, such as `pin` or `is_pinned`, is an extra column.
  The only sign is "0 guests are pinned" at the top of a plan, which `--csv` leaves out.
- **Look-alike letters of different alphabets stay different,** such as a Latin and a Cyrillic `e`. So they
  can double a host or split a cluster with no warning.
- **The reserve may be unable to hold any guest.** It's counted over the whole host, so once the machines
  are sold, its cores may be on one socket and its memory on another.
- **`clusters --csv` and `sizes --csv` don't show that guests already use part of a reserve.** The tables
  say so in their opening lines, and `hosts` has a note on each such host, with or without `--csv`.
- **`--csv` doesn't escape a name that looks like a formula,** such as `=1+1`. That matters if customers
  name their guests and operators open plans in a spreadsheet.
- **A plan may not spell a guest as guests.csv does,** since names are printed in their plain spelling,
  which is described below. A script that migrates by exact name wouldn't find a guest whose name has an
  invisible character, such as U+200C, which is ordinary in Persian.

## The fine print
### Rows and headings
- A row is one line. A quoted cell may hold commas and doubled quotes, but a line break in any cell or
  heading is refused, since two stray quotes, such as ditto marks, would make one row of several.
- A file that doesn't end with LF or CR LF is refused as possibly cut short. Some spreadsheets' exports
  need a line ending added.
- A number may be at most 4,294,967,295.
- A guest that names a socket twice, as in `0+0`, is charged for both parts there, and for its disk once.
- Extra columns may share a heading, but a column that the command reads is refused if it appears twice.
- Only `moves` reads `pinned`, so only it refuses another value there, or a second such column. It also
  refuses a heading that differs from `pinned` only in case, invisible characters or unusual spaces
  around it, such as `Pinned`.

### Names
- A name, in a file or on the command line, is read and printed in its plain spelling. Invisible
  characters and the spaces around it are dropped, any kind of space inside it becomes an ordinary one,
  and accents are joined to their letters (NFC). Names with the same plain spelling are the same name.
- A control character that Unicode counts as white space, such as a tab, is a kind of space. Every other
  one (U+0000 to U+001F and U+007F to U+009F) is invisible.
- Two hosts, or two clusters, that differ only in case (by Unicode's simple case folding) are refused.
  Guests and sizes may differ that way. A guest, a mark, `--cluster` and `--size` need the exact case.

### Publishing an export
The fleet's folder may be a link, but a file in it can't be a link to somewhere outside it.

Write each export into a new folder. When all four files are complete, switch a link to it in one step:

    ln -s export-0107 next && mv -T next current

If the folder, or a link on the way to it, is switched or renamed during a run, the command answers for
the old folder or for the new one. If that happens just as it opens the files, it may instead print
nothing and give exit code 2, so run it again.

**Files that are rewritten or replaced one by one within a folder can't be known to belong together,**
so a run may mix old and new ones with no warning. Never write into a folder that is published, or that
a run may still be reading. Let the user who runs `stranded` list the folder, too: one that can't be
listed is checked only by its name, which three renames in the moment of opening could get past.

### Exit codes
The exit code is 1 for input that is malformed or contradicts itself (the message names the file and
line), 2 for a wrong command line, a file that can't be read as UTF-8 text or a fleet that is being
replaced, and 3 if the report can't be written. It's 4 if a plan falls short of `--want`: the plan is
still printed, and standard error says how many machines it reaches. A closed pipe, as with `| head`,
ends it quietly with 141.

## What is proved, and what is tested
These rules are proved for any four files that are accepted, even those that repeat an extra heading
(src/listing.stet and src/rows.stet have the definitions):
- Each listed host is in exactly one cluster, the one that its row names, with the sockets, disk and
  reserve of that row. There are no other hosts, and the sizes are exactly those listed.
- Each guest is charged once, to the host and the sockets that it names. Each mark reaches its host.
- No cell or heading holds a line break, so no row has swallowed another. No file stops inside a row,
  though one may still have lost whole rows.
- No row is passed over unless it's blank. No host, guest or size is listed twice, no guest or mark
  names a host or a socket that isn't there, and no guests exceed their host.
- No two hosts, and no two clusters, differ only in case.

These are proved for every host and size (src/rules.stet has the definitions):
- Used, reserved, sellable and stranded cores add up exactly to the total, and none is negative.
- The machines that a host is said to sell can all be placed on it at once. Each gets as many different
  sockets as its size says, memory on those same sockets, and its disk.
- No room is hidden: however they were placed, a host in service couldn't sell one machine more and
  keep its reserve.
- A host under maintenance sells nothing. A host that sells anything still has its reserve of each
  resource that the size uses. That is counted over the whole host, so the reserved cores and memory
  may be on different sockets.
- On a host in service, each stranded core gets the first reason that applies, with the machines placed
  as well as they can be. Memory, disk or the reserve is blamed only where it stops a machine that the
  earlier reasons allow. Under maintenance, every free core counts as policy.
- Every column of a total is the sum of what each host has alone, for one size. Free space on
  different hosts is never combined.
- The ranking has every cluster with its totals, never puts one with less to sell above one with
  more, and breaks ties by name.

It's proved that no plan has more moves than `--max-moves` (src/search.stet). The limit is blamed only
for a number of moves that wouldn't fit, and never once `--want` is met. A plan is found to fall short
just when its count of machines is below `--want`.

The next rules are checked on every run, for each step of a plan (src/plan.stet and src/safety.stet).
It's proved that a step that passes the checks keeps them. One that failed would end the run with no plan
printed.
- No guest moves twice or leaves its cluster, no pinned guest moves, and no host under maintenance
  gives or takes one.
- A guest fits its new host and sockets, and that host still has its reserve of each resource that
  the guest uses. No move costs any host a machine of the size.
- You can stop after any move: its count of machines is what the hosts can sell with the moves so far
  written into guests.csv.
- Each step makes the host that its guests leave sell more, and changes no other host's count.
- Every move is needed: without it, its step would gain nothing.

The proofs start from rows, as the csv library reads them, and stop at the counts. They don't show
that a run finishes, and an overflow is checked at run time. These are only tested:
- The work before the rows, which is reading the options, opening the right files, refusing a missing or
  repeated column, and turning cells such as `32+32` into numbers.
- That the four files come from one folder. Every command is run with two exports swapped before each
  of its file operations, and swapped back before each later one.
- Which guests are pinned, and which spellings are the same name. The rules above take both as given,
  so a guest whose pin wasn't read can move, and a host under two spellings can count twice.
- That valid input is accepted, and the message and exit code for input that isn't.
- The work after the counts, which is choosing the hosts and sizes to report on, the order of clusters in
  `hosts`, the opening lines and notes, a plan's step numbers, its table of sizes before and after, its
  messages and exit code, and printing each number in its column.
- That the search for a plan chooses the hosts, guests and sockets described above, keeps a guest's
  parts together or apart, stops when it should, and never proposes a step that fails a check.
- That a limited plan is the start of the full one, and has as many of its steps as fit. That the line
  about the limit is printed just when the full plan is longer, with the length of its next step.

All three reports, as tables and as CSV, are compared with a plain model that tries every placement,
on 170 small fleets. The built program is tested on 20,000 hosts.

Plans are compared with the same model on 400 small fleets, and 200 more plans are replayed through
`hosts` a move at a time. Another 200 fleets are planned at every limit and compared with the model and
the full plan, and 200 limited plans are replayed.

## Time and memory
A report on 200,000 hosts, 1.9 million guests and 8 sizes took 2 to 5 seconds and about 320 MB. A file that
repeats an extra heading is held twice while it's read.

A plan's memory grows with the number of guests. For 20,000 hosts in clusters of 100, a full plan took
about a second with 290,000 guests. It took 3 to 6 seconds and up to 1.0 GB with about 1.5 million guests,
and up to 8 seconds and 1.5 to 1.7 GB with 3.1 million.

**One very large cluster takes minutes to plan.** With all 20,000 hosts in one cluster, a plan took about a
minute with 290,000 guests, and over six minutes with 1.5 million.
