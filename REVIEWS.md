# Reviews

## 2027-01-07: the whole program, at 34b1230
Two small bugs were found, both in reading odd input. No count or plan was wrong on ordinary input.

### What was tried
- A separate model, written from the tickets, on 4,000 random fleets with up to 12 hosts of 1 to 6
  sockets. Every count of `hosts` agreed, and so did 12,000 plans (9,353 moves), with their exit codes
  and counts before and after, under mixes of `--want`, `--max-moves` and `--cluster`.
- About 120 odd headings, cells, numbers, options and paths: spellings of `pinned`, quotes, a BOM, CR,
  blank rows, a file joined to itself, and the edges of each N.
- Every cut inside a line of demo/crowded (all 507 refused), links, a named pipe, a fleet inside
  another's folder, a plan fed back as guests.csv, and a full or closed output.
- Hosts of 1,000 sockets with amounts of 4,294,967,295, and 18 full plans for 20,000 hosts in clusters
  of 100, with up to 1.7 million guests. The slowest took 3.6 s.

### Bugs, worst first
**1. An unseen control character lets a pinned guest move, or doubles a host.** This is rare input, but
the answer is wrong and the exit code is 0. README.md's "invisible characters" is taken here to include
control characters such as DEL (byte 0x7F), which print as nothing.
- Input: in a copy of demo/crowded, `sed -i '1s/pinned/pinned\x7f/' guests.csv`, then
  `moves . --size huge --csv`.
  - Right answer: exit code 1. README.md says that a heading that differs from `pinned` only in
    invisible characters is refused, as it is with U+200B.
  - It printed `1,gpu-1,20,81920,west,w1,w2,1,1`, which moves the pinned guest. 0x1F and NUL in the
    heading also leave it unpinned.
- Input: in a copy of demo, `printf 'e3\177,east,32+32,131072+131072,2000,10\n' >> hosts.csv`, then
  `sizes .`.
  - Right answer: exit code 1, for a host that is listed twice. README.md says that names that differ
    only in invisible characters are the same name.
  - It counted 8 hosts and 9 large machines, not 6: the copy is on sale while e3 is under maintenance.
    A cluster is split the same way. Only a table that lists the name shows a sign, as `e3�`.

**2. Two extra columns with the same heading stop every command.** Nothing wrong is printed.
- Input: in a copy of demo, `printf 'host,reason,note,note\ne3,firmware update,a,b\n' > maintenance.csv`,
  then `sizes .`.
- Right answer: the demo's usual report, since README.md says that extra columns are ignored.
- It gave exit code 1, with `maintenance.csv:1: two columns have the same name`.
- So does the header `host, reason, , `, though `host,reason,,` is accepted and NOTES.md says that
  spaces around a heading are dropped. So does `sizes` with two columns `pinned`, which it should ignore.

### For the owner to decide
README.md or NOTES.md names each of these gaps. Each was tried, and could hurt a user.
- **A limited plan can be empty with no word of why** (NOTES.md's open question). On 120 hosts of 1-core
  guests, the first step for a 64-core size had 35 moves, and the eighth had 12. `--max-moves 20` printed
  "The plan has 0 moves" and gave 0, just as for a fleet in which no move helps. Should standard error
  say that the limit ended the plan, and how many moves the next step needs?
- **A file cut exactly between rows oversells.** Without its last two guests, the demo offers 12 large
  machines, not 6. With maintenance.csv cut to its header, it offers 9, three of them on e3.
- **Another heading for `pinned` pins nothing.** With `pin`, demo/crowded's plan moves gpu-1. The only
  sign is "0 guests are pinned", which `--csv` leaves out. `is_pinned` and `pinned?` pin nothing either.
- **A look-alike letter doubles a host.** A second `е3`, with a Cyrillic `е`, is offered for three large
  machines while e3 is under maintenance.
- **The reserve may be unable to hold any guest.** Take the host `h,a,16+16,65536+65536,100,25`, the guest
  `g,h,0,1,65536,0` and the size `s,1,16,32768,10`. One machine is offered. Once it's sold, all the free
  cores are on socket 0 and all the free memory on socket 1. The owner has already accepted this rule.
- **One very large cluster takes minutes to plan.** With 1.5 million guests, 20,000 hosts took 388 s in
  one cluster (beside other runs), and 3.6 s in clusters of 100. 5,000 such hosts in one cluster took
  17 s. Memory reached 1.0 GB in clusters of 100, where README.md has "about 800 MB at most".

## 2027-01-07: a second look, where the first didn't, at 12e133a
One bug was found, when the fleet is replaced during a run. No count or plan was found wrong on files
that stayed still. The code hasn't changed, so the two bugs above are still open.

### What was tried
- `sizes` and `clusters` against a separate model that tries every placement, on 1,500 random fleets, with
  the ranks, the opening counts and the notes on short reserves. Each command's table matched its CSV.
- Each of those fleets again as a messy export: shuffled and extra columns, quotes, padding, a BOM, mixed
  line endings, blank rows and decomposed accents. No byte of any report or plan changed.
- Names that look like headings or numbers, extra columns named like real ones, short and long rows, stray
  quotes, Unicode line separators, terminal escapes, spreadsheet number formats and repeated options.
- 16 odd folder names, `..` through a link, links within the folder, a slow non-blocking output pipe, and
  a folder or its link replaced during a run.
- On 20,000 hosts in clusters of 100, full plans took at most 7.9 s, with up to 3.1 million guests (1.5 GB),
  8 sockets, non-ASCII names or 808 sizes. `sizes` read a guests.csv of 2.7 GB in 10 s.

### Bugs, worst first
**1. A fleet that is replaced during a run gives a report of neither the old fleet nor the new one.** It
can oversell, with exit code 0 and no warning. README.md allows the folder to be a link, and switching a
link in one step is the usual safe way to publish a new export.
- Input: `a` is the demo, with e3 under maintenance. In `b`, e3 is back in service and nearly full. The
  named pipe only makes the timing certain.

      cp -r demo a; cp -r demo b; ln -s a current
      echo host,reason > b/maintenance.csv
      echo new-1,e3,0+1,24+24,98304+98304,500 >> b/guests.csv
      mv a/guests.csv a/rows; mkfifo a/guests.csv
      (exec > a/guests.csv; ln -sfn b current; cat a/rows) &
      stranded hosts current --size large

- Right answer: the report for `a`, the report for `b`, or a refusal. In both fleets, e3 sells no large
  machine and the total is 6. NOTES.md's rules 2 and 3 say that what is sold really fits, and isn't on a
  host under maintenance.
- It offered 3 large machines on e3, and 9 in all: `a`'s guests with `b`'s marks. Renaming `b` into the
  place of `a` does the same.
- It needs no pipe, but the window is short. With ordinary files, 20,000 more hosts and 1.3 million guests,
  and the link switched at random in a run's first 50 ms, 45 of 60 runs of `sizes` gave 9.

### For the owner to decide
Each was tried, and could hurt a user. NOTES.md names the first four.
- **A guest's name can be a formula or a terminal command in `--csv`.** With demo/crowded's db-1 renamed
  `=1+1`, or given an ESC sequence, the plan holds it unescaped. That matters if customers name their guests
  and operators open plans in a spreadsheet.
- **A plan may not spell a guest as guests.csv does.** `db`, U+200C, `-1` is printed as `db-1`, so a script
  that migrates by exact name wouldn't find it. U+200C is ordinary in Persian.
- **Two guests with one name stop every command,** even on different hosts, as when two customers each have
  a `web-1`. README.md could say to export a unique id as `guest`.
- **`clusters --csv` gives no sign that a reserve is already used.** With the guest `x,w2,0+1,24+24,1+1,1`
  added to the demo, west has half of its reserved cores and still ranks first. Only the table warns.
- **A repeated option silently replaces the earlier one.** `hosts demo --cluster east --cluster west` shows
  only west, and `--max-moves 1 --max-moves 5` plans 2 moves for demo/crowded. Should it give exit code 2?
- **A tab inside a name isn't taken as a kind of space.** `us east` with a tab and with a space are ranked as
  two clusters. This belongs with the first review's bug 1.
