# Reviews

## 2027-01-07: the whole program, at 34b1230
Two small bugs were found, both in reading odd input. No count or plan was wrong on ordinary input.

### What was tried
- A separate model, written from the tickets, on 4,000 random fleets with up to 12 hosts of 1 to 6
  sockets. Every count of `hosts` agreed, and so did 12,000 plans (9,353 moves), with their exit codes
  and counts before and after, under mixes of `--want`, `--max-moves` and `--cluster`.
- About 120 odd headings, cells, numbers, options and paths: spellings of `pinned`, quotes, a BOM, CR,
  blank rows, a file joined to itself, and the edges of each N.
- Every cut inside a line of demo/crowded (all 507 refused), links, a named pipe, a fleet inside
  another's folder, a plan fed back as guests.csv, and a full or closed output.
- Hosts of 1,000 sockets with amounts of 4,294,967,295, and 18 full plans for 20,000 hosts in clusters
  of 100, with up to 1.7 million guests. The slowest took 3.6 s.

### Bugs, worst first
**1. An unseen control character lets a pinned guest move, or doubles a host.** This is rare input, but
the answer is wrong and the exit code is 0. README.md's "invisible characters" is taken here to include
control characters such as DEL (byte 0x7F), which print as nothing.
- Input: in a copy of demo/crowded, `sed -i '1s/pinned/pinned\x7f/' guests.csv`, then
  `moves . --size huge --csv`.
  - Right answer: exit code 1. README.md says that a heading that differs from `pinned` only in
    invisible characters is refused, as it is with U+200B.
  - It printed `1,gpu-1,20,81920,west,w1,w2,1,1`, which moves the pinned guest. 0x1F and NUL in the
    heading also leave it unpinned.
- Input: in a copy of demo, `printf 'e3\177,east,32+32,131072+131072,2000,10\n' >> hosts.csv`, then
  `sizes .`.
  - Right answer: exit code 1, for a host that is listed twice. README.md says that names that differ
    only in invisible characters are the same name.
  - It counted 8 hosts and 9 large machines, not 6: the copy is on sale while e3 is under maintenance.
    A cluster is split the same way. Only a table that lists the name shows a sign, as `e3�`.

**2. Two extra columns with the same heading stop every command.** Nothing wrong is printed.
- Input: in a copy of demo, `printf 'host,reason,note,note\ne3,firmware update,a,b\n' > maintenance.csv`,
  then `sizes .`.
- Right answer: the demo's usual report, since README.md says that extra columns are ignored.
- It gave exit code 1, with `maintenance.csv:1: two columns have the same name`.
- So does the header `host, reason, , `, though `host,reason,,` is accepted and NOTES.md says that
  spaces around a heading are dropped. So does `sizes` with two columns `pinned`, which it should ignore.

### For the owner to decide
README.md or NOTES.md names each of these gaps. Each was tried, and could hurt a user.
- **A limited plan can be empty with no word of why** (NOTES.md's open question). On 120 hosts of 1-core
  guests, the first step for a 64-core size had 35 moves, and the eighth had 12. `--max-moves 20` printed
  "The plan has 0 moves" and gave 0, just as for a fleet in which no move helps. Should standard error
  say that the limit ended the plan, and how many moves the next step needs?
- **A file cut exactly between rows oversells.** Without its last two guests, the demo offers 12 large
  machines, not 6. With maintenance.csv cut to its header, it offers 9, three of them on e3.
- **Another heading for `pinned` pins nothing.** With `pin`, demo/crowded's plan moves gpu-1. The only
  sign is "0 guests are pinned", which `--csv` leaves out. `is_pinned` and `pinned?` pin nothing either.
- **A look-alike letter doubles a host.** A second `е3`, with a Cyrillic `е`, is offered for three large
  machines while e3 is under maintenance.
- **The reserve may be unable to hold any guest.** Take the host `h,a,16+16,65536+65536,100,25`, the guest
  `g,h,0,1,65536,0` and the size `s,1,16,32768,10`. One machine is offered. Once it's sold, all the free
  cores are on socket 0 and all the free memory on socket 1. The owner has already accepted this rule.
- **One very large cluster takes minutes to plan.** With 1.5 million guests, 20,000 hosts took 388 s in
  one cluster (beside other runs), and 3.6 s in clusters of 100. 5,000 such hosts in one cluster took
  17 s. Memory reached 1.0 GB in clusters of 100, where README.md has "about 800 MB at most".
