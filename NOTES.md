# Notes

## Open questions about the spec
None.

## Rules that must always hold
1. For any one size, a host's used, reserved, sellable and stranded cores add up exactly to its
   total, and each stranded core has exactly one reason.
2. Every machine that is called sellable really fits, along with the others: on one host, with its
   memory on the same sockets as its cores. Free space on different hosts is never combined.
3. Nothing is sold out of the reserve, or on a host under maintenance.
4. No room is hidden: a host could not sell one machine more than is reported.
5. Counts for different sizes are alternatives, and are never added together.
6. A cluster with more to sell never ranks below one with less.
7. Input that is malformed or contradicts itself is refused, and never turned into a report.
8. Each host is in exactly one cluster, each guest is charged once to the host and sockets that it
   names, and each mark reaches its host.
9. A row is one line. No guest, mark, host or size is ever swallowed by another row.
10. A file that stops inside a row never gives a report.
11. No two hosts, and no two clusters, have names that differ only in case.
12. A plan can be stopped after any move. With the moves so far written into guests.csv, the fleet is
    accepted, and the reports show exactly that row's count of machines.
13. No move touches a pinned guest or a host under maintenance, leaves its cluster, takes from a
    reserve, or costs any host a machine of the size that is planned for.
14. Every move is needed: without it, its step would gain nothing.
15. A plan never has more moves than `--max-moves`.
16. A limited plan's rows are the first rows of the plan without the limit, unchanged.
17. A report or a plan never mixes the files of two folders.
18. An invisible character never doubles a host, splits a cluster or unpins a guest.
19. The limit is reported exactly when it left a step out.

## Other rules
- The reserve is a percentage of each whole host, wherever it's left on the sockets. So after the sales,
  its cores may be on one socket and its memory on another. A host whose guests reach into its reserve
  is pointed out, but other hosts don't keep more to make up for it.
- The reserve is taken first from cores that couldn't be sold anyway. Only cores that are free count
  as reserved, so a host whose guests reach into its reserve shows less than its percentage.
- A stranded core is blamed on the first reason that applies, in the order fragmentation, memory, disk
  and policy. On a host under maintenance, every free core counts as policy, and none as reserve.
- An overcommitted host is refused. An operator who overcommits lists the cores that may be handed out.
- A file that links outside the fleet's folder, or isn't UTF-8, gives 2, even if it's so because it was
  cut inside a character. A closed pipe gives 141.
- All four files are opened before any is read, so a missing one is reported before one that isn't UTF-8.
- `--help` prints the help as soon as it's reached, so it isn't refused for being given twice.
- A lone CR is a line break, so it's refused in a quoted cell too.
- A size that needs no disk can be sold on a host whose disk is full or short of its reserve.
- A maintenance mark has no dates: it applies as long as it is in the file. A host may have several.
- Clusters that tie are ranked by name, in byte order. Hosts are listed cluster by cluster, and both
  they and the sizes keep the order of their files.
- A name, in a file or on the command line, is read in its plain spelling:
  invisible characters and any spaces around it are dropped, any kind of space inside it becomes an
  ordinary one, and accents are joined to their letters (NFC).
- Case is compared on plain spellings, a letter at a time. So `ß` and `ss` are different names, and so
  are `İ` and `i`. A host and a cluster may have the same name, in any case.
- Around any other cell, or a heading, only ASCII spaces are dropped.
- A host, guest or size that is listed twice is refused, and so is a guest or a mark on an unknown
  host. Only the first problem is reported, but a missing last line ending comes before any other
  problem in its file. An empty file is refused for having no header.
- sizes.csv must list at least one size. The other files may have just a header.
- With `--cluster`, the opening count of free cores covers only that cluster. So do a plan's count of
  pinned guests and its counts of each size, but a bad `pinned` cell is refused in any cluster.
- CSV output has no opening lines, and holds names in their plain spelling, with nothing escaped for
  a spreadsheet. A mark's reason isn't a name, so in CSV it keeps its control characters.
- `pinned` is exactly `yes`, `no` or nothing, so `Yes` is refused by `moves`. Pinned guests on a host
  under maintenance are counted too.
- `moves` refuses a heading of guests.csv that is `pinned` only in its plain spelling and ignoring case.
  That comes after a missing column, and before any problem in a row.
- A guest uses a resource if its total of it is above 0. So one with no disk may move to a host that is
  short of its reserve of disk.
- A plan takes hosts with no stranded cores too, last. A host that has gained may be taken again.
- A step is never cut short, so a plan may pass `--want`, or stop below `--max-moves`. Without `--want`,
  a plan never gives 4, and a plan that can't be written gives 3 even if it also falls short.
- The line about `--max-moves` comes after the plan, even one that can't be written. A closed pipe ends
  the run before it.
