# Notes

## Open questions about the spec
None.

## Rules that must always hold
1. For any one size, a host's used, reserved, sellable and stranded cores add up exactly to its
   total, and each stranded core has exactly one reason.
2. A host is said to sell exactly as many machines as really fit on it together, each with its memory
   on the same sockets as its cores. Free space on different hosts is never combined, and nothing is
   sold out of the reserve or on a host under maintenance.
3. Counts for different sizes are alternatives, and are never added together.
4. A cluster with more to sell never ranks below one with less.
5. Input that is malformed or contradicts itself is refused, and never turned into a report. That
   includes a row that runs past its line, and so could swallow another, and a file that stops inside
   a row.
6. Each host is in exactly one cluster, each guest is charged once to the host and sockets that it
   names, and each mark reaches its host.
7. A slip in case or an invisible character never doubles a host, splits a cluster or unpins a guest.
8. A report or a plan never mixes the files of two folders.
9. A plan can be stopped after any move. With the moves so far written into guests.csv, the fleet is
   accepted, and the reports show exactly that row's count of machines.
10. No move touches a pinned guest or a host under maintenance, leaves its cluster, takes from a
    reserve, or costs any host a machine of the size that is planned for.
11. Every move is needed: without it, its step would gain nothing.
12. A limited plan is the first rows of the full plan, unchanged, and never more of them than
    `--max-moves`. The limit is reported exactly when it left a step out.

## Other rules
### Counting
- The reserve is taken first from cores that couldn't be sold anyway. Only cores that are free count
  as reserved, so a host whose guests reach into its reserve shows less than its percentage. Other
  hosts don't keep more to make up for it.
- A reserve holds back only what would use it. So a size that needs no disk can be sold on a host that
  is short of its reserve of disk, and a guest whose total of a resource is 0 may move to a host that
  is short of that resource.
- A maintenance mark has no dates: it applies as long as it is in the file. A host may have several.

### Reading
- An overcommitted host is refused. An operator who overcommits lists the cores that may be handed out.
- sizes.csv must list at least one size. An empty file is refused for having no header.
- Case is compared on plain spellings, a letter at a time. So `ß` and `ss` are different names, and so
  are `İ` and `i`. A host and a cluster may have the same name, in any case.
- Around a heading, or a cell that isn't a name, only ASCII spaces are dropped.
- A lone CR is a line break, so it's refused in a quoted cell too.
- `pinned` is compared exactly, so `moves` refuses `Yes`. It does so in any cluster, even with
  `--cluster`.
- A file that links outside the fleet's folder gives exit code 2, and so does one that was cut inside a
  character, since it isn't UTF-8.
- Only the first problem is reported. All four files are opened before any is read, so a missing one
  comes before one that isn't UTF-8. Within a file, a missing last line ending comes first, and a
  heading that is nearly `pinned` comes after a missing column and before any row. An unknown `--size`
  comes before an unknown `--cluster`.

### Printing
- Clusters that tie are ranked by name in byte order. Hosts are listed cluster by cluster, and both
  they and the sizes keep the order of their files.
- With `--cluster`, the opening count of free cores covers only that cluster. So do a plan's counts of
  each size, and its count of pinned guests, which includes those on hosts under maintenance.
- A mark's reason isn't a name, so in CSV it keeps its control characters.
- `--help` prints the help as soon as it's reached, so it isn't refused for being given twice.

### Plans
- A plan takes hosts with no stranded cores too, last. A host that has gained may be taken again.
- A step is never cut short, so a plan may pass `--want`.
- A plan that can't be written gives exit code 3, even if it also falls short of `--want`.
- The line about `--max-moves` comes after the plan, even one that can't be written. A closed pipe ends
  the run before it. Neither that line nor the one about `--want` has commas in its numbers.
