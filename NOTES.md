# Notes

## Open questions
These were decided here, and the owner may want them otherwise.

- **What if a file is damaged while the keeper runs?** Damage is only looked for at startup. A
  running keeper has the whole order in memory, prints it, and writes the file anew at its next
  save. Leaving the file alone would keep a send or a cancellation off the disk, against rules 2 and
  3.
- **Is ORDERS MAY BE MISSING a notice?** No, each printer prints just one for each start. So it
  isn't printed again after a later test print, though a cook could take that test print to withdraw
  it.

## Rules that must always hold
1. An order that was accepted reaches a cook, unless it's canceled, whatever printers fail and
   even if the keeper is killed.
2. A ticket that may have printed before says that it's a possible repeat.
3. A cancellation reaches every printer that may have printed the ticket.
4. No word is dropped, however narrow the paper.
5. An allergy note stays with its dish.
6. A station's tickets only print at its own printer, or at a neighbor that has printed a notice.
7. A printer that failed gets no ticket until it passes a test print, and then it gets its own
   stations' tickets back.
8. No allergy note prints inexactly without the warning under it.
9. A damaged order never keeps another from printing, and every working printer names it before
   printing a ticket. For that order alone, this takes the place of rules 1 and 3.
10. Nothing that the keeper does changes or replaces a damaged order's file.

## Other rules
- Printers speak Epson's ESC/POS over TCP, with status polls, process ids and the command that
  clears the buffer.
- Orders arrive by a command on the keeper's machine. Anyone who may write to saved/socket can send
  one.
- An id or a name has 1 to 64 letters, digits, hyphens or underscores. An order can be up to 1 MiB,
  as the till wrote it.
- An id stays in use while its file is in saved/. Nothing removes the files in saved/closed/, and
  removing one by hand frees its id. So a till that restarts its numbers should add the date.
- The whole of saved/closed/ can be removed while the keeper runs. It makes the folder again when it
  next finishes an order. If it can't, then or at startup, it stops with exit code 1.
- On a disk that ignores case, as a Mac's does, an id is refused if it differs only in case from one
  that's in use.
- The same order can be sent again, and prints once. A different order with that id is refused, and
  so is one that has been canceled. If a till reuses an id and the dishes and table happen to match,
  it's told "already accepted", with exit code 0, and nothing prints.
- An order is refused whole for an unknown station, an unknown or repeated field, or a blank text.
  A text that would print as nothing is blank.
- Only a whole order can be canceled. If a ticket was never sent, its cancellation prints nothing.
- A cancellation waits for a printer that's down, and meanwhile also prints wherever the station's
  work now goes. Every copy after the first is marked as a possible repeat.
- A printer names any damaged orders first. Then it prints notices, then cancellations, and then
  tickets, oldest first.
- An unfinished order is damaged if, at startup, its file is empty, cut short, garbled or holds
  another order. A field that the keeper doesn't know counts as garbled. A change that leaves a
  valid record, such as one letter of a dish, isn't noticed. A file that the system can't read at
  all stops `run` with exit code 1.
- Each printer names the damaged orders once for each start, sorted as text, even those whose files
  have been removed since. It only prints that slip again if it failed during it.
- A damaged file that's mended by hand counts as damaged until the next start.
- A dish with an allergy note begins with `!!`, in case the paper runs out just after it. A whole
  ticket ends with `-- END --`. One that's cut short may lack a note or its warning, and prints
  again.
- A word that's wider than the paper goes on in the next row.
- Letters outside Western Europe's lose their accents. Other text that the printers lack, such as
  Chinese, is spelled as numbers, as in `[U+82B1]`. Invisible characters, such as a zero-width
  space, print as nothing, so two words or numbers with only that between them run together.
- An allergy note is inexact if it has a letter that the printers lack, or any character that's
  spelled as a number, even a rare dash or quote. Other curly quotes, dashes, spaces and fractions
  don't make it so. Nor do invisible characters, or an accent that's typed apart if the printers
  have the joined letter. Dish names, tables and other notes get no warning.
- Every printer makes a test print when the keeper starts, and a station waits for the result.
- A printer is polled every second, and before each slip. It has failed if it reports a fault, takes
  3 s to answer, or takes 15 s to confirm 24 rows. Low paper is only logged.
- A printer that keeps failing is tested less often, down to once a minute.
- A suitable neighbor is one that kitchen.json lists for the station, and that's working. If there's
  none, tickets wait.
- An original can print late in one case: its printer stops with it in the buffer, and is mended
  while it can't be reached. The copy at the neighbor is marked, but the original then comes out
  second, unmarked. The test print that follows tells the cook to check it.
- A neighbor keeps a station's work until it fails too, or the station's own printer is back. If
  it's working, it prints a second notice when the work leaves.
- Every test print ends with `Notices printed here earlier no longer apply.` Those that still apply
  print again after it.
- If the keeper can't save, it stops with exit code 1, since it could no longer mark repeats after a
  restart. While the disk stays full, each restart uses paper on test prints.
- If nobody reads the log, lines are dropped, and tickets go on printing.
- Two printers can't have the same address, but only the spelling is compared. A name and a number
  for one printer aren't noticed.
- kitchen.json is only read at startup. Work for a station or a printer that has been taken out of
  it waits, and shows in `status`, until that's put back.
