# Notes

## Rules that must always hold
1. An order that was accepted reaches a cook as it was last changed, unless it's canceled, whatever
   printers fail and even if the keeper is killed.
2. A ticket, a void or an add that may have printed before says that it's a possible repeat. This
   has two limits. If a damaged order is sent again with its changes, only its tickets are marked,
   so a void or an add can print again unmarked. And a damaged file that's mended by hand is
   believed, so an out-of-date backup can print a ticket again unmarked.
3. A cancellation reaches every printer that may have printed the ticket, an add or a copy.
4. No word is dropped, however narrow the paper.
5. An allergy note stays with its dish.
6. A station's tickets and adds only print at its own printer, or at a neighbor that has printed a
   notice.
7. A printer that failed gets no ticket or add until it passes a test print, and then it gets its
   own stations' work back.
8. No allergy note prints inexactly without the warning under it.
9. A damaged order never keeps another from printing, and every working printer names it before
   printing a ticket. For that order alone, this takes the place of rules 1, 3, 11 to 13 and 15.
10. Nothing that the keeper does changes or replaces a damaged order's file.
11. Once everything has printed, a station's ticket and adds, less its voids, each counted once,
    come to exactly its part of the uncanceled order, whatever printers fail and even if the keeper
    is killed.
12. A void, or else the order's cancellation, reaches every printer that may have printed what it
    takes off, after that slip.
13. A copy that was accepted reaches the station's cook, unless the order is canceled, whatever
    printers fail and even if the keeper is killed.
14. A reprint prints nothing for any other station.
15. A copy, with the voids and adds of later changes, comes to exactly the station's part of the
    order.
16. An order that was found damaged never prints again as a new, unmarked ticket.
17. Two lines of a note never share a row.

## Other rules
- Printers speak Epson's ESC/POS over TCP, with status polls, process ids and the command that
  clears the buffer.
- Orders arrive by a command on the keeper's machine. Anyone who may write to saved/socket can send
  one.
- An id or a name has 1 to 64 letters, digits, hyphens or underscores. An order can be up to 1 MiB,
  as the till wrote it.
- An id stays in use while its file is in saved/. Nothing removes the files in saved/closed/, and
  removing one by hand frees its id. So a till that restarts its numbers should add the date.
- The whole of saved/closed/ can be removed while the keeper runs. It makes the folder again when it
  next finishes an order. If it can't, then or at startup, it stops with exit code 1.
- On a disk that ignores case, as a Mac's does, an id is refused if it differs only in case from one
  that's in use.
- The same order can be sent again, and prints once. A different order with that id is refused, and
  so is one that has been canceled. If a till reuses an id and the dishes and table happen to match,
  it's told "already accepted", with exit code 0, and nothing prints.
- An order is refused whole for an unknown station, an unknown or repeated field, or a blank text.
  A text that would print as nothing is blank.
- A change has an order's checks and limit, and can be made to a finished order. It's refused for an
  unknown, canceled or damaged order, then for any number but the next, and then for a different
  table or an unknown station. Leaving the table out makes it different. A refusal changes nothing.
- The latest change can be sent again, and prints once. `order` still compares with the order as it
  was first sent.
- Dishes are alike if their station, name, allergy and notes are exactly equal. A change voids a
  fall in the total of like dishes, and adds a rise. Each is listed once, by its first appearance
  before the change for a void, and after it for an add.
- A ticket that has never been sent takes a change in, and lists the dishes as that file does, or
  doesn't print if none are left. Any other station that's affected, even a new one, gets a void, an
  add or both. Those are never rewritten or merged, and nor is a ticket that has been sent.
- An emptied ticket that a later change gives dishes again is an ordinary ticket, with the order's
  time and turn. If the order had finished in between, its turn is from when that was reopened.
- An add is routed, repeated and marked as a ticket is, and a void as a cancellation is. A void is
  owed to every printer that may have printed the station's ticket, an earlier add, or a copy that
  was asked for before its change.
- A station's slips for an order keep their sequence: ticket, void 1, add 1, void 2. Each waits
  until the one before is confirmed, which for a void means at a printer with the station's work.
- A reprint is refused for an unknown, canceled or damaged order, and then for a station with no
  dishes in it now. A refusal changes nothing. A finished order can be reprinted, any number of
  times.
- A copy lists the station's dishes as the order stood when the reprint was accepted, in the latest
  change's sequence. It names that change even if the station wasn't affected by it. It has the
  ticket's heading and the order's time, and is routed and laid out as a ticket is.
- A copy is always marked, with each printer that was sent the ticket, then an add, then a copy. Its
  own printers are owed the voids of later changes, and the cancellation.
- While the ticket or a copy is still to be confirmed, a reprint is accepted and adds nothing, even
  if the order has changed since. The voids and adds that follow bring it up to date.
- A copy waits until the station's earlier voids and adds are confirmed, and they don't print again.
  A later add waits for the copy. A later void doesn't, but it's owed again to any printer that's
  sent the copy and, once the copy is confirmed, wherever the station's work goes.
- Only a whole order can be canceled, which drops the voids, adds and copies that are still to
  print. A station's cancellation lists its ticket and then each add, if they were sent, voided or
  not. If none was sent, it prints nothing.
- In `status`, an emptied ticket has `nothing to print`. A void that's still to print is
  `waiting for` the printers that are owed it so far. Once the order is canceled, an add that was
  sent has the cancellation's state, as a ticket does, and a void or an add that was dropped has
  `canceled`.
- A ticket's `printed at` names each printer that has confirmed it or a copy, once, earliest first.
  A station that has only had adds gets that line once a copy is waiting or has been sent.
- A cancellation waits for a printer that's down, and meanwhile also prints wherever the station's
  work now goes. Every copy after the first is marked as a possible repeat.
- A printer names any damaged orders first. Then it prints notices, then cancellations and voids,
  and then tickets, adds and copies, oldest first. An add is as old as its change, a copy as the
  reprint that added it, and a void as its order. A finished order that's changed or reprinted
  counts as new again.
- An unfinished order is damaged if, at startup, its file is empty, cut short, garbled or holds
  another order. A field that the keeper doesn't know counts as garbled. A change that leaves a
  valid record, such as one letter of a dish, isn't noticed. A file that the system can't read at
  all stops `run` with exit code 1.
- Damage is only looked for at startup. If a file is damaged later, the keeper prints the order from
  memory, and writes the file anew at its next save.
- Each printer names the damaged orders once for each start, sorted as text, even those whose files
  have been removed since. It only prints that slip again if it failed during it. It isn't a notice,
  so a later test print neither withdraws it nor repeats it.
- A keeper that finds an order damaged leaves an empty file with its id in saved/damaged/. So does
  one that's asked about a finished order whose file is damaged. If it can't, `run` stops with exit
  code 1, or the request is refused with that error.
- That file lasts until an order with the id is next accepted as new, whatever its dishes, and even
  if the old one came back meanwhile. Each of its tickets then counts as sent to the station's own
  printer and each neighbor that kitchen.json now lists, so none takes a change in. If the keeper
  stops just as it accepts the order, the file may stay, and mark the id's next use too.
- Once a damaged file is removed, only `cancel` says that the order was damaged. To `change`,
  `reprint` and `status` there's no such order.
- If a damaged order had finished before, removing its file brings back the record from then, which
  lacks the changes since.
- Orders that older keepers saved still open. A copy that one left waiting lists the order as it
  stands at the upgrade. An older keeper takes the newer files for damaged ones.
- A damaged file that's mended by hand counts as damaged until the next start.
- A dish with an allergy note begins with `!!`, in case the paper runs out just after it. A whole
  ticket ends with `-- END --`. One that's cut short may lack a note or its warning, and prints
  again.
- In an allergy note or any other, each line after the first starts a row, as a wrapped one does. A
  line break is a line feed, a carriage return, or Unicode's line or paragraph separator. A blank
  line prints nothing, so the `-` or `!! ALLERGY:` goes before the first line that isn't blank. In a
  dish's name or a table, a line break prints as a space.
- A word that's wider than the paper goes on in the next row.
- Letters outside Western Europe's lose their accents. Other text that the printers lack, such as
  Chinese, is spelled as numbers, as in `[U+82B1]`. Invisible characters, such as a zero-width
  space, print as nothing, so two words or numbers with only that between them run together.
- An allergy note is inexact if it has a letter that the printers lack, or any character that's
  spelled as a number, even a rare dash or quote. Other curly quotes, dashes, spaces and fractions
  don't make it so. Nor do invisible characters, or an accent that's typed apart if the printers
  have the joined letter. Dish names, tables and other notes get no warning.
- Every printer makes a test print when the keeper starts, and a station waits for the result.
- A printer is polled every second, and before each slip. It has failed if it reports a fault, takes
  3 s to answer, or takes 15 s to confirm 24 rows. Low paper is only logged.
- A printer that keeps failing is tested less often, down to once a minute.
- A suitable neighbor is one that kitchen.json lists for the station, and that's working. If there's
  none, tickets wait.
- The unmarked slip is the first to be sent, but it can come out after its marked repeat in two
  cases. A printer may stop with it in the buffer, and be mended while it can't be reached. The test
  print that follows then tells the cook to check it. Or a void or a cancellation may go to two
  printers at once, and the first of them finish second.
- The first neighbor that's sent a station's notice keeps its work until it fails too, or the
  station's own printer is back. If it's working, it prints a second notice when the work leaves.
- Every test print ends with `Notices printed here earlier no longer apply.` Those that still apply
  print again after it.
- If the keeper can't save, it stops with exit code 1, since it could no longer mark repeats after a
  restart. While the disk stays full, each restart uses paper on test prints.
- If nobody reads the log, lines are dropped, and tickets go on printing.
- Two printers can't have the same address, but only the spelling is compared. A name and a number
  for one printer aren't noticed.
- kitchen.json is only read at startup. Work for a station or a printer that has been taken out of
  it waits, and shows in `status`, until that's put back. So does a copy that's asked for since.
