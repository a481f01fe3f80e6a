# Notes

## Rules that must always hold
1. An order that was accepted reaches a cook as it was last changed, unless it's canceled, whatever
   printers fail and even if the keeper is killed.
2. A ticket, a void or an add that may have printed before says that it's a possible repeat. This
   has two limits. If a damaged order is sent again with its changes, only its tickets are marked,
   so a void or an add can print again unmarked. And a damaged file that's mended by hand is
   believed, so an out-of-date backup can print a ticket again unmarked.
3. A cancellation reaches every printer that may have printed the ticket, an add or a copy.
4. No word is dropped, however narrow the paper.
5. An allergy note stays with its dish.
6. A station's tickets and adds only print at its own printer, or at a neighbor that has printed a
   notice.
7. A printer that failed gets no ticket or add until it passes a test print, and then it gets its
   own stations' work back.
8. No allergy note prints inexactly without the warning under it.
9. A damaged order never keeps another from printing, and every working printer names it before
   printing a ticket. For that order alone, this takes the place of rules 1, 3, 11 to 13 and 15.
10. Nothing that the keeper does changes or replaces a damaged order's file.
11. Once everything has printed, a station's ticket and adds, less its voids, each counted once,
    come to exactly its part of the uncanceled order, whatever printers fail and even if the keeper
    is killed.
12. A void, or else the order's cancellation, reaches every printer that may have printed what it
    takes off, after that slip.
13. A copy that was accepted reaches the station's cook, unless the order is canceled, whatever
    printers fail and even if the keeper is killed.
14. A reprint prints nothing for any other station.
15. A copy, with the voids and adds of later changes, comes to exactly the station's part of the
    order.
16. An order that was found damaged never prints again as a new, unmarked ticket.
17. Two lines of a note never share a row.

## Other rules
These are the ones that neither SPEC.md nor README.md gives.

### Orders
- Anyone on the keeper's machine who may write to saved/socket can send an order.
- An id or a name has 1 to 64 letters, digits, hyphens or underscores. An order or a change can be
  up to 1 MiB, as the till wrote it. It's refused whole for an unknown station, an unknown or
  repeated field, or a text that would print as nothing.
- An id stays in use while its file is in saved/, so a till that restarts its numbers should add the
  date. `order` compares with the order as it was first sent. If they match, it says "already
  accepted", exits with 0 and prints no ticket. If they don't, or that was canceled, it refuses. On
  a disk that ignores case, it also refuses an id that differs only in case from one in use.
- Nothing removes the files in saved/closed/. Removing one frees its id, and the whole folder can be
  removed while the keeper runs.
- A finished order can be changed, reprinted or canceled, but an unknown, canceled or damaged one
  can't be changed or reprinted. After that, a change is refused for any number but the next, and
  then for a different or omitted table or an unknown station. A reprint is refused for a station
  with no dishes in the order now. A refusal changes nothing.

### Changes, copies and cancellations
- Dishes are alike if their station, name, allergy and notes are exactly equal. A change voids a
  fall in the total of like dishes, and adds a rise, even at a station that's new to the order. Each
  is listed once, by its first appearance before the change for a void, and after it for an add. No
  void, add or sent ticket is rewritten or merged.
- A ticket that takes a change in lists the dishes as that file does, or doesn't print if none are
  left. If a later change gives it dishes again, it's an ordinary ticket, with the order's time and
  turn.
- A station's slips for an order keep their sequence: ticket, void 1, add 1, void 2. Each waits
  until the one before is confirmed, which for a void means at a printer with the station's work. An
  add or a copy is routed, laid out and repeated as a ticket is, and a void as a cancellation is. A
  void is owed to every printer that may have printed the ticket, an earlier add, or a copy that was
  asked for before its change.
- A copy has the ticket's heading and the order's time. It lists the dishes as they were when it was
  asked for, in the latest change's sequence, and names that change even if the station wasn't
  affected. Its mark names each printer that was sent the ticket, then an add, then a copy. None is
  added while the ticket or a copy is still to be confirmed, even if the order has changed since.
- The voids and adds before a copy don't print again. A later add waits for the copy. A later void
  doesn't, but it's owed again to any printer that's sent the copy and, once the copy is confirmed,
  wherever the station's work goes.
- A station's cancellation lists its ticket and then each add, if they were sent, voided or not. If
  none was sent, it prints nothing. Every send after the first is marked as a possible repeat.

### Printers
- A printer has to support status polls, process ids and the command that clears its buffer, over
  TCP. It's polled every second, and before each slip. It has failed if it reports a fault, takes
  3 s to answer, or takes 15 s to confirm 24 rows. Low paper is only logged.
- Every printer makes a test print when the keeper starts, and a station waits for the result. One
  that keeps failing is tested less often, down to once a minute. A test print ends with
  `Notices printed here earlier no longer apply.` Those that still apply print again after it.
- If none of a station's listed neighbors is working, its tickets wait. The first that's sent its
  notice keeps the work until it fails too, or the station's own printer is back. If it's working,
  it prints a second notice when the work leaves.
- A printer names any damaged orders first. Then it prints notices, then cancellations and voids,
  and then tickets, adds and copies, oldest first. An add is as old as its change, a copy as the
  reprint that added it, and a void as its order. A finished order that's changed or reprinted
  counts as new again.
- The unmarked slip is the first to be sent, but it can come out after its marked repeat in two
  cases. A printer may stop with it in the buffer, and be mended while it can't be reached. The test
  print that follows then tells the cook to check it. Or a void or a cancellation may go to two
  printers at once, and the first of them finish second.
- kitchen.json is only read at startup. Work for a station or a printer that has been taken out of
  it, even a copy that's asked for since, waits and shows in `status` until that's put back. Two
  printers can't have the same address, but only the spelling is compared.

### The paper
- A dish with an allergy note begins with `!!`, and a whole ticket ends with `-- END --`. One that's
  cut short may lack a note or its warning, and prints again. A word that's wider than the paper
  goes on in the next row.
- In any note, each line after the first starts a row, as a wrapped one does. A line break is a line
  feed, a carriage return, or Unicode's line or paragraph separator. A blank line prints nothing, so
  the `-` or `!! ALLERGY:` goes before the first line that isn't blank. In a dish's name or a table,
  a line break prints as a space.
- Letters that the printers lack lose their accents, and other text, such as Chinese, is spelled as
  numbers, as in `[U+82B1]`. Either makes an allergy note inexact, even for a rare dash or quote.
  Other curly quotes, dashes, spaces and fractions don't, and nor does an accent that's typed apart
  if the printers have the joined letter. Dish names, tables and other notes get no warning.
- An invisible character prints as nothing, with no warning, so two words or numbers with only that
  between them run together.

### Status
- A ticket's `printed at` names each printer that has confirmed it or a copy, once, earliest first.
  The line ends with `waiting to print again` while a copy waits, and a station that has only had
  adds gets it once a copy is waiting or has been sent. An emptied ticket has `nothing to print`.
- A void that's still to print is `waiting for` the printers that are owed it so far. Once the order
  is canceled, a ticket or an add that was sent has the cancellation's state, and a void or an add
  that was dropped has `canceled`.

### The disk and the log
- An unfinished order is damaged if, at startup, its file is empty, cut short, garbled, holds
  another order or has a field that the keeper doesn't know. So an older keeper takes a newer one's
  files for damaged. A change that leaves a valid record, such as one letter of a dish, isn't
  noticed. If a file is damaged after startup, the order prints from memory, and is written anew at
  its next save.
- Each printer names the damaged orders once for each start, sorted as text, even those whose files
  have been removed since. It only prints that slip again if it failed during it, and a later test
  print neither withdraws it nor repeats it.
- A keeper leaves a tombstone, which is an empty file in saved/damaged/, for each order that it
  finds damaged at startup, and for a damaged finished one that it's asked about. Once the damaged
  file is removed, only `cancel` tells of it. To `change`, `reprint` and `status` there's no such
  order.
- A tombstone lasts until an order with its id is next accepted as new, whatever its dishes, and
  even if the old one came back meanwhile. That order's tickets count as sent to the printers that
  kitchen.json now lists, so none takes a change in. If the keeper stops just as it accepts the
  order, the tombstone may stay, and mark the id's next use too.
- Orders that older keepers saved still open. A copy that one left waiting lists the order as it
  stands at the upgrade.
- `run` stops with exit code 1 if it can't save, can't make saved/closed/ at startup or when it next
  finishes an order, or at startup can't read an unfinished order's file at all or leave a
  tombstone. If a request can't leave one, it's refused with that error. While the disk stays full,
  each restart uses paper on test prints.
- If nobody reads the log, lines are dropped, and tickets go on printing.
