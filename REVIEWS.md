# Reviews

## 2027-01-07, at 4771d20
**No bug found.** The built program was tried against pretend printers, on real sockets:

- Eleven shifts of 150 s, each with three tills that ordered, changed, reprinted and canceled at
  once, and about 2,000 slips. Printers ran out, jammed, slowed, fell silent and lost power, and the
  keeper was killed. The paper added up, no slip printed twice unmarked, and each void and
  cancellation followed what it took off.
- Odd JSON, ids that look like options, and every Unicode character through a restart.
- Orders of 1 MiB, one with 30 changes as large (a record of 125 MB), and the largest quantities,
  through restarts. No step took over about 2 s.
- Mistakes in kitchen.json, time zones, long and linked paths, signals, a second keeper and damaged
  files.

### For the owner to decide
NOTES.md allows each of these, except as item 5 says, but they could hurt. Each was seen. The worst
is first.

1. **A reprint can end by taking off a dish that's wanted,** since voids follow the copy and adds
   don't. In each case, everything had printed before `reprint ID grill`:

   | Ordered, and then changed to | The reprint prints | Wanted |
   |-|-|-|
   | Steak and Burger; Steak; Steak and Burger | Steak and Burger, then `VOID` Burger | both |
   | 1 Burger; 3 Burger; 2 Burger | 1 Burger, then `VOID` 1 Burger | 2 Burger |
   | Satay; Satay with the allergy `peanuts` | plain Satay, then `VOID` Satay | the safe Satay |

   The slips are marked as repeats, but neither they nor the command's answer say that there are
   adds too. A cook who has lost the lot and goes by the reprint makes too little, and in the last
   case never sees the allergy. A station whose only slip was an add can't get it again at all:
   `order ID has no ticket for grill`. Should adds follow the copy too, or the copy say that there
   are some?
2. **Removing a damaged file can bring back an older order, with no warning.** A Satay printed, and
   a change that gave it an allergy was accepted while the printers were down. Its file in
   saved/open/ was then cut short. The printers named the order at the restart. But once the file
   was removed, as README.md says to, `status` had only `printed at grill`, and `reprint` printed
   the plain Satay with no void.
3. **A till that reuses an id can lose an order.** After order 1, a Burger for table 7, had printed,
   another just like it got `order 1 was already accepted` and exit code 0, and nothing printed.
4. **Some text changes with no warning.** The note `không bơ` (no butter) printed as `không bo`, and
   `1`, a zero-width space and `2 oz` as `12 oz`. A saved allergy that was altered on the disk, from
   `nuts` to `oats`, printed as `oats`.
5. **An unmarked slip can come out after its marked repeat.** The grill stopped with a ticket in its
   buffer, and lost its connection. The ticket printed at the fryer, and was canceled there. Mended
   while still out of reach, the grill printed the ticket unmarked, and the cancellation only once
   it was reached again. NOTES.md calls that the one case. But a void or a cancellation can go to
   two printers at once, and in the shifts the unmarked one sometimes finished second, at a printer
   that was slow or had just run out.
6. **Work for a station that has left kitchen.json never ends.** `reprint` was accepted with exit
   code 0, and nothing printed. Canceling the order printed `CANCEL`, but `status` went on showing
   `cancellation waiting for the station's printer`.
