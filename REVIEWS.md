# Reviews

## 2027-01-07, at 4771d20
**No bug found.** The built program was tried against pretend printers, on real sockets:

- Eleven shifts of 150 s, each with three tills that ordered, changed, reprinted and canceled at
  once, and about 2,000 slips. Printers ran out, jammed, slowed, fell silent and lost power, and the
  keeper was killed. The paper added up, no slip printed twice unmarked, and each void and
  cancellation followed what it took off.
- Odd JSON, ids that look like options, and every Unicode character through a restart.
- Orders of 1 MiB, one with 30 changes as large (a record of 125 MB), and the largest quantities,
  through restarts. No step took over about 2 s.
- Mistakes in kitchen.json, time zones, long and linked paths, signals, a second keeper and damaged
  files.

### For the owner to decide
NOTES.md allows each of these, except as item 5 says, but they could hurt. Each was seen. The worst
is first.

1. **A reprint can end by taking off a dish that's wanted,** since voids follow the copy and adds
   don't. In each case, everything had printed before `reprint ID grill`:

   | Ordered, and then changed to | The reprint prints | Wanted |
   |-|-|-|
   | Steak and Burger; Steak; Steak and Burger | Steak and Burger, then `VOID` Burger | both |
   | 1 Burger; 3 Burger; 2 Burger | 1 Burger, then `VOID` 1 Burger | 2 Burger |
   | Satay; Satay with the allergy `peanuts` | plain Satay, then `VOID` Satay | the safe Satay |

   The slips are marked as repeats, but neither they nor the command's answer say that there are
   adds too. A cook who has lost the lot and goes by the reprint makes too little, and in the last
   case never sees the allergy. A station whose only slip was an add can't get it again at all:
   `order ID has no ticket for grill`. Should adds follow the copy too, or the copy say that there
   are some?
2. **Removing a damaged file can bring back an older order, with no warning.** A Satay printed, and
   a change that gave it an allergy was accepted while the printers were down. Its file in
   saved/open/ was then cut short. The printers named the order at the restart. But once the file
   was removed, as README.md says to, `status` had only `printed at grill`, and `reprint` printed
   the plain Satay with no void.
3. **A till that reuses an id can lose an order.** After order 1, a Burger for table 7, had printed,
   another just like it got `order 1 was already accepted` and exit code 0, and nothing printed.
4. **Some text changes with no warning.** The note `không bơ` (no butter) printed as `không bo`, and
   `1`, a zero-width space and `2 oz` as `12 oz`. A saved allergy that was altered on the disk, from
   `nuts` to `oats`, printed as `oats`.
5. **An unmarked slip can come out after its marked repeat.** The grill stopped with a ticket in its
   buffer, and lost its connection. The ticket printed at the fryer, and was canceled there. Mended
   while still out of reach, the grill printed the ticket unmarked, and the cancellation only once
   it was reached again. NOTES.md calls that the one case. But a void or a cancellation can go to
   two printers at once, and in the shifts the unmarked one sometimes finished second, at a printer
   that was slow or had just run out.
6. **Work for a station that has left kitchen.json never ends.** `reprint` was accepted with exit
   code 0, and nothing printed. Canceling the order printed `CANCEL`, but `status` went on showing
   `cancellation waiting for the station's printer`.

## 2027-01-07, at f14730b
**Two bugs found, both small.** This looked where the review above didn't, on the built program:

- A failing disk. Syncs, and then renames, failed from each point in turn as an order was placed,
  changed, reprinted and canceled. Nothing was lost, and nothing printed twice unmarked. Also syncs
  of 2.5 s, too few file handles, and links, pipes and folders in saved/.
- Orders left half done by the keepers built at 3b8c68c, 177c477 and 5631392.
- 12,000 orders in one run, with steady memory, a backlog of 5,000 through a kill, and 400 tills at
  once. A keeper that was paused for 20 s in a ticket, and one with its standard streams closed.
- Replies that came a byte at a time among unprompted status, host names, IPv6, one printer under
  two addresses, a renamed printer, and two neighbors that came back together.

It still hasn't been tried on a real printer, or through a real power cut.

### Bugs
1. **A damaged order can't be canceled once its file is removed.**
   - Input: order 52 has a Steak for grill and Fries for fry, and neither station has a neighbor.
     Fry is out of paper, so only the Steak prints. Kill the keeper, cut saved/open/52.json to 50
     bytes, and start it. Remove that file, and run `cancel 52`.
   - Right answer: README.md says to remove the file, and "Then the order can be sent, or canceled,
     again." So it's canceled, or else that sentence is wrong for an order that had never finished.
   - What it did: `keeper: there's no order 52`, with exit code 1, and no cancellation for the
     Steak. Sending the order again first is no way round. If the grill is working, it prints a
     second Steak (item 1 below). If it's down, `cancel` then says `order 52 is canceled`, but no
     `CANCEL` ever prints.
2. **A working neighbor loses a station's work to another neighbor.**
   - Input: grill's neighbors are fry (30 columns) and then expo (42), which each take 50 ms for a
     row. Grill is out of paper, the other two can't be reached, and grill orders 1, 2 and 3 are
     waiting. Fry and expo come back together, as when a network switch does. Expo passes its test
     print first, and fry passes while expo is printing its notice.
   - Right answer: all three tickets print at one of them. NOTES.md says "A neighbor keeps a
     station's work until it fails too, or the station's own printer is back."
   - What it did, in 8 tries of 8: both printed `GRILL TICKETS NOW PRINT HERE`. Expo printed order
     1 and then `GRILL TICKETS HAVE LEFT`, though it hadn't failed and grill was still out. Fry
     printed 2 and 3. No ticket was lost, but the cook is sent to two printers at once.

### For the owner to decide
Each was seen. The worst is first.

1. **A damaged order that's sent again prints unmarked where it has printed already.** After the
   file was removed in bug 1, order 52 was sent again, as README.md says. The grill printed a second
   Steak with no `POSSIBLE REPEAT`. The keeper takes it for a new order, but rule 9 doesn't set
   rule 2 aside, and `ORDERS MAY BE MISSING` doesn't say that it may have printed.
2. **One entry in saved/open/ that can't be read stops the whole kitchen.** With a folder, a pipe or
   a broken link named 2.json, `run` exited with 1, and the sound order 1 never printed. NOTES.md
   says so of any file that the system can't read. Should that count as damage, under rule 9?
3. **A line break prints as a space, which can change a note's meaning.** The note `sauce: no`, a
   line break and `nuts: yes` printed as `- sauce: no nuts: yes`. An allergy of `egg` and `plant`,
   on two lines, printed as `egg plant`, and `B₁₂` as `B 1 2`. Neither had the warning.
4. **If saved/socket is removed, the keeper runs on but takes no orders.** It logged nothing.
   `order` exited with 3, and a second `run` was refused, since the first was still running.
5. **A refilled printer can be reported as out of paper for a minute.** After it had run out in five
   test prints in a row, the only printer was refilled. Its ticket waited 60 s, and 10 s into that
   `status` still said `printer grill is out of paper`.
