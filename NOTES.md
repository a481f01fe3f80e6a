# Notes

## Open questions
The spec is a short brief, so these were decided here, and the owner may want them otherwise.

- **Which printers?** It assumes Epson's ESC/POS over TCP, with status polls, process ids and the
  command that clears the buffer.
- **What is a suitable neighbor?** One that the kitchen's file lists for that station, and that's
  working. If there's none, tickets wait, and don't go to a printer that the cook doesn't watch.
- **How do orders arrive?** By a command on the keeper's machine.

## Rules that must always hold
1. An order that was accepted reaches a cook, unless it's canceled, whatever printers fail and
   even if the keeper is killed.
2. A ticket that may have printed before says that it's a possible repeat.
3. A cancellation reaches every printer that may have printed the ticket.
4. No word is dropped, however narrow the paper.
5. An allergy note stays with its dish.
6. A station's tickets only print at its own printer, or at a neighbor that has printed a notice.
7. A printer that failed gets no ticket until it passes a test print, and then it gets its own
   stations' tickets back.
