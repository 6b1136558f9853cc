# Notes

## Rules that must always hold
1. A room night is never billed both as a stay and as an unused guarantee.
2. Guaranteed rooms are used before returnable ones.
3. An upgrade chosen by the hotel counts against the room type that was booked, at that type's price.
4. An operator doesn't pay for a guaranteed room that the hotel resold, and a resale never takes a stay off the bill.
5. An operator never has more rooms on a night than its block holds.
6. At the cutoff the hotel gets back every unclaimed returnable room, and never a claimed or a guaranteed one.
7. An operator never sees or changes another's guests, prices or invoices.
8. Once a manager is told that a token has ended, nothing more is written with it.
9. No guest gets a room that was resold or returned, and no rooming list or upgrade gets one that the cutoff released.
10. Reception can always take back a slip that it has just made in an arrival, a departure or a no-show, if nothing else has changed. The bill is then as if there had been no slip.
11. No request with an operator's token changes what's counted or billed for a past night.
12. A room night is on at most one invoice line that isn't credited, and that line matches its block as it stands.
13. No line is credited twice, and what an invoice or a credit note says was billed or credited never changes.
14. Once every credited block has been billed again, the invoices less the credit notes come to just what one invoice would have, had it been made after all the corrections.
15. A no-show adds at most one night's price to the bill, and nothing where its block doesn't have `charge_no_shows`.
16. A total is always the stays, unused guarantees and no-shows, less the resale credit.
17. No request with an operator's token cancels or moves a no-show whose block has `charge_no_shows`.
18. No write is done with one of its inputs ignored.
19. No list makes a booking longer than 366 nights, or a new one whose reference is similar to another of its operator's.

## Other rules
- Dates are Antalya's. A night goes by the date of its evening, and a week runs from Monday to Sunday.
- A night's cutoff is `release_days` before it. The operator holds its returnable rooms through that day, until midnight.
- An operator has one block, at one price, for each room type and night. A new price applies to all of the block's stays.
- If `charge_no_shows` is left out or null, it's false for a new block, and an amendment leaves each block's as it was. A change to it applies to all of the block's no-shows, whenever they were recorded.
- New terms have to cover the rooms that are booked or resold. Returned rooms stay returned, up to the new number of returnable ones.
- New terms with a later cutoff or a larger guarantee take back released rooms, with no warning, though the hotel may have sold them.
- Contracts aren't limited by the rooms that the hotel has. The service doesn't know those, and takes reception's word for a resale or an upgrade.
- A stay can't go beyond its block, even at reception. A manager makes room first, by adding a block, raising its rooms or moving its cutoff. For a list or an upgrade on a past night, only raising the guarantee makes room. It can be lowered again afterward.
- A rooming list is taken whole or not at all, and leaves alone the bookings that it doesn't name.
- A list that's sent with an operator's token gets 409 `past_night` if a booking would take or give up a room on a night before today, or count such a night against another type. So does one that would cancel a no-show whose block has `charge_no_shows`, or change its dates or type, even on the day or while a guarantee covers it. Its `field` is that booking's reference. This comes before any refusal about the blocks, and after `already_arrived`. Reception and managers may send lists for past nights.
- References are similar if they match when spaces at either end, and the case of A to Z, are ignored. A tab isn't a space, and Ş isn't similar to ş.
- A line that would make a new booking gets 409 `similar_reference`, with its own reference as `field`, if that's similar to one that the operator has, even a canceled one, or to an earlier line's. References are kept and looked up exactly as sent, so similar ones from an earlier build are separate bookings.
- A room that a list cancels can go to another booking in the same list, even after the cutoff.
- Sending a line again changes only its guests' names, unless the booking was canceled, which restores it.
- A line that gives the recorded arrival or early departure, in place of the booked one, also counts as sent again.
- A no-show whose dates or room type are changed by a list is expected again.
- A booking that's restored, or given another room type or booked arrival, loses all of its upgrades, whoever chose them. Its nights then need rooms of the booked type. A change to the departure alone keeps them, and so does a line that counts as sent again.
- Once guests have arrived, a list can only rename them, or extend the stay if they haven't left early. An extension to over 366 nights from the booked arrival gets 400 `bad_dates`, even if they came later. A longer booking from an earlier build stays as it is, and a line that gives its full span gets `bad_dates` too.
- A stay runs from the recorded arrival to the booked departure, unless reception records an earlier one. It lasts at least a night.
- An arrival or a no-show can't be recorded ahead of its day, but an early departure can. A no-show may still arrive if the block has room, unless that takes a charge off an invoice.
- When reception records, corrects or undoes an arrival or a departure, the booking may take back any of its own booked nights, past or coming, even after the cutoff. Those rooms no longer show as released. It gets `block_full` if a block's booked, resold and returned rooms would exceed its guaranteed and returnable ones, and `already_invoiced` if one is closed.
- A night that reception takes back counts against the type that's paid for by then. If an upgrade was made or undone meanwhile, that can be a released room of a type that the booking never held.
- A mistaken no-show is taken back by recording the arrival, and then undoing that if the guests are still to come.
- Undoing an arrival forgets its early departure. An arrival with `left_on` puts both back, and needs no room for the nights after they left.
- An arrival can be undone into a no-show, unless one of its own nights is in a closed block, or the no-show would be charged in one.
- An upgrade has to rank above the type that the operator pays for on each of its nights.
- An upgrade that the operator chose counts against the new type's block, at its price. One that a guest pays for at the desk is recorded as the hotel's.
- A late cancellation, a no-show or an early departure sends a returnable room back to the hotel, even after the cutoff. Only a no-show's first night can be billed.
- A no-show belongs to the block of its first booked night, in the type that the operator pays for on that night. So undoing an upgrade can move it to another block.
- A block with `charge_no_shows` charges its price for each no-show beyond its unused guarantees, even if the room went to other guests. An unused guarantee that was resold still covers a no-show.
- A booking that's no longer a no-show isn't charged, so the hotel waives the charge by canceling it.
- Whatever would change the number of no-shows charged in a closed block gets 409 `already_invoiced`, until a manager credits that line. That goes for a waiver, and for guests who turn up on a later night. A change that leaves the number as it is, as when unused guarantees cover them all, is taken.
- An operator may cancel guests who are expected today, or a no-show whose block doesn't have `charge_no_shows`. If the block gets that term later, the booking is no longer there to charge.
- Only past nights are invoiced, and only once every booking for them has arrived, been canceled or been marked a no-show.
- A block is closed while it's on an invoice line that isn't credited. Other invoices skip it, and nothing that counts against it can change.
- A credit note credits, whole and as billed, each line of its invoice that matches and isn't credited yet, even one of 0.00. If there's none, as for an unknown room type, it gets 409 `nothing_to_credit`. It's never changed or undone.
- A credit note's reason has 1 to 200 characters, and isn't only whitespace. The operator can read it.
- A block whose line is credited is open again, like one on a past night that was never invoiced, so the cutoff and `past_night` still apply. Crediting alone changes no count of rooms.
- The next invoice that covers an open block bills it in full, as it then stands, even if nothing was corrected. That invoice can be credited in turn.
- A statement goes by the nights of the lines, whenever they were invoiced or credited. Its `blocks_to_rebill` counts a block once, however often it was credited, and leaves out those that were never invoiced.
- A resold room is credited at the block's price, whatever the hotel sold it for.
- The operator can't fill a resold room, unless the hotel undoes the resale. A returnable room can take its place, until the cutoff or when reception takes a night back. The guests then count against the guarantee.
- A resale is only credited against a guarantee that no stay fills. With two rooms guaranteed, one resold and two stays, the operator pays for the two stays.
- Operators see how many of their rooms were resold, but not the hotel's references. No two resales have the same reference.
- Bookings, blocks, invoices and credit notes are numbered across all operators, so the gaps in an operator's ids show roughly how much business the others have.
- There's no storage quota, and canceled bookings are kept for good, with their guests' names.
- The admin account's only token is ADMIN_TOKEN, which is ended by changing that setting. The token routes refuse that account.
- Ending a token waits for a write that's under way with it. One that's still waiting its turn gets 401.
- Each copy of the server runs one write and three reads at a time for an operator. Its others wait, and get 503 after 30 s, with nothing done. A list has a minute to upload. The hotel's own requests don't take turns.
- A request or a stay spans at most 366 nights. That includes a statement, and a credit note that gives both of its dates. A list names up to 500 bookings, in up to 16 MiB, and a booking has up to 20 guests and 50 upgrades. A block has up to 10,000 rooms of each kind, at up to 10,000,000 a night, and a cutoff up to 1,000 days ahead.
