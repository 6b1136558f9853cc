# Notes

## Rules that must always hold
1. A room night is never billed both as a stay and as an unused guarantee.
2. Guaranteed rooms are used before returnable ones.
3. An upgrade chosen by the hotel counts against the room type that was booked, at that type's price.
4. An operator doesn't pay for a guaranteed room that the hotel resold, and a resale never takes a stay off the bill.
5. An operator never has more rooms on a night than its block holds.
6. At the cutoff the hotel gets back every unclaimed returnable room, and never a claimed or a guaranteed one.
7. An operator never sees or changes another's guests, prices or invoices.
8. Once a manager is told that a token has ended, nothing more is written with it.
9. No guest gets a room that was resold or returned, and no rooming list or upgrade gets one that the cutoff released.
10. Reception can always take back a slip that it has just made in an arrival, a departure or a no-show, if nothing else has changed. The bill is then as if there had been no slip.
11. No request with an operator's token changes what's counted or billed for a past night.
12. A room night is on at most one invoice line that isn't credited, and that line matches its block as it stands.
13. No line is credited twice, and what an invoice or a credit note says was billed or credited never changes.
14. Once every credited block has been billed again, the invoices less the credit notes come to just what one invoice would have, had it been made after all the corrections.
15. A no-show adds at most one night's price to the bill, and nothing where its block doesn't have `charge_no_shows`.
16. A total is always the stays, unused guarantees and no-shows, less the resale credit.
17. No request with an operator's token cancels or moves a no-show whose block has `charge_no_shows`.
18. No write is done with one of its inputs ignored.
19. No list makes a booking longer than 366 nights, or a new one whose reference is similar to another of its operator's.

## Other rules
These are the ones that neither SPEC.md nor README.md gives.

### Dates and limits
- Dates are Antalya's. A night goes by the date of its evening, and a week runs from Monday to Sunday.
- A booking spans at most 366 nights, and so does a request from its `first_night` to its `last_night`, unless it only lists blocks. A longer one gets 400 `bad_dates`. A booking's nights count from its booked arrival, even if the guests came later. A line that gives the full span of a longer booking, from an earlier build, is refused too.
- A list names up to 500 bookings, in up to 16 MiB, and has a minute to upload. A booking has up to 20 guests and 50 upgrades. A block has up to 10,000 rooms of each kind, at up to 10,000,000 a night, and a cutoff up to 1,000 days ahead.
- There's no storage quota, and canceled bookings are kept for good, with their guests' names.

### Blocks and contracts
- An operator has one block, at one price, for each room type and night. Its cutoff is `release_days` before the night, and lasts until midnight.
- A new price or `charge_no_shows` applies to all of the block's stays and no-shows, whenever they were recorded. If `charge_no_shows` is left out or null, it's false for a new block, and an amendment keeps each block's own.
- New terms with a later cutoff or a larger guarantee take back released rooms, with no warning, though the hotel may have sold them. Returned rooms stay returned, up to the new number of returnable ones.
- A stay can't go beyond its block, even at reception. A manager makes room first, by adding a block, raising its rooms or moving its cutoff. For a list or an upgrade on a past night, only raising the guarantee makes room. It can be lowered again afterward.
- The service doesn't know what rooms the hotel has, so those don't limit a contract, a resale or an upgrade.

### Rooming lists
- A list is taken whole or not at all, and leaves alone the bookings that it doesn't name. A room that it cancels can go to another of its bookings, even after the cutoff.
- Sending a line again changes only its guests' names, unless the booking was canceled, which restores it. A line also counts as sent again if it gives the recorded arrival or early departure in place of the booked one.
- Once guests have arrived, a list can only rename them, or extend the stay if they haven't left early. A no-show whose dates or room type it changes is expected again.
- A list with an operator's token gets 409 `past_night` if a booking would take, give up or change the type of a room on a night before today. So does one that would cancel a no-show whose block has `charge_no_shows`, or change its dates or type, even on the day or while a guarantee covers it. The `field` is that booking's reference. This comes after `already_arrived`, and before any refusal about the blocks. Reception and managers may send such lists.
- References are similar if they match when spaces at either end, and the case of A to Z, are ignored. A tab isn't a space, and Ş isn't similar to ş. They're kept and looked up exactly as sent, so similar ones from an earlier build are separate bookings.
- A line for a new booking gets 409 `similar_reference`, with its own reference as `field`, if that's similar to one that the operator has, even a canceled one, or to an earlier line's.

### Arrivals and departures
- A stay runs from the recorded arrival to the booked departure, unless reception records an earlier one. It lasts at least a night.
- An arrival or a no-show can't be recorded ahead of its day, but an early departure can. A canceled booking takes none of them, and no upgrade, but may be canceled again.
- A late cancellation, a no-show or an early departure sends a returnable room back to the hotel, even after the cutoff.
- When reception records, corrects or undoes an arrival or a departure, the booking may take back any of its own booked nights, past or coming, even after the cutoff. Those rooms no longer show as released. It gets `block_full` if a block's booked, resold and returned rooms would exceed its guaranteed and returnable ones.
- A no-show may still arrive. So a mistaken one is taken back by recording the arrival, and then undoing that if the guests are still to come.
- Undoing an arrival forgets its early departure. An arrival with `left_on` puts both back, and needs no room for the nights after they left.

### Upgrades
- An upgrade is for nights of the stay, and has to rank above the type that the operator pays for on each of them.
- One that the operator chose counts against the new type's block, at its price. One that a guest pays for at the desk is recorded as the hotel's.
- A booking that's restored, or given another room type or booked arrival, loses even the upgrades that the operator chose. Its nights then need rooms of the booked type.
- A night that reception takes back counts against the type that's paid for by then. If an upgrade was made or undone meanwhile, that can be a released room of a type that the booking never held.

### No-shows
- Only a no-show's first booked night can be charged, in the type that the operator pays for on that night. So undoing an upgrade can move it to another block.
- It's charged even if its room went to other guests. An unused guarantee covers it even if that was resold.
- Only a booking that's still a no-show is charged. So reception or a manager waives the charge by canceling the booking with a list. Nor is one charged that the operator canceled while its guests were expected, even on the day, or before its block had `charge_no_shows`.

### Resales
- The operator can't fill a resold room, unless the hotel undoes the resale. A returnable room can take its place, until the cutoff or when reception takes a night back. The guests then count against the guarantee.
- A resale is credited at the block's price, whatever the hotel sold it for, and only against a guarantee that no stay fills. With two rooms guaranteed, one resold and two stays, the operator pays for the two stays.
- No two resales have the same reference, even for different operators, and undoing one frees its reference. Operators see how many of their rooms were resold, but not those references.

### Invoices, credit notes and statements
- Only past nights are invoiced. An invoice skips closed blocks, and bills each open one in full, as it then stands, even if it was credited and nothing was corrected.
- Whatever would change a closed block's terms, its rooms or the number of no-shows that it charges for gets 409 `already_invoiced`, until a manager credits its line. That includes a waiver, a no-show's arrival on a later night, and undoing an arrival into a no-show. Those are taken if they leave the rooms and that number as they are, as when unused guarantees cover every no-show.
- A credit note credits whole lines, even those of 0.00. If none is left that matches, as for an unknown room type, it gets 409 `nothing_to_credit`. Its reason has 1 to 200 characters, isn't only whitespace, and can be read by the operator.
- A credited block is like one on a past night that was never invoiced, so the cutoff and `past_night` apply to it. Its next invoice can be credited in turn.
- A statement goes by the nights of the lines, whenever they were invoiced or credited. Its `blocks_to_rebill` counts a block once, however often it was credited, and leaves out those that were never invoiced.

### Accounts and load
- The admin account's only token is ADMIN_TOKEN, which is ended by changing that setting. The token routes refuse that account.
- Ending a token waits for a write that's under way with it. One that's still waiting its turn gets 401.
- Bookings, blocks, invoices and credit notes are numbered across all operators, so the gaps in an operator's ids show roughly how much business the others have.
- Each copy of the server runs one write and three reads at a time for an operator. Its others wait, and get 503 after 30 s, with nothing done. The hotel's own requests don't take turns, so many of them that wait for one operator can hold up other callers.
