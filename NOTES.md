# Notes

## Open questions
SPEC.md is silent on these. Each says what the program does today.

- **Who pays for an upgrade that the hotel didn't choose?** One that the operator chose counts against the new type's block, at its price. One that a guest pays for at the desk isn't the operator's business, so reception records it as the hotel's.
- **Is a returnable room billed if it's given up after the cutoff?** No. Only stays and guarantees are billed, so a late cancellation, a no-show or an early departure sends it back to the hotel.
- **What is a resold room worth to the operator?** The block's price, whatever the hotel sold it for.
- **May the operator still fill a guaranteed room that was resold?** No, since two parties would have one room. The hotel can undo the resale to give it back.
- **How is a wrong invoice corrected?** Not here. An invoice is final, and there are no credit notes.

## Rules that must always hold
1. A room night is never billed both as a stay and as an unused guarantee, and never on two invoices.
2. Guaranteed rooms are used before returnable ones.
3. An upgrade chosen by the hotel counts against the room type that was booked, at that type's price.
4. An operator doesn't pay for a guaranteed room that the hotel resold, and a resale never takes a stay off the bill.
5. An operator never has more rooms on a night than its block holds.
6. At the cutoff the hotel gets back every unclaimed returnable room, and never a claimed or a guaranteed one.
7. An operator never sees or changes another's guests, prices or invoices.

## Other rules
