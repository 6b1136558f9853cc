// The only way to save a booking (package.stet), so that none is saved without being recounted.
import error
import server/db { Tx }
import server/row
import ./access { Locked }
import ./bookings { Booking, Guests }
import ./matching { Cutoff }
import ./stay { Status, Stay }

// Saves a change to one booking, and fails if its blocks can't take it.
pub fn save(edit tx: Tx, operator: Locked, before: Booking, after: Booking, cutoff: Cutoff) {
  _ = save_together(edit tx, operator, cutoff, (same_tx, batch) => {
    batch.update(edit same_tx, operator, before, after)
  })
}

// Saves what `fill` puts in a batch, and fails if the blocks can't take it as a whole. Returns the
// bookings in the order that they were put in.
pub fn save_together(
  edit tx: Tx,
  operator: Locked,
  cutoff: Cutoff,
  fill: fn(edit Tx, edit Batch) fails error.Error,
) -> List<Booking> {
  var batch = Batch {}
  fill(edit tx, edit batch)
  matching.recount(edit tx, operator, batch.earlier, batch.changed, cutoff)
  batch.changed
}

// Bookings that are saved but not yet recounted. Each is saved as it's put in, so that a list is
// refused for its first bad line, even if only the database finds that one bad.
pub type Batch {
  earlier: List<Booking> = [],  // Those that aren't new, as they were.
  changed: List<Booking> = [],
}

// Adds a new booking, whose guests are expected.
pub fn Batch.insert(
  edit self,
  edit tx: Tx,
  operator: Locked,
  reference: Str,
  guests: Guests,
  booked: Stay,
) {
  @changed.push(row.required(tx.execute_one<Booking>("""
    insert into {operator.bookings()}
      (operator_id, reference, guests, room_type, arrival, departure, status)
    values ({operator.id}, {reference}, {guests}::text[],
      {booked.room_type}, {booked.arrival}, {booked.departure}, {Status.expected})
    returning *
    """)))
}

pub fn Batch.update(
  edit self,
  edit tx: Tx,
  operator: Locked,
  take before: Booking,
  take after: Booking,
) {
  tx.save(operator.bookings(), before, after)
  @earlier.push(before)
  @changed.push(after)
}
