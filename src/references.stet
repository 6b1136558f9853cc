// An operator's references are similar if they match when spaces at either end, and the case of A
// to Z, are ignored. A new booking's may not be similar to another's, or retyping one would book
// the same guests twice.
import error
import server/db { Tx }
import ./access { Locked }

// Similar references have the same key. The database works it out too.
fn key_of(reference: Str) -> Text { reference.trim_chars(" ").lower_ascii() }

pub type InUse { keys: Set<Text> }

// It only covers the operator's references that are similar to these.
pub fn find_similar(edit tx: Tx, operator: Locked, wanted: [Text]) -> InUse {
  found = tx.all<Text>("""
    select reference from {operator.view.bookings()}
    where lower(btrim(reference) collate "C") = any({wanted.map(reference => key_of(reference))})
    """)

  InUse { keys: Set.of(found.map(reference => key_of(reference))) }
}

// Adds a new booking's reference, or fails with 409 if a similar one is in use.
pub fn InUse.add(edit self, reference: Str) {
  key = key_of(reference)
  if @keys.has(key) {
    fail error.conflict("another booking has a similar reference", "similar_reference")
  }

  @keys.add(key)
}
