// What makes two revisions, orders, invoices or forecasts the same document.
import json
import ./names

// The names that a document is known by, as they were typed.
pub data Identity {
  number: Text,              // This is a revision's or a forecast's reference.
  supplier: Text? = none,    // Each supplier numbers its own invoices.
  department: Text? = none,  // Each department has its own references for forecasts.
}

pub trait Identified { identity(self) -> Identity }

// No two rows of a table have the same one. `text` is what's in the table's `key` column.
pub data DocumentKey { text: Text, department: Text? = none }

// Returns the key that a new document gets.
pub fn Identity.key(self) -> DocumentKey { @key_by(names.key) }

// Returns the key under some release's rule for comparing names.
pub fn Identity.key_by(self, rule: fn(Str) -> Text) -> DocumentKey {
  number = rule(@number)
  text = if @supplier is some(supplier) { json.encode([rule(supplier), number]) } else { number }
  DocumentKey { text, department: @department }
}
