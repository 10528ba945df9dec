// What all loads have in common. A load is a list of documents, and is one
// transaction, so it's saved whole or not at all.
import error
import json { Json }
import time { Date, Year, YearMonth }
import server/http

pub type Items<T> = List<T> where it.size <= 1000, "can have at most 1000 items"
pub data Load<T> { items: Items<T> }
pub Load<T: Json> is Json

pub data Loaded is Json { added: Int, unchanged: Int }

pub fn Loaded.new(sent: Size, added: Size) -> Loaded { Loaded { added, unchanged: sent - added } }

// These leave room for a full load with every text at its longest.
pub fn limits() -> http.Options { http.Options { max_body: 16 << 20, cpu: 5s } }

// Says which item of the load a refusal is about.
pub fn about(index: Int, take refusal: error.Error) -> error.Error {
  error.with_field(refusal, "items[{index}]")
}

pub fn bad_item(index: Int, take reason: error.Sentence) -> error.Error {
  about(index, error.bad_request(reason))
}

// A cost belongs to one year's budget.
pub fn check_months(index: Int, first: YearMonth, last: YearMonth) {
  if last.year != first.year or last.month < first.month {
    fail bad_item(index, "needs a last_month from its first_month to the end of that year")
  }
}

// ## Finding what's new

pub trait Dated {
  // Returns each field that can hold a year, and the year that's typed in it.
  years(self) -> List<(Str, Year?)>
}

// What an item's own checks may need to know, besides the item.
pub data Context<K> { index: Int, key: K, is_new: Bool, today: Date }

// A document, and what tells it from the others of its kind.
pub data Keyed<K, T> { key: K, document: T }

// Returns the load's documents that aren't stored yet, in the order in which they were sent.
//
// A load gets the first of these refusals that it meets:
// 1. Before this is called: 401 or 403 for its caller, 400 for a field that doesn't fit its type,
//    and then 403 for a forecast in someone else's department.
// 2. An item at a time, 400 if:
//    - `key_of` fails, as it does for a closing of an unknown order.
//    - It's new, and has a year out of range. Later checks couldn't name the mistyped field.
//    - `document_of` fails.
// 3. An item at a time again, 400 if it's in the load twice, or 409 if it differs from what's
//    stored.
// 4. Once they're inserted, 409 for revisions that take a month's budget below zero.
pub fn new_documents<T: Dated, K: Key + Copy + Owned, Document: Equal + Copy + Owned>(
  items: [T],
  stored: Map<K, Document>,
  key_of: fn(T, Int) -> K fails error.Error,
  document_of: fn(T, Context<K>) -> Document fails error.Error,
) -> List<Keyed<K, Document>> {
  today = time.date(Clock.now())
  var sent = List<Keyed<K, Document>>()
  for index, item in items {
    key = key_of(item, index)
    is_new = not stored.has(key)
    if is_new { check_years(index, today, item.years()) }
    document = document_of(item, Context { index, key, is_new, today })
    sent.push(Keyed { key, document })
  }

  new_among(sent, stored)
}

fn check_years(index: Int, today: Date, typed: [(Str, Year?)]) {
  claim succeeds == every field in typed {
    if field.1 is some(year) { 2000 <= year <= today.year + 10 }
  }

  (earliest, latest) = (2000, today.year + 10)
  for (field, given) in typed {
    if given is some(year) and not (earliest <= year <= latest) {
      refusal = error.bad_request("needs a year from {earliest} to {latest}")
      fail error.with_field(refusal, "items[{index}].{field}")
    }
  }
}

// Returns the documents that aren't stored yet. One that's sent again has to be just as it was.
// A key that comes twice in one load is refused, since it may be two bills with one number.
fn new_among<K: Key + Copy, T: Equal + Copy>(
  sent: [Keyed<K, T>],
  stored: Map<K, T>,
) -> List<Keyed<K, T>> {
  // Nothing is added twice.
  claim if succeeds {
    every new in result { not stored.has(new.key) }
  }

  claim if succeeds {
    every i in 0..sent.size {
      every j in 0..i { sent[i].key != sent[j].key }
    }
  }

  // Nothing is dropped, or made up.
  claim if succeeds {
    identical(result, sent.filter(item => not stored.has(item.key)))
  }

  claim if succeeds {
    every item in sent {
      if stored.get(item.key) is some(kept) { kept == item.document }
    }
  }

  // There's no other reason to refuse a load.
  claim succeeds
    or (any i in 0..sent.size {
      any j in 0..i { sent[i].key == sent[j].key }
    })
    or any item in sent { stored.get(item.key) is some(kept) and kept != item.document }

  var seen = Set<K>()
  for index, item in sent {
    invariant every j in 0..index { seen.has(sent[j].key) }

    if not seen.add(item.key) { fail bad_item(index, "is in this load twice") }
    if stored.get(item.key) is some(kept) and kept != item.document {
      fail about(index, error.conflict("was loaded before with other details", code: "differs"))
    }
  }

  sent.filter(item => not stored.has(item.key))
}
