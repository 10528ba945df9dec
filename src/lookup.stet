// Finds the stored documents that a load names.
//
// Today's rule is that a document is stored under `Identity.key`. But an earlier release may have
// stored it under one of src/earlier_keys.stet's. Migrations listed those keys in the table
// `earlier_key`, each under the key that replaced it.
import sql { Row }
import server/db { Tx }
import ./access { Finance, Viewer }
import ./earlier_keys { EarlierKeys }
import ./identities { DocumentKey, Identified, Identity }
import ./loads { Keyed }

// A document as its table holds it.
pub data KeyedRow<T> { key: Text, document: T }
pub KeyedRow<T: Row> is Row

pub fn rows<T: Copy + Owned>(documents: [Keyed<DocumentKey, T>]) -> List<KeyedRow<T>> {
  documents.map(each => KeyedRow { key: each.key.text, document: each.document })
}

// What's stored for the identities that were read.
pub type Stored<T> { pub readonly by_key: Map<DocumentKey, T>, answers: Map<Identity, Answer> }

data Answer { matches: List<DocumentKey>, key_if_new: DocumentKey }

// Returns the keys of the stored documents that this may mean. It has to be one that was read.
pub fn Stored.matches(self, identity: Identity) -> List<DocumentKey> { @answers[identity].matches }

// Returns the key of a stored document that this means, or else the key for a new one.
pub fn Stored.key_for(self, identity: Identity) -> DocumentKey {
  answer = @answers[identity]
  answer.matches.min_by(key => key.text[..]) else answer.key_if_new
}

// ## Reading

// An identity, and each key that it may be stored under. They're slow to work out for a long name.
data Sought { identity: Identity, key: DocumentKey, earlier: EarlierKeys }

fn Sought.new(identity: Identity) -> Sought {
  Sought { identity, key: identity.key(), earlier: EarlierKeys(identity) }
}

// Returns the keys that `earlier_key` may list it under.
fn Sought.listed_under(self) -> List<Text> {
  if @earlier.dotted == @key { [@key.text] } else { [@key.text, @earlier.dotted.text] }
}

pub fn read<T: Row + Identified + Copy + Owned, Table: sql.Named>(
  finance: Finance,
  edit tx: Tx,
  table: access.Whole<Table>,
  wanted: [Identity],
) -> Stored<T> {
  sought = wanted.map(identity => Sought(identity))
  var keys = Set.of(sought.flat_map(each => each.listed_under()))
  listed = access.earlier_keys(finance)
  keys.extend(tx.all<Text>("select stored_key from {listed} where key = any({keys.keys()})"))
  keys.extend(sought.map(each => each.earlier.spaced.text))
  Stored(sought, tx.all<KeyedRow<T>>("select * from {table} where key = any({keys.keys()})"))
}

// Every department may have the same references, so `read` could return a row from each of them for
// every item. This looks in each item's own department alone.
pub fn read_forecasts<T: Row + Identified + Copy + Owned>(
  viewer: Viewer,
  edit tx: Tx,
  wanted: [Identity],
) -> Stored<T> {
  sought = wanted.map(identity => Sought(identity))
  var departments = List<Text?>(), keys = List<Text>()
  for each in sought {
    for key in each.listed_under() {
      departments.push(each.identity.department)
      keys.push(key)
    }
  }

  found = tx.all<KeyedRow<T>>("""
    with sent (department, key) as (select * from unnest({departments}::text[], {keys}::text[]))
    select * from {viewer.forecasts()}
    where (department, key) in (
      select department, key from sent
      union all
      select department, stored_key from sent join {viewer.earlier_forecast_keys()} using (key))
    """)

  Stored(sought, found)
}

// ## Matching

// One of the stored documents that would get the same key today. There are several only if an
// earlier release told them apart.
data Namesake { stored_key: DocumentKey, dotted_key: DocumentKey }

fn Stored.new<T: Identified + Copy + Owned>(sought: [Sought], found: [KeyedRow<T>]) -> Stored<T> {
  var by_key = Map<DocumentKey, T>(), namesakes = Map<DocumentKey, List<Namesake>>()
  for row in found {
    identity = row.document.identity()
    stored_key = DocumentKey { text: row.key, department: identity.department }
    by_key[stored_key] = row.document
    namesake = Namesake { stored_key, dotted_key: earlier_keys.dotted(identity) }
    namesakes.get_or_insert(identity.key(), []).push(namesake)
  }

  answers = Map.of(sought, each => {
    (each.identity, Answer { matches: each.matches(by_key, namesakes), key_if_new: each.key })
  })

  Stored { by_key, answers }
}

// A spelling that found just one document in an earlier release still does, so the oldest rule
// comes first.
fn Sought.matches<T>(
  self,
  by_key: Map<DocumentKey, T>,
  namesakes: Map<DocumentKey, List<Namesake>>,
) -> List<DocumentKey> {
  if by_key.has(@earlier.spaced) { return [@earlier.spaced] }

  all = namesakes.get(@key) else return []
  closest = all.filter(each => each.dotted_key == @earlier.dotted)
  meant = if closest.is_empty() { all } else { closest }
  meant.map(each => each.stored_key)
}
