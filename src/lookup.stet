// Finds the stored documents that a load names.
//
// Most are stored under `Identity.key`. The rest of this file is for those that an earlier release
// stored under one of src/earlier_keys.stet's. Migrations listed those keys in the table
// `earlier_key`, each under the key that replaced it.
import sql { Row }
import server/db { Tx }
import ./access { Finance, Viewer }
import ./earlier_keys
import ./identities { DocumentKey, Identified, Identity }
import ./loads { Keyed }

// A document as its table holds it.
pub data KeyedRow<T> { key: Text, document: T }
pub KeyedRow<T: Row> is Row

pub fn rows<T: Copy + Owned>(documents: [Keyed<DocumentKey, T>]) -> List<KeyedRow<T>> {
  documents.map(each => KeyedRow { key: each.key.text, document: each.document })
}

pub type Stored<T> {
  pub readonly by_key: Map<DocumentKey, T>,
  namesakes: Map<DocumentKey, List<Namesake>>,  // These are under the key that they'd get today.
}

// One of the stored documents that now have one name. There are several only if an earlier release
// told them apart.
data Namesake { stored_key: DocumentKey, dotted_key: DocumentKey }

fn Stored.new<T: Identified + Copy + Owned>(found: [KeyedRow<T>]) -> Stored<T> {
  var by_key = Map<DocumentKey, T>(), namesakes = Map<DocumentKey, List<Namesake>>()
  for row in found {
    identity = row.document.identity()
    stored_key = DocumentKey { text: row.key, department: identity.department }
    by_key[stored_key] = row.document
    namesake = Namesake { stored_key, dotted_key: earlier_keys.dotted(identity) }
    namesakes.get_or_insert(identity.key(), []).push(namesake)
  }

  Stored { by_key, namesakes }
}

// Returns the keys of the stored documents that this may mean. A spelling that found just one in an
// earlier release still does, so the oldest rule comes first.
pub fn Stored.matches(self, identity: Identity) -> List<DocumentKey> {
  spaced_key = earlier_keys.spaced(identity)
  if @by_key.has(spaced_key) { return [spaced_key] }

  namesakes = @namesakes.get(identity.key()) else return []
  dotted_key = earlier_keys.dotted(identity)
  closest = namesakes.filter(each => each.dotted_key == dotted_key)
  found = if closest.is_empty() { namesakes } else { closest }
  found.map(each => each.stored_key)
}

// Returns the key of a stored document that this means, or else the key for a new one.
pub fn Stored.key_for(self, identity: Identity) -> DocumentKey {
  @matches(identity).min_by(key => key.text[..]) else identity.key()
}

// ## Reading them

// Returns the keys to look for, both in a document's own table and in `earlier_key`.
fn listed_keys(identity: Identity) -> List<Text> {
  var keys: List<Text> = [identity.key().text]
  keys.push_unique(earlier_keys.dotted(identity).text)
  keys
}

pub fn read<T: Row + Identified + Copy + Owned, Table: sql.Named>(
  finance: Finance,
  edit tx: Tx,
  table: access.Whole<Table>,
  wanted: [Identity],
) -> Stored<T> {
  var keys = Set.of(wanted.flat_map(listed_keys))
  listed = access.earlier_keys(finance)
  keys.extend(tx.all<Text>("select stored_key from {listed} where key = any({keys.keys()})"))
  keys.extend(wanted.map(identity => earlier_keys.spaced(identity).text))
  Stored(tx.all<KeyedRow<T>>("select * from {table} where key = any({keys.keys()})"))
}

// Every department may have the same references, so `read` could return a row from each of them for
// every item. This looks in each item's own department alone.
pub fn read_forecasts<T: Row + Identified + Copy + Owned>(
  viewer: Viewer,
  edit tx: Tx,
  wanted: [Identity],
) -> Stored<T> {
  var departments = List<Text?>(), keys = List<Text>()
  for identity in wanted {
    for key in listed_keys(identity) {
      departments.push(identity.department)
      keys.push(key)
    }
  }

  Stored(tx.all<KeyedRow<T>>("""
    with sent (department, key) as (select * from unnest({departments}::text[], {keys}::text[]))
    select * from {viewer.forecasts()}
    where (department, key) in (
      select department, key from sent
      union all
      select department, stored_key from sent join {viewer.earlier_forecast_keys()} using (key))
    """))
}
