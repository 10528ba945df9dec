// Finds the stored documents that a load names. A stored key is never rewritten, and earlier
// releases made keys that kept a name's spacing, or the dots of its i's. So a name may not have
// today's key, and several documents may now have one name.
import sql { Row }
import server/db { Tx }
import ./access { Finance }
import ./loads { Keyed }
import ./names { Identity }

pub trait Identified { identity(self) -> Identity }

pub type Stored<T> {
  pub readonly by_key: Map<Text, T>,
  stored_keys: Map<Text, List<Text>>,    // These are under the key that each would be given today.
  by_dotted_key: Map<Text, List<Text>>,  // These are the same, under each one's `dotted_key`.
}

pub fn Stored.new<T: Identified + Copy + Owned>(rows: [Keyed<T>]) -> Stored<T> {
  var stored_keys = Map<Text, List<Text>>(), by_dotted_key = Map<Text, List<Text>>()
  for row in rows {
    name = row.document.identity()
    stored_keys.get_or_insert(name.key, []).push(row.key)
    by_dotted_key.get_or_insert(name.dotted_key, []).push(row.key)
  }

  Stored { by_key: loads.by_key(rows), stored_keys, by_dotted_key }
}

pub fn read<T: Row + Identified + Copy + Owned, Table: sql.Named>(
  finance: Finance,
  edit tx: Tx,
  table: access.Whole<Table>,
  wanted: [Identity],
) -> Stored<T> {
  var keys = Set.of(wanted.flat_map(name => [name.key, name.dotted_key]))
  earlier = access.earlier_keys(finance)
  keys.extend(tx.all<Text>("select stored_key from {earlier} where key = any({keys.keys()})"))
  keys.extend(wanted.map(name => name.spaced_key))
  Stored(tx.all<Keyed<T>>("select * from {table} where key = any({keys.keys()})"))
}

// Returns the keys of the documents that this name may mean. A spelling that found just one in an
// earlier release still does.
pub fn Stored.matches(self, name: Identity) -> List<Text> {
  if @by_key.has(name.spaced_key) { return [name.spaced_key] }
  @by_dotted_key.get(name.dotted_key) else @stored_keys.get(name.key) else []
}

// Returns the key of a stored document that has this name, or else the key for a new one.
pub fn Stored.key_for(self, name: Identity) -> Text { @matches(name).min() else name.key }
