// Lists documents a page at a time, in the order in which they were loaded. That's the order of
// their ids, but the gaps in those count other departments' documents. So a page's `next` holds its
// last document's key, and never an id.
import codec
import error
import sql { Row }
import server/db { Page, PageRequest, Tx }
import ./directory { Paging }

pub data Numbered<T> { id: Int, key: Text, document: T }
pub Numbered<T: Row> is Row

// `after` may name any of the `visible` documents, even one that's too recent to be `listed`.
pub fn read<T: Row + Copy + Owned, Table: sql.Named>(
  edit tx: Tx,
  listed: sql.Rows<Numbered<T>>,
  visible: sql.Rows<Table>,
  paging: Paging,
) -> Page<T> {
  wanted = paging.page()
  last_id = if wanted.after is some(cursor) { id_of(edit tx, visible, cursor) } else { 0 }
  page =
    tx.page<Numbered<T>>(listed.where("id > {last_id}"), "id", PageRequest { limit: wanted.limit })
  last = if page.next is none { none } else { page.items.last() }
  Page { items: page.items.map(item => item.document), next: last.map(item => codec.hex(item.key)) }
}

// Another department's document is refused just as one that doesn't exist is.
fn id_of<Table: sql.Named>(edit tx: Tx, visible: sql.Rows<Table>, cursor: Str) -> Int {
  if key_in(cursor) is some(key)
      and tx.one<Int>("select id from {visible} where key = {key}") is some(id) {
    return id
  }

  fail error.bad_request("after has to be the value of next from an earlier page")
}

fn key_in(cursor: Str) -> Text? {
  bytes = try codec.from_hex(cursor)
  if bytes.has(0) { none } else { bytes.into_text() }  // Postgres refuses a text with a zero byte.
}
