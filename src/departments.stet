// The departments that everything is filed by.
import json { Json }
import server/db { Tx }
import server/http { Staff }
import server/verbs { Verbs }
import ./access
import ./names { Code, Name }

pub fn add_routes(edit router: http.Router<Text>) {
  router.change("PUT /departments/:department", put_department)
}

data Naming is Json { name: Name }

// Adds the department, or renames it.
fn put_department(finance: Staff<Text>, edit tx: Tx, department: Code, naming: Naming) {
  tx.execute("""
    insert into {access.all_departments(finance)} (code, name) values ({department}, {naming.name})
    on conflict (code) do update set name = excluded.name
    """)
}
