// Writes straight to a scene's database, as a faulty route or an older build might.
import sql
import server/db { Db }
import server/test_db

fn error_from(statement: sql.Statement) -> Text? {
  with db.Pool = db.new_pool(), Db = test_db.of_scene() {
    db.transaction(tx => tx.execute(statement)) catch e { return e.operator_message() }
  }

  none
}

pub fn expect_saved(statement: sql.Statement) { expect error_from(statement) is none }

// `rule` is the name of a migration or a constraint.
pub fn expect_breaks(rule: Str, statement: sql.Statement) {
  expect error_from(statement) is some(message) and message.contains(rule)
}
