// A batch's patches, as the table `patch` has them.
import sql { Row }
import server/db { Tx }
import ./access { PatchRows }
import ./revision { Patch, Patches }

pub data Numbered { batch_id: Int, revision: Int, patch: Patch }
pub Numbered is Row

// `rows` are one batch's, which is how access.stet gives them for reading.
pub fn load(edit tx: Tx, rows: sql.Rows<PatchRows>) -> Patches {
  Map.of(tx.all<Numbered>("select * from {rows}"), row => (row.revision, row.patch))
}
