// Keeps the catalog in the database. No other module can write to its tables.
import sql
import server/tables

pub type Nodes {}

Nodes is tables.Shared {
  name = "node"
  fixed = ["name", "kind"]
}

pub fn nodes() -> sql.Rows<Nodes> { Nodes.rows().read_only() }
