// The saved data.
import server/saved_state
import server/store
import ./report { Name, Number }

const max_hosts = 100_000

// `highest` is the highest report number that the host is known to have used.
data Host { highest: Number }

pub type Register { hosts: store.Table<Name, Host> = store.Table(max_rows: max_hosts) }

pub Register is store.Tables

pub const database = saved_state.Database<Register>.new()

pub Register is saved_state.Stored {
  fn rules(_before: Register, _after: Register, edit _tx: saved_state.Tx) {}
}

pub fn Register.host_names(self) -> List<Name> { @hosts.all().keys() }
