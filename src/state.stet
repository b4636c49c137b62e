// The stored data, and the rules that every change to it has to pass.
import server/saved_state { Tx }
import server/store
import ./records { Credential }

// A revocation works out its report as it's saved, and these quotas keep that quick.
pub const max_credentials = 100

// Each table is keyed by name.
pub type State { pub credentials: store.Table<Text, Credential> = store.Table() }
pub State is store.Tables

pub const database = saved_state.Database<State>.new()

pub State is saved_state.Stored {
  fn rules(before: State, after: State, edit tx: Tx) {
    // A new table won't compile until it's listed here.
    State { credentials } = after

    tx.guard_rule(
      "the credentials are within their quota",
      credentials.size() <= max_credentials,
      message: "There are too many credentials.",
    )
  }
}
