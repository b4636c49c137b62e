// The stored data, and the rules that every change to it has to pass.
import server/saved_state { Tx }
import server/store
import ./records { Credential, Firmware }

// A revocation works out its report as it's saved, and these quotas keep that quick.
pub const max_credentials = 100
pub const max_firmware = 1_000

// Each table is keyed by name.
pub type State {
  pub credentials: store.Table<Text, Credential> = store.Table(),
  pub firmware: store.Table<Text, Firmware, store.InMemory, FirmwareIndexes> = store.Table(),
}

pub State is store.Tables

pub const database = saved_state.Database<State>.new()

pub data FirmwareIndexes { credential: store.Index<Text>, release: store.Index<(Text, Int)> }

FirmwareIndexes is store.Indexes<Text, Firmware> {
  fn add_keys(edit self, _name: Text, firmware: Firmware) {
    for credential in firmware.trusts { @credential.add(credential) }

    // Two releases on one day would leave it unclear which is current.
    if not firmware.is_bridge {
      @release.add_unique((firmware.product, firmware.released_on))
    }
  }
}

pub fn State.mentions_credential(self, name: Str) -> Bool {
  @firmware.count_by(it => it.credential, name) > 0
}

pub State is saved_state.Stored {
  fn rules(before: State, after: State, edit tx: Tx) {
    // A new table won't compile until it's listed here.
    State { credentials, firmware } = after

    tx.guard_rule(
      "the credentials are within their quota",
      credentials.size() <= max_credentials,
      message: "There are too many credentials.",
    )

    tx.guard_rule(
      "the firmware is within its quota",
      firmware.size() <= max_firmware,
      message: "There are too many firmware versions.",
    )

    tx.guard_rule("every name that a record mentions exists", keeps_references(before, after))
  }
}

fn keeps_references(before: State, after: State) -> Bool {
  State { credentials, firmware } = after
  firmware.all_new_values(
    before.firmware,
    it => it.trusts,
    all => all.all(it => credentials.has(it)),
  )
    and credentials.all_changes(before.credentials, (name, _, kept) => {
      kept is not none or not after.mentions_credential(name)
    })
}
