// The terms in which `State.rules` says what's proved of every change to the stored rows.
part of state

// These three hold of a new server, and every change is proved to keep them true.

spec fn State.has_its_reports(self) -> Bool {
  every name: Text {
    (@credentials.row(name)?.revoked_on is not none) == (@revocations.row(name) is not none)
  }
}

spec fn State.has_its_names(self) -> Bool {
  (every name: Text {
    if @firmware.row(name) is some(version) {
      every credential in version.trusts { @credentials.row(credential) is not none }
    }
  })
    and (every key: UpgradeKey {
      if @upgrades.row(key) is not none {
        @firmware.row(key.0) is not none
          and @firmware.row(key.1) is not none
          and @credentials.row(key.2) is not none
      }
    })
    and every name: Text {
      if @batches.row(name) is some(batch) { @firmware.row(batch.firmware) is not none }
    }
}

pub spec fn State.keeps_products_apart(self) -> Bool {
  every key: UpgradeKey {
    if @upgrades.row(key) is not none {
      @firmware.row(key.0)?.product == @firmware.row(key.1)?.product
    }
  }
}

pub proof fn new_state_is_sound() {
  claim State {}.has_its_reports() and State {}.has_its_names() and State {}.keeps_products_apart()
}

spec fn has_new_plan(before: State, after: State) -> Bool {
  any name: Text {
    after.credentials.row(name)?.retired_on is some(on)
      and before.credentials.row(name)?.retired_on != on
  }
}

spec fn has_new_expiry(before: State, after: State) -> Bool {
  any name: Text {
    before.credentials.row(name) is some(was)
      and after.credentials.row(name) is some(now)
      and now.expires_on != was.expires_on
  }
}
