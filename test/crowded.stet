// Queues more plans than the built server can judge in the 30 seconds that a request usually gets,
// and then revokes credentials behind them. A scene can't show this, as its work takes no time.
import tasks
import ./support/built { Api, check, credential_name, start, stop }

const plans = 500
const revocations = 4

// A plan is slow to judge here, since each version is its own product's current firmware from a day
// of its own, and each such day takes new searches.
fn fill(api: Api) {
  for i in 0..100 { api.add_credential(i, expiry: 2_000 + i) }
  for i in 0..1_000 { api.put_firmware(i, "p{i}", released: i, trusts: [99]) }
}

fn main() {
  api = Api()
  server = start()
  fill(api)

  _ = tasks.map_index(plans + revocations, i => {
    if i < plans {
      _ = api.plan("c50", 2 + i)  // A plan may run out of time.
    } else {
      _ = tasks.sleep(100ms)
      check(api.revoke(credential_name(i - plans)).status == 201, "a revocation didn't go through")
    }
  })

  stop(server)
}
