// Adds, corrects and removes records. Each request's status is checked, and the same change is made
// to the model.
import random
import ../scenes { engineer, post_credential, post_upgrade, put_batch, put_firmware }
import ./drawing { first_ids, pick, random_key, random_link, random_lot, random_release }
import ./worlds { Key, Link, Lot, Release, World, date, key_ids, lot_ids, numbers, release_ids }

fn add_key(edit world: World, id: Int, key: Key) {
  (from, expiry) = (date(key.from), date(key.expires))
  status = post_credential("k{id}", from, expiry, key.spelling).status()
  expect status == if world.keys.has(id) { 409 } else { 201 }
  if status == 201 { world.keys[id] = key }
}

fn put_release(edit world: World, id: Int, release: Release) {
  Release { product, on, is_bridge, trusts } = release
  is_refused = world.releases.any((other_id, other) => if other_id == id {
    other.product != product
  } else {
    other.product == product and other.on == on and not other.is_bridge and not is_bridge
  })

  reply = put_firmware("r{id}", date(on), trusts.map(key => "k{key}"), "p{product}", is_bridge)
  expect reply.status() == if is_refused { 409 } else if world.releases.has(id) { 200 } else { 201 }
  if not is_refused { world.releases[id] = release }
}

fn add_link(edit world: World, link: Link) {
  status = post_upgrade("r{link.from}", "r{link.to}", "k{link.key}").status()
  if link.from == link.to {
    expect status == 400
  } else if world.releases[link.from].product != world.releases[link.to].product {
    expect status == 422
  } else {
    expect status == if world.links.has(link) { 200 } else { 201 }
    world.links.push_unique(link)
  }
}

pub fn put_lot(edit world: World, id: Int, lot: Lot) {
  reply = put_batch("b{id}", "r{lot.release}", lot.units, date(lot.through))
  if world.lots.get(id) is some(was)
      and world.releases[was.release].product != world.releases[lot.release].product {
    expect reply.status() == 409 and reply.text_at("error") == "name_taken"
    return
  }

  expect reply.status() == if world.lots.has(id) { 200 } else { 201 }
  world.lots[id] = lot
}

fn remove_links(edit world: World, is_removed: fn(Link) -> Bool) {
  for it in world.links.filter(is_removed) {
    expect engineer().delete("/upgrades/r{it.from}/r{it.to}/k{it.key}").status() == 204
  }

  world.links.retain(link => not is_removed(link))
}

fn remove_lot(edit world: World, id: Int) {
  expect engineer().delete("/batches/b{id}").status() == if world.lots.has(id) { 204 } else { 404 }
  _ = world.lots.swap_remove(id)
}

fn remove_release(edit world: World, id: Int) {
  remove_links(edit world, link => link.from == id or link.to == id)
  is_shipped = world.lots.any((_, lot) => lot.release == id)
  expect engineer().delete("/firmware/r{id}").status() == if is_shipped { 409 } else { 204 }
  if not is_shipped { _ = world.releases.swap_remove(id) }
}

fn remove_key(edit world: World, id: Int, today: Int) {
  remove_links(edit world, link => link.key == id)
  for r, release in copy world.releases {
    put_release(edit world, r, Release {
      ..release,
      trusts: release.trusts.filter(key => key != id),
    })
  }

  has_ended = world.keys[id].ends <= today
  expect engineer().delete("/credentials/k{id}").status() == if has_ended { 409 } else { 204 }
  if not has_ended { _ = world.keys.swap_remove(id) }
  _ = world.lapsed.swap_remove(id)
}

pub fn record_random_world(edit rng: random.Rng, endpoints: Int = key_ids) -> World {
  var world = World {}
  for id in first_ids(edit rng, key_ids) {
    add_key(edit world, id, random_key(edit rng, endpoints))
  }

  var release_days = numbers(-6, 5)
  rng.shuffle(edit release_days)
  for id in first_ids(edit rng, release_ids) {
    put_release(edit world, id, random_release(world, edit rng, release_days[id]))
  }

  for _ in 0..10 + rng.below(30) { add_link(edit world, random_link(world, edit rng)) }
  for id in first_ids(edit rng, lot_ids) {
    put_lot(edit world, id, random_lot(world, edit rng, id))
  }

  world
}

// Adds, corrects or removes a record, which may make a plan unsafe, or safe again.
pub fn change_records(edit world: World, edit rng: random.Rng, today: Int) {
  match rng.below(10) {
    0 => add_key(edit world, rng.below(key_ids), random_key(edit rng))
    1 | 2 => {
      on = rng.below(11) - 6
      put_release(edit world, rng.below(release_ids), random_release(world, edit rng, on))
    }
    3 => for _ in 0..3 { add_link(edit world, random_link(world, edit rng)) }
    4 => {
      from = pick(edit rng, world.releases.keys())
      remove_links(edit world, link => link.from == from)
    }
    5 => remove_lot(edit world, rng.below(lot_ids))
    6 if world.releases.size > 1 =>
      remove_release(edit world, pick(edit rng, world.releases.keys()))
    7 if world.keys.size > 1 => remove_key(edit world, pick(edit rng, world.keys.keys()), today)
    else => {
      id = rng.below(lot_ids)
      put_lot(edit world, id, Lot {
        ..random_lot(world, edit rng, id),
        through: today + rng.below(10),
      })
    }
  }
}
