import tasks
import server/scenarios
import ./scenes { engineer, put_batch, put_firmware, with_cameras, with_pair }

with scenarios

test "a batch is corrected and removed, and keeps its firmware from being removed" {
  with_cameras(() => {
    _ = put_firmware("0.9", "2017-01-01", ["old"])
    expect put_batch("first", "0.9", 4_100, "2029-12-31").status() == 200
    listed = engineer().get("/batches")
    expect listed.int_at("batches.size") == 3 and listed.int_at("batches.0.units") == 4_100
    expect listed.text_at("batches.0.supported_through") == "2029-12-31"

    expect engineer().delete("/firmware/0.9").text_at("error") == "in_use"
    expect engineer().delete("/batches/first").status() == 204
    expect engineer().delete("/batches/first").status() == 404
    expect engineer().delete("/firmware/0.9").status() == 204
  })
}

test "a batch needs recorded firmware and a sensible count" {
  with_cameras(() => {
    expect put_batch("b", "9.0", 1, "2030-01-01").status() == 422
    expect put_batch("b", "1.0", 0, "2030-01-01").text_at("field") == "units"
    expect put_batch("b", "1.0", 1_000_000_001, "2030-01-01").text_at("field") == "units"
  })
}

test "another product's batch can't take a name until it's free" {
  with_pair(() => {
    expect put_firmware("bell-1.0", "2025-01-01", ["new"], "bell").status() == 201
    rows = scenarios.stored_rows()
    refused = put_batch("lot-7", "bell-1.0", 50, "2035-12-31")
    expect refused.status() == 409 and refused.text_at("error") == "name_taken"
    expect scenarios.stored_rows() == rows
    expect scenes.retire("old", "2027-03-01").status() == 409

    expect put_batch("lot-7", "2.0", 4_000, "2035-12-31").status() == 200
    expect engineer().delete("/batches/lot-7").status() == 204
    expect put_batch("lot-7", "bell-1.0", 50, "2035-12-31").status() == 201
  })
}

test "of two products that record a new name at once, only one gets it" {
  with_pair(() => {
    expect put_firmware("bell-1.0", "2025-01-01", ["new"], "bell").status() == 201
    firmware = ["1.0", "bell-1.0"]
    statuses = simulate(
      only: [],
      () => tasks.map_index(2, i => put_batch("lot-8", firmware[i], 50, "2035-12-31").status()),
    )
    expect statuses.has(201) and statuses.has(409)
  })
}
