import server/scenarios
import ./scenes { engineer, put_batch, put_firmware, with_cameras }

with scenarios

test "a batch is corrected and removed, and keeps its firmware from being removed" {
  with_cameras(() => {
    _ = put_firmware("0.9", "2017-01-01", ["old"])
    expect put_batch("first", "0.9", 4_100, "2029-12-31").status() == 200
    listed = engineer().get("/batches")
    expect listed.int_at("batches.size") == 3 and listed.int_at("batches.0.units") == 4_100
    expect listed.text_at("batches.0.supported_through") == "2029-12-31"

    expect engineer().delete("/firmware/0.9").text_at("error") == "in_use"
    expect engineer().delete("/batches/first").status() == 204
    expect engineer().delete("/batches/first").status() == 404
    expect engineer().delete("/firmware/0.9").status() == 204
  })
}

test "a batch needs recorded firmware and a sensible count" {
  with_cameras(() => {
    expect put_batch("b", "9.0", 1, "2030-01-01").status() == 422
    expect put_batch("b", "1.0", 0, "2030-01-01").text_at("field") == "units"
    expect put_batch("b", "1.0", 1_000_000_001, "2030-01-01").text_at("field") == "units"
  })
}
