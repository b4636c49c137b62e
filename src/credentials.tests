import server/scenarios { anonymous, kill, start }
import ./scenes { engineer, post_credential, with_server }

with scenarios

test "a credential survives a crash, and its name can't be used again" {
  with_server(() => {
    created = post_credential("old", "2015-01-01", "2035-06-30")
    expect created.status() == 201 and created.text_at("expires_on") == "2035-06-30"
    expect created.json_at("outages") == "[]"
    kill()
    start([])
    expect post_credential("old").text_at("error") == "name_taken"
  })
}

test "a credential needs a plain name, an endpoint in lower case and real dates in order" {
  with_server(() => {
    for name in ["", "..", "a/b", "a b"] { expect post_credential(name).status() == 400 }
    expect post_credential("Old").text_at("field") == "endpoint"
    expect post_credential("old", "2015-02-30").text_at("field") == "valid_from"
    expect post_credential("old", "2015-01-01", "2015-01-01").text_at("field") == "expires_on"
    expect post_credential("old", "0000-01-01", "9999-12-31").status() == 201
  })
}

test "only an engineer can record a credential" {
  with_server(() => {
    expect anonymous().post("/credentials", `{}`).status() == 401
    expect engineer("eve").post("/credentials", `{}`).status() == 401
  })
}
