test "a retirement whose day came under an earlier release stays, and a later plan is judged" {
  var state = State {}
  for name, on in Map.of_pairs([("past", 99), ("today", 100), ("later", 101)]) {
    credential = Credential { endpoint: "example.com", valid_from: 0, expires_on: 900 }
    state.credentials.insert(name, Credential { ..credential, retired_on: on })
  }

  begin(edit state, 100)
  begin(edit state, 200)
  expect state.took_effect.all().keys() == ["past", "today"]
  expect state.first_due_day(100) is none and state.first_due_day(200) == 101
}
