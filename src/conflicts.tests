fn color(sample_id: Int, value: Str, decision_id: Int? = none) -> Reading {
  Reading { sample_id, name_key: "color", value_key: value, decision_id }
}

test "only different values of one trait conflict" {
  awns = Reading { sample_id: 2, name_key: "awns", value_key: "long", decision_id: none }
  expect unexplained_keys([]).is_empty()
  expect unexplained_keys([color(1, "red"), color(2, "red"), awns]).is_empty()
  expect unexplained_keys([color(1, "red"), awns, color(3, "white")]).keys() == ["color"]
}

test "each of a sample's values is compared with the other samples', and not with its own" {
  both: List<Reading> = [color(1, "red"), color(1, "white")]
  expect unexplained_keys(both).is_empty()
  expect unexplained_keys(both + [color(2, "red")]).has("color")
  expect unexplained_keys(both + [color(2, "red"), color(2, "white")]).has("color")
}

test "a reason covers only the values that it was written for" {
  explained: List<Reading> = [color(1, "red", 1), color(2, "white", 1)]
  expect unexplained_keys(explained).is_empty()
  expect unexplained_keys(explained + [color(3, "red")]).has("color")
  expect unexplained_keys(explained + [color(3, "red", 2), color(4, "white", 2)]).has("color")
}
