fn color(value: Str, decision_id: Int? = none) -> Reading {
  Reading { name_key: "color", value_key: value, decision_id }
}

test "only different values of one trait conflict" {
  awns = Reading { name_key: "awns", value_key: "long", decision_id: none }
  expect unexplained([]).is_empty()
  expect unexplained([color("red"), color("red"), awns]).is_empty()
  expect unexplained([color("red"), awns, color("white")]).keys() == ["color"]
}

test "a reason covers only the values that it was written for" {
  expect unexplained([color("red", 1), color("white", 1)]).is_empty()
  expect unexplained([color("red", 1), color("white", 1), color("red")]).has("color")
  expect unexplained([color("red", 1), color("white", 1), color("red", 2), color("white", 2)])
    .has("color")
}
