import ./sample

test "a step is one flat object" {
  text = `{"on":"2020-01-03","type":"split","page":"a","into":["a","b"]}`
  expect json.decode_strict<Step>(text) == sample.split(2, "a", ["a", "b"])
}

test "a step that can't mean anything is refused" {
  action = each(
    `"type":"merge","page":"a","into":"a"`,
    `"type":"split","page":"a","into":["b"]`,
    `"type":"split","page":"a","into":["b","b"]`,
    `"type":"rename","page":"a"`,
    `"type":"retire","page":"a","into":"b"`,
  )

  expect json.decode_strict<Step>(`{"on":"2020-01-03",` + action + "}") fails json.Error { .. }
}
