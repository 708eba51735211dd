test "a name can change hands on a day, but can't be shared for one" {
  var register = Register.new<Text, Text>()
  first = Tenure<Text> { holder: "first", from: 10, until: 20 }
  expect register.add("/a", first) is none
  expect register.add("/a", Tenure { holder: "second", from: 19, until: no_end }) == first
  expect register.add("/a", Tenure { holder: "second", from: 0, until: 11 }) == first
  expect register.add("/a", Tenure { holder: "second", from: 20, until: no_end }) is none

  expect register.holder("/a", 9) is none and register.holder("/b", 10) is none
  expect register.holder("/a", each(10, 19)) == "first"
  expect register.holder("/a", each(20, 1_000_000)) == "second"
}
