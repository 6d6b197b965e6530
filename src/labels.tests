import json

test "a label is text in the JSON" {
  expect json.encode([Label { challenge: 1, part: 10 }, Label { challenge: 2 }]) == `["1.10","2"]`
  expect Label.read(each("", "1.", ".1", "1.2.3")) is none
}

test "a label reads back" (label: Label) { expect json.decode<Label>(json.encode(label)) == label }
