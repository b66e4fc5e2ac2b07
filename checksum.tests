// cbf43926 is CRC-32's published check value, for these nine digits.
test "state is wrapped with its size and its CRC-32" {
  expect codec.hex(wrap_bytes("123456789")) == "0000000000000009cbf43926313233343536373839"
  expect wrap_json("123456789") == `{"check":"0000000000000009cbf43926","state":123456789}`
}

test "wrapped state is refused if anything follows it" {
  expect unwrap_bytes(concat([wrap_bytes("1"), "\n"])) is none
  expect unwrap_json(wrap_json("1") + "}") is none
}
