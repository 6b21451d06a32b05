expect link_to("https://example.com/", 1782) == "https://example.com/?drill=1782"

test "a drill's number is digits alone, from 0 to 4294967295" {
  expect seed_named("0") == 0 and seed_named("4294967295") == 4_294_967_295
  expect seed_named("000000000000000000000000000007") == 7
  for value in [
    "", "4294967296", "18446744073709551623", "-1", "-0", "+7", " 7", "7 ", "17x", "7.0", "1e3",
    "0x7", "1_000", "1,782", "７",
  ] {
    expect (value, seed_named(value)) == (value, none)
  }
}
