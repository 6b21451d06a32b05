// A link to a drill carries its seed, and nothing else.

pub const parameter = "drill"

// `page` is the page's own address, with no query or fragment.
pub fn link_to(page: Str, seed: u32) -> Text { "{page}?{parameter}={seed}" }

// The seed that the parameter's value names, if it names one.
pub fn seed_named(value: Str) -> u32? {
  spec number = value_of_digits(value.bytes, 10)
  claim (result is not none)
    == (value.size > 0 and value.bytes.all(byte => byte is '0'..='9') and number <= 4_294_967_295)
  claim if result is some(seed) { seed == number }

  u32.of(try value.parse_digits(10))
}

// After the page's address, a link has just a number that names the drill which it was made for.
pub proof fn a_link_names_its_drill(page: Str, seed: u32) {
  claim link_to(page, seed).strip_prefix("{page}?drill=") is some(value)
    and seed_named(value) == seed
}
