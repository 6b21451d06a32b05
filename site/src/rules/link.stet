// A link to a drill carries its seed, and nothing else.

pub const parameter = "drill"

// `page` is the page's own address, with no query or fragment.
pub fn link_to(page: Str, seed: u32) -> Text { "{page}?{parameter}={seed}" }

// The seed that the parameter's value names, if it names one.
pub fn seed_named(value: Str) -> u32? { u32.of(try value.parse_digits(10)) }
