// A link to a drill carries its seed, and nothing else.

pub const parameter = "drill"

// `page` is the page's own address, with no query or fragment.
pub fn link_to(page: Str, seed: u32) -> Text { "{page}?{parameter}={seed}" }

expect link_to("https://example.com/", 1782) == "https://example.com/?drill=1782"
