// A name is saved as it was typed, and may have spaces that no screen shows. Those mustn't change
// whether it's found, or where it comes in an order.
import unicode

// `name` with no spaces at either end, and one in place of each run of them.
pub fn tidy(name: Str) -> Text { unicode.words(name).join(" ") }
