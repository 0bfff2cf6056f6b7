// A name is saved as it was typed, and may have spaces that no screen shows. Those mustn't change
// whether it's found, or where it comes in an order.
import unicode
import extra/text_order

// `name` with no spaces at either end, and one in place of each run of them.
pub fn tidy(name: Str) -> Text { unicode.words(name).join(" ") }

// Puts `items` in order of name. Those whose names sort alike keep their order.
pub fn sort_by_name<T: Copy + Owned>(edit items: List<T>, name_of: fn(T) -> Text) {
  text_order.sort_by(edit items, item => tidy(name_of(item)))
}
