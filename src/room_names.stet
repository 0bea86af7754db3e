// How rooms' names are compared.
import extra/text_order

// Sort by this for name order. No two names have the same key.
pub fn order_key(name: Str) -> (Text, Text) { (text_order.sort_key(name), name) }
