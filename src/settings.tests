const american: Values = Map.of_pairs([("currency", "USD"), ("timezone", "UTC")])
const european: Values = Map.of_pairs([("currency", "EUR"), ("timezone", "UTC"), ("vat", "on")])

test "a folder overrides, unsets or inherits each key" {
  own: Settings =
    Map.of_pairs([("currency", Setting { value: "USD" }), ("vat", Setting { value: none })])
  expect apply(european, own) == american
  expect fewest_overrides(european, american, Settings()) == own
}

test "an override that repeats is dropped, but a lock isn't" {
  lock = Setting { value: "UTC", is_locked: true }
  own: Settings = Map.of_pairs([("currency", Setting { value: "USD" }), ("timezone", lock)])
  expect fewest_overrides(american, american, own) == Map.of_pairs([("timezone", lock)])
}
