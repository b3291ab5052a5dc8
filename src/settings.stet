// How one folder's settings combine with the values that it inherits.

// One line of a settings file. A value of none means that the key is unset from here down.
pub data Setting { value: Text?, is_locked: Bool = false }

// What one folder's settings file says, by key.
pub type Settings = Map<Text, Setting>

// The values that are in effect in a folder, by key. A key that's unset is absent.
pub type Values = Map<Text, Text>

// The value of `key` in a folder that has these settings, and would otherwise inherit `inherited`.
pub spec fn overridden(inherited: Text?, own: Settings, key: Text) -> Text? {
  if own.get(key) is some(setting) { setting.value } else { inherited }
}

pub fn locks(own: Settings, key: Str) -> Bool {
  own.get(key) is some(setting) and setting.is_locked
}

pub fn set_value(edit values: Values, key: Str, value: Str?) {
  claim values.get(key) == value
  claim every other: Text { other == key or values.get(other) == (old values).get(other) }

  if value is some(text) { values[key] = text } else { values.swap_remove(key) }
}

// Returns the values in effect in a folder that has these settings.
pub fn apply(inherited: Values, own: Settings) -> Values {
  claim every key: Text { result.get(key) == overridden(inherited.get(key), own, key) }

  var values = copy inherited
  for key, setting in own { set_value(edit values, key, setting.value) }
  values
}

// Returns the keys whose values differ, including those that only one side has.
pub fn differing_keys(a: Values, b: Values) -> Set<Text> {
  claim every key: Text { result.has(key) == (a.get(key) != b.get(key)) }

  var keys = Set<Text>()
  for key, _ in a {
    invariant every each: Text {
      keys.has(each) == (a.has(each) and not _rest.has(each) and a.get(each) != b.get(each))
    }

    if a.get(key) != b.get(key) { keys.add(key) }
  }

  for key, _ in b {
    invariant every each: Text {
      keys.has(each) == ((a.has(each) or not _rest.has(each)) and a.get(each) != b.get(each))
    }

    if not a.has(key) { keys.add(key) }
  }

  keys
}

// Returns the fewest settings that turn `inherited` into `wanted`, and keep the locks in `own`.
pub fn fewest_overrides(inherited: Values, wanted: Values, own: Settings) -> Settings {
  claim every key: Text {
    overridden(inherited.get(key), result, key) == wanted.get(key)
  }

  claim every key: Text { locks(result, key) == locks(own, key) }
  claim every key, setting in result { setting.is_locked or setting.value != inherited.get(key) }

  var needed = Settings()
  for key in differing_keys(inherited, wanted) { needed[key] = Setting { value: wanted.get(key) } }
  for key, setting in own {
    // The locks so far are those that have been visited. The proof is slow without this.
    invariant every each: Text {
      locks(needed, each) == (locks(own, each) and not _rest.has(each))
    }

    if setting.is_locked {
      needed[key] = Setting { value: wanted.get(key), is_locked: true }
    }
  }

  needed
}
