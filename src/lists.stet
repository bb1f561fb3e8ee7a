// Terms for claims about lists of names. Nothing here is built into a program.

pub spec fn has_no_repeats(names: [Text]) -> Bool {
  every later in 0..names.size {
    every earlier in 0..later { names[earlier] != names[later] }
  }
}

// Whether the map has both keys, and got `first` before `second`.
pub spec fn comes_before<V>(map: Map<Text, V>, first: Str, second: Str) -> Bool {
  map.position(first) is some(i) and map.position(second) is some(j) and i < j
}

// Whether these keys are in the map's order, and so none is repeated.
pub spec fn follows_order_of<V>(map: Map<Text, V>, keys: [Text]) -> Bool {
  every later in 0..keys.size {
    every earlier in 0..later { comes_before(map, keys[earlier], keys[later]) }
  }
}
