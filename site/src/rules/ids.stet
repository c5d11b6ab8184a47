// A tree or a bat is known by its id, which is its place in the list of them.

pub fn of<T>(items: [T]) -> List<Size> { List.filled_by(items.size, id => Size(id)) }

// The ids of the items that pass this test, in order.
pub fn matching<T>(items: [T], is_wanted: fn(T) -> Bool) -> List<Size> {
  var found = List<Size>()
  for id, item in items {
    if is_wanted(item) { found.push(id) }
  }

  found
}

expect of([7, 8, 9]) == [0, 1, 2] and matching([7, 8, 9], number => number != 8) == [0, 2]
