// Writes a list of components as every command shows one: with commas between them, or as "-" if
// it's empty.
import ./header { Header }

pub fn of(head: Header, components: [Size]) -> Text {
  var text = ""
  add_entries(
    edit text,
    components,
    _ => true,
    (edit line, at) => { line.add(head.components[components[at]].name) },
  )

  text
}

// Takes an item for each component, and adds the names of those whose item is chosen.
pub fn add_chosen<T>(edit text: Text, head: Header, items: [T], is_chosen: fn(T) -> Bool) {
  add_entries(edit text, items, is_chosen, (edit line, component) => {
    line.add(head.components[component].name)
  })
}

// For entries that are more than a name. `add_entry` gets the position of each chosen item.
pub fn add_entries<T>(
  edit text: Text,
  items: [T],
  is_chosen: fn(T) -> Bool,
  add_entry: fn(edit Text, Size),
) {
  size_before = text.size
  for at, item in items {
    if not is_chosen(item) { continue }
    if text.size > size_before { text.push(',') }
    add_entry(edit text, at)
  }

  if text.size == size_before { text.push('-') }
}
