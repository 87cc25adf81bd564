// Makes a trace's pages look as if some components had been quiet throughout.
import ./header { Header }
import ./page { Page }

pub data UnknownName { name: Text }

UnknownName is Shown {
  fn text(self) -> LogLine { "the trace has no component named {@name}" }
}

// The components that are silenced, in the header's order.
pub type Silence { pub readonly components: Set<Size> }

pub fn Silence.of(head: Header, names: [Text]) -> Silence {
  wanted = Set.of(names)
  var components = Set<Size>(), found = Set<Text>()
  for index, component in head.components {
    if not wanted.has(component.name) { continue }
    components.add(index)
    found.add(component.name)
  }

  for name in names {
    if not found.has(name) { fail UnknownName { name } }
  }

  Silence { components }
}

// Calls `visit` with the page as it would have been. It's only copied if something is silenced.
pub inline fn Silence.apply<E>(self, recorded: Page, visit: fn(Page) fails E) {
  if @components.is_empty() { visit(recorded) } else { visit(recorded.without(@components)) }
}
