// Makes a trace's pages look as if some components had been quiet throughout.
import cli
import ./header { Header }
import ./page { Page }

// What the command line asks for. The field's comment is its help.
pub type Silencing {
  silence: List<Names>,  // answer as if these components, joined by commas, had stayed quiet
}

type Names = Text where not it.split(',').any(name => name.is_empty()), "has an empty name"

pub Silencing is cli.Cli { silence as "--silence NAMES" }

pub fn Silencing.names(self) -> List<Text> {
  @silence.flat_map(joined => joined.split(',').map(name => "{name}"))
}

pub data UnknownName { name: Text }

UnknownName is Shown {
  fn text(self) -> LogLine { "the trace has no component named {@name}" }
}

// The components that are silenced, in the header's order.
pub type Silence { pub readonly components: Set<Size> }

pub fn Silence.of(head: Header, names: [Text]) -> Silence {
  claim succeeds == every name in names {
    any component in head.components { component.name == name }
  }

  claim if succeeds {
    every index: Size {
      result.components.has(index)
        == (head.components.get(index) is some(component) and names.has(component.name))
    }
  }

  known = Set.of(head.components.map(component => component.name))
  for name in names {
    if not known.has(name) { fail UnknownName { name } }
  }

  wanted = Set.of(names)
  var components = Set<Size>()
  for index, component in head.components {
    if wanted.has(component.name) { components.add(index) }
  }

  Silence { components }
}

// Calls `visit` with the page as it would have been. It's only copied if something is silenced.
pub inline fn Silence.apply<E>(self, recorded: Page, visit: fn(Page) fails E) {
  // Rule 8: the silenced components are quiet, and the others are just as they were.
  claim hand_over.calls.size == 1
  claim before hand_over(page, _) {
    page.length == recorded.length and every component: Size, tick: Int {
      page.is_busy(component, tick)
        == (recorded.is_busy(component, tick) and not @components.has(component))
    }
  }

  if @components.is_empty() {
    hand_over(recorded, visit)
  } else {
    hand_over(recorded.without(@components), visit)
  }
}

// A claim can't name the calls of `visit`, so it names these.
inline fn hand_over<E>(page: Page, visit: fn(Page) fails E) { visit(page) }
