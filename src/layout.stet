// What a trace's bytes mean, for the claims of the code that reads them.
import ./header { Header }
import ./page { Page }

// Whether `page` is what the bytes at `offset` say: each component's states in turn.
pub spec fn is_page_at(page: Page, head: Header, contents: [u8], offset: Int) -> Bool {
  has_components(page, head, contents, offset, head.components.size)
}

// The same, for a page in which just the first `count` components have been marked.
pub spec fn has_components(
  page: Page,
  head: Header,
  contents: [u8],
  offset: Int,
  count: Int,
) -> Bool {
  opaque

  every tick in 0..page.length, component: Size {
    page.is_busy(component, tick)
      == (component < count
        and head.components.get(component) is some(described)
        and contents.get(offset + component * page.length + tick) is some(state)
        and described.busy_states.has(state))
  }
}

// Marks a component's states, which are the next of the page's bytes.
pub inline fn mark_next(edit page: Page, head: Header, component: Size, states: [u8]) {
  proved require every lane in page.lanes { lane.component < component }
  claim page.length == old page.length and every lane in page.lanes { lane.component <= component }
  claim every contents: List<u8>, offset: Size {
    if has_components(old page, head, contents, offset, component)
        and appears_at(contents, states, offset + component * page.length) {
      has_components(page, head, contents, offset, component + 1)
    }
  }

  page.mark(component, head.components[component].busy_states, states)
}
