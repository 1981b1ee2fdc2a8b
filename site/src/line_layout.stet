// The heading and the tabs that a line's screens share.
import router
import widgets/tabs { Panel, Tabs }
import ../../src/board
import ./layout { Shell }

table Tab     | label: Str {
  board       | "Board"
  corrections | "Corrections"
  set_up      | "Set-up"
}

pub view LineLayout(line_id: Text, children: view()) at "/lines/{line_id}" in Shell {
  live heading = await Server.board.heading(line_id)
  live offered = Tab.all.filter(tab => tab != :set_up or @heading.may_set_up)
  live selected = tab_at(router.segments().get(2) else "")

  <title>{@heading.name}</title>
  <header class="line-header">
    <h1>{@heading.name}</h1>
    <Tabs
      id="line"
      aria-label="This line"
      items={@offered}
      selected={@selected}
      on.select={router.push(address_of(line_id, value))}
    >
      view label(tab) { {tab.label} }
    </Tabs>
  </header>
  <Panel id="line" class="panels">children()</Panel>
}

table tab_at(segment: Str) -> Tab {
  "corrections" => :corrections
  "set-up"      => :set_up
  else          => :board
}

fn address_of(line_id: Str, tab: Tab) -> Href {
  match tab {
    :board => "/lines/{line_id}"
    :corrections => "/lines/{line_id}/corrections"
    :set_up => "/lines/{line_id}/set-up"
  }
}
