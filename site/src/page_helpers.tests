import test_tabs { BrowserTab, css, wait }

pub fn socket(number: Int) -> Text { css("#socket-{number}") }

pub fn wait_for_reply() { wait(2s) }

pub fn coils(tab: BrowserTab, owner: Str) -> List<Text> {
  tab.texts(css(".coil.{owner}:not(.ghost)"))
}

pub fn scores(tab: BrowserTab) -> List<Text> { tab.texts(css(".score")) }

// Whether the stage draws just these arcs, each given as "14-55".
pub fn shows_arcs(tab: BrowserTab, arcs: [Str]) -> Bool {
  tab.count(css(".bolt")) == arcs.size
    and arcs.all(arc => tab.count(css(".bolt[data-arc='{arc}']")) == 1)
}
