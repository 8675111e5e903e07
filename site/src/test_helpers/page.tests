// Opens the page, works its controls and reads its words, in the ways that several files' tests do.
import test_tabs { BrowserTab, css, open_tab }
import ../commission { Commission }
import ../design { Design }
import ../model { Stock }
import ../paper { Paper }

// This stays on the framed plan.
pub fn open_boat(
  design: Design,
  stock: Stock = Stock {},
  chosen_paper: Paper? = none,
) -> BrowserTab {
  open_tab("/{Commission { design, stock, chosen_paper }.address()}")
}

pub fn go_to_workshop(tab: BrowserTab) { tab.click("Cardboard model") }

// `query` is the part of a link after its question mark.
pub fn open_workshop(query: Str = "") -> BrowserTab {
  tab = open_tab("/?{query}")
  go_to_workshop(tab)
  tab
}

pub fn open_workshop_with(design: Design, stock: Stock, chosen_paper: Paper? = none) -> BrowserTab {
  tab = open_boat(design, stock, chosen_paper)
  go_to_workshop(tab)
  tab
}

pub fn open_workshop_with_tug() -> BrowserTab {
  tab = open_tab("/")
  tab.click("Tug")
  go_to_workshop(tab)
  tab
}

pub fn set_tonnes(tab: BrowserTab, tonnes: Str) {
  tab.type("Weight in tonnes", tonnes)
  tab.press("enter")
}

pub fn paper_shown(tab: BrowserTab) -> List<Text> {
  tab.texts(css("[aria-label='Print on'] [aria-pressed=true]"))
}

pub fn steps_on_screen(tab: BrowserTab) -> List<Text> { tab.texts(css(".bench li")) }

pub fn has_step(tab: BrowserTab, words: Str) -> Bool { tab.has_text(css(".bench ol"), words) }

pub fn expect_layers(tab: BrowserTab, count: Int) {
  expect tab.texts(css(".layer-number")) == List.filled_by(count, index => "{index + 1}")
}

// The number in the margin isn't cut out, so it's no label.
pub fn labels_of(tab: BrowserTab, layer: Int) -> List<Text> {
  tab.texts(css("[data-number='{layer}'] text:not(.layer-number)"))
}

pub fn tab_count(tab: BrowserTab, layer: Int) -> Int {
  tab.count(css("[data-number='{layer}'] .number-tab"))
}
