import test_tabs { BrowserTab, css, open_tab }

// The words in a page's body, with one space for each run of tags and spaces.
pub fn words_in(html: Str) -> Text {
  body = html.cut_text("<body").1 else panic("a page has a body")
  text = body.split('<').list().map(part => part.cut('>').1 else "").join(" ")
  text.words().list().join(" ")
}

// Opens the page, pastes a menu and goes to one of the steps.
pub fn open_at(step: Str, menu: Str) -> BrowserTab {
  tab = open_tab("/")
  tab.paste("Your menu", menu)
  tab.click(css("[role=tab]", showing: step))
  tab
}

// Each dish in the preview, as its name and then its prices.
pub fn previewed(tab: BrowserTab) -> List<Text> { tab.texts(css(".menu-line")) }
