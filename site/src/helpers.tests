// The words in a page's body, with one space for each run of tags and spaces.
pub fn words_in(html: Str) -> Text {
  body = html.cut_text("<body").1 else panic("a page has a body")
  text = body.split('<').list().map(part => part.cut('>').1 else "").join(" ")
  text.words().list().join(" ")
}
