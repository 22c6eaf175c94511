import ./conversion { menu_of, typed_legend }
import ./draft { Draft }
import ./reading/outline { outline_of }
import ./reading/roles { roles_of }
import ./reading/scans { scan }
import ./rules/card { Card, publish }
import ./rules/raise { Raise }

// The card for a typed menu. Its lines' ids are their numbers.
pub fn card_for(text: Str, raise: Raise = Raise {}) -> Card {
  var draft = Draft {}
  draft.retype(text)
  scans = scan(draft.lines)
  outline = outline_of(scans, roles_of(scans, draft.roles))
  menu = menu_of(outline, draft)
  publish(menu, typed_legend(outline, menu), raise)
}

// The words in a page's body, with one space for each run of tags and spaces.
pub fn words_in(html: Str) -> Text {
  body = html.cut_text("<body").1 else panic("a page has a body")
  text = body.split('<').list().map(part => part.cut('>').1 else "").join(" ")
  text.words().list().join(" ")
}
