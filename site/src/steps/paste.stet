import icons { Icon }
import uploads
import ../work

pub view PasteStep() {
  var problem = ""

  action open(files: List<File>) {
    queue if running

    file = files.first() else return
    text = await Files.read_text(file)
    if text is some(typed) and not typed.has(0) {
      @problem = ""
      work.retype(typed.replace("\r\n", "\n"))
    } else {
      @problem = "That isn't a plain text file. Open it, copy all of its text, and paste that here."
    }
  }

  <div class="row">
    if work.is_empty {
      <button on.click={work.retype(work.sample)}>
        <Icon name={icons.sparkles}/>"Try the example"
      </button>
      <uploads.FileButton
        class="ghost"
        accept=".txt,text/plain"
        multiple={false}
        on.files={open(value)}
      >
        <Icon name={icons.file_text}/>"Open a text file"
      </uploads.FileButton>
    } else {
      <p class="muted" role="status">{summary()}</p>
      <button class="ghost end" on.click={work.start_over()}>
        <Icon name={icons.eraser}/>"Start over"
      </button>
    }
  </div>
  if @problem != "" and work.is_empty { <p class="alert danger" role="alert">{@problem}</p> }
  <textarea
    aria-label="Your menu"
    spellcheck="false"
    wrap="off"
    placeholder="Paste your menu here. It might look like this:\n\n{work.sample}"
    value={work.text}
    on.input={work.retype(value)}
  ></textarea>
}

fn summary() -> Text {
  sections = work.menu.sections
  dishes = sections.sum(section => section.dishes.size)
  "Found {dishes.with_noun("dish", "dishes")} in {sections.size.with_noun("section", "sections")}."
}
