// Turns a restaurant's loosely typed menu into a page for phones.
import icons { Icon }
import widgets/dialog
import widgets/tabs
import widgets/toasts
import widgets/tooltips
import ./conversion { card_for }
import ./output/money { Money }
import ./steps { Step }
import ./steps/dishes { DishesStep }
import ./steps/download { DownloadStep, PriceChanges, StraySymbols }
import ./steps/extras { ExtrasStep }
import ./steps/paste { PasteStep }
import ./steps/raise { RaiseStep }
import ./steps/sections { SectionsStep }
import ./steps/sizes { SizesStep }
import ./steps/symbols { SymbolsStep }
import ./views/preview { Phone }
import ./work

const example = card_for(work.sample)

// A narrow window has no room for the preview beside the steps, so there it opens over them.
var is_previewing = false

view Page() {
  <div class="app" id="top">
    <header class="bar">
      <h1><Icon name={icons.utensils_crossed}/>"Typed Menu to Page"</h1>
      <StepTabs/>
    </header>
    <main><tabs.Panel id="steps" class="step"><CurrentStep/></tabs.Panel></main>
    if @is_previewing {
      <dialog.Dialog class="preview-dialog" aria-label="Preview" on.close={@is_previewing = false}>
        <Preview/>
        <button on.click={@is_previewing = false}>"Close"</button>
      </dialog.Dialog>
    } else {
      <aside aria-label="Preview"><Preview/></aside>
    }
    <toasts.ToastList/>
    <tooltips.Tooltips/>
  </div>
}

view StepTabs() {
  <tabs.Tabs
    id="steps"
    class="steps"
    aria-label="Steps"
    items={Step.all}
    selected={steps.current}
    on.select={steps.go_to(value)}
  >
    view label(step) {
      <span class="step-number" aria-hidden="true">"{Int(step) + 1}"</span>
      <span class="step-label">{step.label}</span>
      count = steps.to_review(step)
      if count > 0 {
        <span class="step-count">"{count}"<span class="sr-only">" to review"</span></span>
      }
    }
  </tabs.Tabs>
}

view CurrentStep() {
  <hgroup>
    <h2 id="step-title" tabindex="-1">{steps.current.title}</h2>
    <p>{steps.help_for(steps.current)}</p>
  </hgroup>
  match steps.current {
    :paste => <PasteStep/>
    :download if work.is_empty => {
      <StraySymbols/>
      <NothingYet/>
      if work.is_listing_kept { <PriceChanges/> }
    }
    _ if work.is_empty => <NothingYet/>
    :sections => <SectionsStep/>
    :dishes => <DishesStep/>
    :sizes => <SizesStep/>
    :extras => <ExtrasStep/>
    :symbols => <SymbolsStep/>
    :raise => <RaiseStep/>
    :download => <DownloadStep/>
  }
  <StepButtons/>
}

view NothingYet() {
  <div class="empty sheet">
    <p>"There's no menu here yet."</p>
    <button on.click={steps.turn_to(:paste)}>"Paste your menu"</button>
  </div>
}

view StepButtons() {
  <footer class="step-buttons">
    if steps.previous is some(step) {
      <button class="ghost" on.click={steps.turn_to(step)}>
        <Icon name={icons.arrow_left}/>"Back"
      </button>
    }
    <button class="open-preview" on.click={@is_previewing = true}>
      <Icon name={icons.smartphone}/>"Preview"
    </button>
    if steps.next is some(step) {
      <button class="primary next" disabled={work.is_empty} on.click={steps.turn_to(step)}>
        "Next: {step.label}"<Icon name={icons.arrow_right}/>
      </button>
    }
  </footer>
}

view Preview() {
  if work.is_empty {
    <Phone card={example} theme={:trattoria} money={Money { currency: :plain }}/>
    <p class="caption">"This is the example. Your own menu will appear here."</p>
  } else {
    <Phone card={work.card} theme={work.draft.theme} money={work.money}/>
    <p class="caption">"What your diners will see"</p>
  }
}
