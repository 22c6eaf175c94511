// Turns a restaurant's loosely typed menu into a page for phones.
import icons { Icon }
import widgets/tabs
import widgets/toasts
import ./conversion { card_for }
import ./output/money { Money }
import ./steps { Step }
import ./steps/paste { PasteStep }
import ./views/preview { Phone }
import ./work

const example = card_for(work.sample)

view Page() {
  <div class="app">
    <header class="bar">
      <h1><Icon name={icons.utensils_crossed}/>"Typed Menu to Page"</h1>
      <StepTabs/>
    </header>
    <main><tabs.Panel id="steps" class="step"><CurrentStep/></tabs.Panel></main>
    <aside aria-label="Preview"><Preview/></aside>
    <toasts.ToastList/>
  </div>
}

view StepTabs() {
  <tabs.Tabs
    id="steps"
    class="steps"
    aria-label="Steps"
    items={Step.all}
    selected={steps.current}
    on.select={steps.go_to(value)}
  >
    view label(step) {
      <span class="step-number" aria-hidden="true">"{Int(step) + 1}"</span>
      {step.label}
    }
  </tabs.Tabs>
}

view CurrentStep() {
  <hgroup>
    <h2>{steps.current.title}</h2>
    <p>{steps.current.help}</p>
  </hgroup>
  match steps.current {
    :paste => <PasteStep/>
  }
}

view Preview() {
  if work.is_empty {
    <Phone card={example} theme={:trattoria} money={Money { currency: :plain }}/>
    <p class="caption">"This is the example. Your own menu will appear here."</p>
  } else {
    <Phone card={work.card} theme={:trattoria} money={work.money}/>
    <p class="caption">"What your diners will see"</p>
  }
}
