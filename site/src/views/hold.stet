import icons { Icon }
import ../review { reason_for, remedies_for }
import ../rules/menu { Item }
import ../rules/quote { Hold }
import ../work
import ./preview

// Says why a dish or an extra is being kept off the page.
pub view HoldNotice(hold: Hold, children: view()) {
  <div class="hold">
    <p>
      <Icon name={icons.hand}/><span><strong>"Held for review. "</strong>{reason_for(hold)}</span>
    </p>
    children()
  </div>
}

pub view Remedies(dish: Item, heading: Item) {
  for i, remedy in remedies_for(dish, heading) key i {
    <button
      class="small"
      aria-label="{dish.name}: {remedy.label}"
      on.click={
        work.correct(dish.spot, remedy.field, remedy.text)
        preview.follow(dish.spot)
      }
    >
      {remedy.label}
    </button>
  }
}
