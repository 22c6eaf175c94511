// A field that shows what was read, and lets the owner correct it or put it back.
import icons { Icon }
import ../reading/fields { Field }
import ../reading/prices { typed_prices }
import ../rules/menu { Item, Spot }
import ../work
import ./preview

pub view FieldInput(
  spot: Spot,
  field: Field,
  label: Str,
  hint: Str = "",
  is_wrong: Bool = false,
  ...label,
) {
  live fields = work.fields_at(spot)
  live was = @fields.get(field)
  live now = work.draft.corrected(spot, field, @was)

  // The name as it was typed, so that a field's label holds still while the name is corrected.
  live full_label = "{label} of {if @fields.name == "" { "the unnamed one" } else { @fields.name }}"

  <label class="field" class.corrected={@now != @was} on.focusin={preview.follow(spot)} ...>
    <span class="field-label">{label}</span>
    if field == :description {
      <textarea
        rows="1"
        aria-label={@full_label}
        value={@now}
        on.input={work.correct(spot, field, value)}
      ></textarea>
    } else {
      <input
        aria-label={@full_label}
        aria-invalid={is_wrong}
        autocomplete="off"
        placeholder={hint}
        value={@now}
        on.input={work.correct(spot, field, value)}
      />
    }
    if @now != @was {
      <button
        type="button"
        class="ghost icon small"
        aria-label="Undo: {@full_label}"
        data-tip="Back to what was typed"
        on.click={work.correct(spot, field, @was)}
      >
        <Icon name={icons.undo_2}/>
      </button>
    }
  </label>
}

// What an empty price field stands for.
pub fn price_hint(heading: Item) -> Text {
  if heading.asking is :prices(shared) { "{typed_prices(shared)} shared" } else { "" }
}
