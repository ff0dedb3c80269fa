// The British spelling box.
import ./spelling_choice

// After a click, the page gives the focus back to the field, or the space after the next word would
// change the box again. After a key, the focus stays here.
pub view SpellingBox(on.pointer_change) {
  var is_by_pointer = false

  <label on.pointerdown={@is_by_pointer = true} on.keydown={@is_by_pointer = false}>
    <input
      type="checkbox"
      checked={spelling_choice.is_british}
      on.change={
        spelling_choice.set_british(checked)
        if @is_by_pointer { on.pointer_change() }
      }
    />
    "British spelling"
  </label>
}
