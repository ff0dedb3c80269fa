// The British spelling box.
import ./focus
import ./spelling_choice

pub view SpellingBox() {
  live presses = focus.checkbox_presses()

  <label on.pointerdown={@presses.hear_pointer()} on.keydown={@presses.hear_key()}>
    <input
      type="checkbox"
      checked={spelling_choice.is_british}
      on.change={
        spelling_choice.set_british(checked)
        @presses.to_field_if_clicked()
      }
    />
    "British spelling"
  </label>
}
