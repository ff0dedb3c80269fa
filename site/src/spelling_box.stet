// The player's choice of how the band spells, which is the same for every tune.
import storage
import ./dialect { Dialect }

live is_british = storage.slot("british_spelling", false)
pub live dialect = if @is_british.value { Dialect.british() } else { Dialect.american() }

// After a click, the page gives the focus back to the field, or the space after the next word would
// change the box again. After a key, the focus stays here.
pub view SpellingBox(on.pointer_change) {
  var is_by_pointer = false

  <label on.pointerdown={@is_by_pointer = true} on.keydown={@is_by_pointer = false}>
    <input
      type="checkbox"
      checked={@is_british.value}
      on.change={
        @is_british.set(checked)
        if @is_by_pointer { on.pointer_change() }
      }
    />
    "British spelling"
  </label>
}
