// Where the focus goes after a control is pressed. On an unfinished sheet, a click must leave it in
// the field. Otherwise the next word would be lost, and its space would press the control again.
//
// So a new control ends its handler with one of these:
// - `to_field()`, if the player will type next however they pressed it, as after Hint;
// - `to_field_if_clicked(event)`, if someone on the keyboard may want to stay, as on Mute. A
//   checkbox does that through `checkbox_presses`;
// - `after_dialog()`, if it closes a dialog;
// - `to_finale()`, if it puts a finished lyric on the sheet.
//
// One that opens another tune or undoes a finish needs nothing, since the field and the finale each
// take the focus as they appear. A dialog looks after the focus while it's open. focus.tests clicks
// each kind of control, to find one that's been missed.
import ./game

// A phone's keyboard would cover the tune, so there the field waits to be tapped.
pub fn to_field() {
  if game.lyric is none and not Window.matches_media("(pointer: coarse)") { Window.focus("word") }
}

pub fn to_finale() { Window.focus("finale") }

// Enter and Space send a button a click too, but its count is 0.
pub fn to_field_if_clicked(event: PointerEvent) {
  if event.click_count > 0 { to_field() }
}

// A checkbox acts on its change, which has no count. Its click has one, but comes first, and moving
// the focus then can lose the change. So this remembers which last pressed it, a pointer or a key.
pub helper checkbox_presses() {
  var is_by_pointer = false

  pub fn hear_pointer() { @is_by_pointer = true }

  pub fn hear_key() { @is_by_pointer = false }

  pub fn to_field_if_clicked() {
    if @is_by_pointer { to_field() }
  }
}

// A dialog hands the focus back to its button as it goes, so this waits for that. On a finished
// sheet the focus then stays on the button, unless the dialog was left by picking a tune.
pub action after_dialog(has_picked_tune: Bool = false) {
  overlap if running

  await next_draw()
  if has_picked_tune and game.lyric is not none { to_finale() } else { to_field() }
}
