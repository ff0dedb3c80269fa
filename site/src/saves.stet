// Keeps each tune's progress under a key of its own in the browser. So a damaged entry costs one
// tune, and a word rewrites only its own tune's entry, however many there are.
import json
import storage
import widgets/toasts
import ./deeds { Deed }
import ./older_save
import ./progress { Progress }
import ./puzzle { TuneId }
import ./round { Round }
import ./tune_names { parse_save_key, save_key }

const prefix = "progress/"

// `text` is what storage held when it was last read or written. `progress` is ahead of that while
// storage is full.
data Entry { text: Text?, progress: Progress, is_unreadable: Bool = false, is_saved: Bool = true }

fn Entry.of(text: Str) -> Entry {
  progress = json.try_decode<Progress>(text)
  Entry { text, progress: progress else Progress(), is_unreadable: progress is none }
}

// Brings the entries up to date with storage, and decodes just those whose text has changed.
fn refreshed(take entries: Map<Text, Entry>) -> Map<Text, Entry> {
  var stored = Set<Text>()
  for name in Storage.keys(:local) {
    key = name.strip_prefix(prefix) else continue
    text = Storage.get(:local, name) else continue
    stored.add(key)
    if entries.get(key)?.text != text { entries[key] = Entry.of(text) }
  }

  entries.retain((key, entry) => entry.text is none or stored.has(key))
  entries
}

fn Entry.save(edit self, key: Str) {
  if @is_unreadable { _ = Storage.set(:local, "progress.unread/{key}", @text) }
  text = json.encode(@progress)
  if Storage.set(:local, prefix + key, text) { self = Entry { text, progress: @progress } }
}

pub helper saved_tunes(on.outside_change) {
  // This is never written. A tune is read from it until it has an entry of its own.
  live older = storage.slot("progress", Map<Text, Progress>(), from_text: older_save.read)
  var entries = refreshed(Map())

  // This hears the older save's key too, which a tab that has the older page may still write.
  live _other_tabs = storage.watch("progress", on.outside_change: {
    read_again()
    on.outside_change()
  })

  fn read_again() {
    @older.read_again()
    @entries = refreshed(@entries)
  }

  pub fn get(id: TuneId) -> Progress {
    @entries.get(save_key(id))?.progress else @older.value.get(save_key(id)) else Progress()
  }

  pub fn all() -> Map<TuneId, Progress> {
    ids = (@older.value.keys() + @entries.keys()).filter_map(key => parse_save_key(key))
    Map.of(ids, id => (id, get(id)))
  }

  // Adds to the newest that's saved, even if this tab hasn't heard of it yet.
  pub fn record(id: TuneId, round: Round, deed: Deed) {
    read_again()
    had_failed = @entries.any((_, entry) => not entry.is_saved)

    var progress = get(id)
    last_change = @entries.map((_, entry) => entry.progress.change_number).max() else 0
    deeds.record(edit progress, id, round, deed, last_change)
    edit changed = @entries.get_or_insert(save_key(id), Entry { text: none, progress: Progress() })
    changed.progress = progress
    changed.is_saved = false

    for key in @entries.keys() {
      if not @entries[key].is_saved { @entries[key].save(key) }
    }

    if not had_failed and @entries.any((_, entry) => not entry.is_saved) {
      toasts.show("Your changes couldn't be saved on this device.", kind: :error, duration: 0s)
    }
  }
}
