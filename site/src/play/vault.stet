// Keeps the save in the browser's storage, and the same in every tab.
import json
import storage
import widgets/toasts
import ../rules/catalog { Case }
import ./entries { Entry, Key, assembled, entries_in, key_prefix, next_stamp, read_key, writes_for }
import ./old_save { OldSave, read_old_save }
import ./saves { Saves }

pub helper vault(on.outside_change) {
  // Earlier releases kept everything under this key. It's never written now.
  live old_save = storage.slot(
    "one-pot-or-two",
    OldSave {},
    from_text: read_old_save,
    on.outside_change: on.outside_change(),
  )

  live other_tabs = storage.watch(key_prefix, on.outside_change: catch_up())

  // What storage held when this tab last read it or wrote it, so that only changes are parsed.
  var texts = stored_texts()

  // What those texts say, with any changes that haven't been written yet.
  var entries = entries_in(@texts)

  // These couldn't be written. The game goes on with them, and the next change tries again.
  var unsaved = List<Key>()
  var failures = 0

  live earlier = @old_save.value.upgraded()
  pub live value = assembled(@earlier, @entries)

  task warn_of_failure {
    run while not @unsaved.is_empty()
    restart on @failures

    warning = "Your changes couldn't be saved on this device."
    if await toasts.show_with_button(warning, "Try again", kind: :error, duration: 0s) {
      catch_up()
      write_unsaved()
    }
  }

  pub fn catch_up() {
    @old_save.read_again()
    now = stored_texts()
    changed = now.filter((name, text) => @texts.get(name) != text)
    gone = @texts.keys().filter(name => not now.has(name))
    if changed.is_empty() and gone.is_empty() { return }

    for key in (changed.keys() + gone).filter_map(read_key) {
      _ = @entries.swap_remove(key)
      @unsaved.retain(other => other != key)
    }

    for key, entry in entries_in(changed) { @entries[key] = entry }
    @texts = now
    on.outside_change()
  }

  // Changes the newest save, even if this tab hadn't heard of it. Only what's done to the given
  // tray or crate is kept.
  pub fn change<R: Owned>(case: Case, make_change: fn(edit Saves) -> R) -> R {
    catch_up()
    var after = copy @value
    outcome = make_change(edit after)
    for (key, entry) in writes_for(case, @value, after, next_stamp(@entries)) {
      if entry is some(new) { @entries[key] = new } else { _ = @entries.swap_remove(key) }
      if not @unsaved.has(key) { @unsaved.push(key) }
    }

    write_unsaved()
    outcome
  }

  // It stops at a failure, so that a deal isn't removed before the play that replaces it is saved.
  fn write_unsaved() {
    while @unsaved.first() is some(key) {
      (name, text) = (key.text(), @entries.get(key).map(entry => json.encode(entry)))
      if not Storage.set(:local, name, text) {
        @failures += 1
        return
      }

      if text is some(written) { @texts[name] = written } else { _ = @texts.swap_remove(name) }
      _ = @unsaved.remove(0)
    }
  }
}

fn stored_texts() -> Map<Text, Text> {
  var texts = Map<Text, Text>()
  for name in Storage.keys(:local) {
    if name.starts_with(key_prefix) { texts[name] = Storage.get(:local, name) else continue }
  }

  texts
}
