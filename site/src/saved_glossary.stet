// The glossary as it's been edited, which is kept in the browser.
import json { Json }
import storage
import widgets/toasts
import ./glossary { Entry, Glossary }
import ./starter_glossary

data Saved { entries: List<Entry> }
Saved is Json

live store = storage.slot("glossary", Saved { entries: starter_glossary.entries })

pub live current = Glossary(@store.value.entries)

pub live is_edited = @store.value.entries != starter_glossary.entries

pub fn save(entry: Entry, replaced: Entry?) {
  @store.change(saved => glossary.save(edit saved.entries, entry, replaced: replaced))
}

pub action remove(entry: Entry) {
  overlap if running

  @store.change(saved => saved.entries.retain(other => other.name != entry.name))
  if await toasts.show_with_button("{entry.name} was removed from the glossary.", "Undo") {
    // One of its names may have been given to another entry since.
    save(entry, none) catch refusal { toasts.show(refusal.message(), kind: :error) }
  }
}

pub fn reset() { @store.set(Saved { entries: starter_glossary.entries }) }
