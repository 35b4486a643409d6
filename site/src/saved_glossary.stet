// The glossary as it's been edited, which is kept in the browser.
import json { Json }
import storage
import ./glossary { Entry, Glossary }
import ./starter_glossary

data Saved { entries: List<Entry> }
Saved is Json

live store = storage.slot("glossary", Saved { entries: starter_glossary.entries })

pub live current = Glossary(@store.value.entries)
