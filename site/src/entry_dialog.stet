// The dialog in which a glossary entry is added or edited.
import unicode
import widgets/dialog
import ./glossary { Entry }
import ./jobs { Job }
import ./saved_glossary
import ./synonym_picker { SynonymPicker }

type Subject = new_entry(name: Text) | existing(Entry)

var subject: Subject? = none

pub fn add(name: Str) { @subject = :new_entry(name) }

pub fn change(entry: Entry) { @subject = :existing(entry) }

fn close() { @subject = none }

// A stray click outside doesn't close it, so that a half-filled form isn't lost.
pub view EntryDialog() {
  if @subject is some(subject) {
    <dialog.AlertDialog aria-labelledby="entry-title" on.close={close()}>
      match subject {
        :new_entry(name) => {
          <h2 id="entry-title">"Add to the glossary"</h2>
          if not name.is_empty() { <SynonymPicker name={name} on.added={close()}/> }
          <EntryForm first_name={name} original={none}/>
        }
        :existing(entry) => {
          <h2 id="entry-title">"Edit {entry.name}"</h2>
          <EntryForm first_name={entry.name} original={entry}/>
        }
      }
    </dialog.AlertDialog>
  }
}

view EntryForm(first_name: Str, original: Entry?) {
  var name = Text(first_name)
  var synonyms = glossary.write_synonyms(original?.synonyms else [])
  var note = original?.note else ""
  var is_usually_low = original?.is_usually_low else false
  var problem: Text? = none

  // A new entry starts with no job, so that it can't get one by accident.
  var job: Job? = original?.job

  fn submit() {
    picked = @job else {
      @problem = "Choose its job. If you aren't sure, it's better left unknown."
      return
    }

    entry = Entry {
      name: unicode.trim(@name),
      job: picked,
      synonyms: glossary.read_synonyms(@synonyms),
      note: unicode.trim(@note),
      is_usually_low: @is_usually_low,
    }

    saved_glossary.save(entry, original) catch refusal {
      @problem = refusal.message()
      return
    }

    close()
  }

  <form on.submit={submit()}>
    <label>"Name" <input autofocus value={edit @name}/></label>
    <label>
      "Job"
      <select value={edit @job}>
        <option value="">"Choose…"</option>
        for choice in Job.all { <option value={choice.name}>{choice.label}</option> }
      </select>
    </label>
    <label>"What it does" <input value={edit @note}/></label>
    <label>
      "Other names"
      <textarea rows="2" value={edit @synonyms}></textarea>
      <small>"Put a semicolon between names. A comma is part of a name."</small>
    </label>
    <label>
      <input type="checkbox" checked={edit @is_usually_low}/>"It's rarely used above 1%"
    </label>
    if @problem is some(message) { <p class="alert danger" role="alert">{message}</p> }
    <footer>
      <button type="button" on.click={close()}>"Cancel"</button>
      <button class="primary">"Save"</button>
    </footer>
  </form>
}
