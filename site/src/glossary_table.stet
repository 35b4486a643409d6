import fields
import icons { Icon }
import extra/data_table
import widgets/dialog
import ./entry_dialog
import ./glossary { Entry }
import ./job_badge { JobBadge }
import ./saved_glossary

// An entry as plain text, which the table can search and sort.
data Row { name: Text, job: Text, note: Text, synonyms: Text }
Row is fields.Fields

fn row_for(entry: Entry) -> Row {
  clue = if entry.is_usually_low { " Rarely over 1%." } else { "" }
  Row {
    name: entry.name,
    job: entry.job.label,
    note: entry.note + clue,
    synonyms: glossary.write_synonyms(entry.synonyms),
  }
}

pub view GlossaryTable() {
  live columns = [
    data_table.column("name", "Name", cell_class: "wrap"),
    data_table.column("job", "Job", filter: true),
    data_table.column("note", "What it does", sortable: false, cell_class: "wrap"),
    data_table.column("synonyms", "Other names", sortable: false, cell_class: "wrap"),
    data_table.actions_column("Actions", width: 100),
  ]

  live rows = saved_glossary.current.entries.map(entry => row_for(entry))
  live table = data_table.table(@rows, row => row.name, @columns, default_sort: "name")

  <section class="panel glossary">
    <header>
      <hgroup>
        <h2>"Glossary"</h2>
        <p>"A name only gets a job if it's here. Your changes are kept in this browser."</p>
      </hgroup>
      <button class="ghost" disabled={not saved_glossary.is_edited} on.click={await reset()}>
        "Reset"
      </button>
      <button class="primary" on.click={entry_dialog.add("")}>
        <Icon name={icons.plus}/>"Add an entry"
      </button>
    </header>
    <div class="row">
      <data_table.Search table={@table} label="Search the glossary"/>
      <data_table.Filter table={@table} field="job"/>
    </div>
    <data_table.Table
      table={@table}
      label="Glossary entries"
      empty="The glossary is empty, so every name is unknown."
    >
      view cell(row, field) {
        entry =
          saved_glossary.current.entries.first_where(entry => entry.name == row.name) else return
        match field {
          "name" => <b>{entry.name}</b>
          "job" => <JobBadge entry={entry}/>
          "actions" => <Actions entry={entry}/>
          else => "{@table.cell_text(row, field)}"
        }
      }
    </data_table.Table>
    <data_table.Footer table={@table}/>
  </section>
}

view Actions(entry: Entry) {
  <div class="actions">
    <button
      class="ghost icon small"
      aria-label="Edit {entry.name}"
      on.click={entry_dialog.change(entry)}
    >
      <Icon name={icons.pencil}/>
    </button>
    <button
      class="ghost icon small"
      aria-label="Remove {entry.name}"
      on.click={saved_glossary.remove(entry)}
    >
      <Icon name={icons.trash_2}/>
    </button>
  </div>
}

fn reset() {
  is_sure = await dialog.confirm(
    "Go back to the original glossary?",
    detail: "Everything that you've added, edited or removed will be undone.",
    accept: "Reset the glossary",
    is_destructive: true,
  )

  if is_sure { saved_glossary.reset() }
}
