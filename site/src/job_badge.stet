import storage
import ./glossary { Entry }

live in_thai = storage.slot("jobs-in-thai", false)

// A name with no entry is only ever called unknown.
pub view JobBadge(entry: Entry?) {
  <span class="job" data-family={entry?.job.family} lang={if @in_thai.value { "th" } else { "en" }}>
    if @in_thai.value { {entry?.job.thai else "ไม่ทราบ"} } else { {entry?.job.label else "Unknown"} }
  </span>
}

pub view ThaiSwitch() {
  <label>
    <input
      type="checkbox"
      role="switch"
      checked={@in_thai.value}
      on.change={@in_thai.set(checked)}
    />
    "Jobs in Thai"
  </label>
}
