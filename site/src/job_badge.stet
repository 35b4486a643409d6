import ./glossary { Entry }

// A name with no entry is only ever called unknown.
pub view JobBadge(entry: Entry?) {
  <span class="job" data-family={entry?.job.family}>
    if entry is some(known) { {known.job.label} } else { "Unknown" }
  </span>
}
