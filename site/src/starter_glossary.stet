// The glossary that the page comes with. Each line of the text file has a name, a job, "low" if
// it's rarely used above one percent, the synonyms and a note.
import ./glossary { Entry, read_synonyms }
import ./jobs { Job }

const source: [u8] = embed "starter_glossary.txt"

pub const entries: List<Entry> = source.utf8_lossy().lines().map(line => read_entry(line))

fn read_entry(line: Str) -> Entry {
  [name, job, level, synonyms, note] = line.split('|').list() else panic("a line has five columns")
  Entry {
    name: name.trim(),
    job: Job.from_name(job.trim()) else panic("there's no such job"),
    synonyms: read_synonyms(synonyms),
    note: note.trim(),
    is_usually_low: level.trim() == "low",
  }
}
