import ../rules/notebook { Notebook }

const notes: Str = embed "notes.txt"
const charts: Str = embed "charts.txt"

// What the first visit shows. It has three kinds of log, a revision and a few slips to find.
pub const sample = Notebook { notes, charts }
