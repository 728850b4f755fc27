import ../rules/notebook { Notebook }

const notes: Str = embed "notes.txt"
const charts: Str = embed "charts.txt"

// What the first visit shows. It has three kinds of log, two editions of a chart with links between
// them, revisions and a few slips to find.
pub const sample = Notebook { notes, charts }
