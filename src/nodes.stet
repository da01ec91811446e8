// How documents are numbered for a graph. There can be 320,000 citations, and ids take far more
// room than numbers.
import ./names { DocumentId }

pub type Node = Int

// A graph's documents. Each one's node is its `position` here, and `key_at` gives its id back.
pub type Nodes = Set<DocumentId>
