// The portions in which a release is sent. A reader may stall at any write, and keeps whatever they
// hold until they read on, so none holds a whole text or a whole release's ids. Largest first:
// - A *page* is some of the ids of a release's documents, or of its notices. There can be 5,000.
// - A *part* is some of one `text` line, already encoded. The text is fetched again for each.
// - A *piece* is what one write hands to the operating system, of a part or of any other line. The
//   reader's accreditation is checked before each.
// - A *step* is some of a body, which is encoded and added to a part.
// Clients see none of this, only whole lines.
import json
import ./names { DocumentId }
import ./translation { Translation }

pub const documents_per_page = 64   // few, since a reader holds a part along with them
pub const notices_per_page = 1_000  // many, since each page of them takes long to look up
const part_size = 64 << 10          // A part ends once it has this much.
pub const piece_size = 16 << 10
const step_size = 2 << 10  // small, since JSON takes up to six bytes for each of these

// Some of a list of ids. `next` is where the next page starts, if there is one.
pub data Page { ids: List<DocumentId>, next: Size? }

pub fn page_of(ids: [DocumentId], start: Size, max_size: Size) -> Page {
  require start <= ids.size

  // The pages leave nothing out, so long as each starts where the one before says.
  claim result.ids == ids[start..(result.next else ids.size)]
  claim result.ids.size <= max_size

  end = min(start + max_size, ids.size)
  Page { ids: ids[start..end], next: if end < ids.size { end } else { none } }
}

expect page_of([], 0, 2) == Page { ids: [], next: none }
expect page_of(["a", "b", "c", "d"], 0, 2) == Page { ids: ["a", "b"], next: 2 }
expect page_of(["a", "b", "c", "d"], 2, 2) == Page { ids: ["c", "d"], next: none }

// Some of a `text` line. `next` is where in the body the next part starts, if there is one.
pub data TextPart { encoded: Text, next: Size? }

// The part that starts at this byte of the body. Together, they're `Message.text(text).line()`.
pub fn text_part(text: Translation, start: Size) -> TextPart {
  var encoded = "", at = start
  if start == 0 {
    encoded.add(`{"type":"text","language":` + json.quote(text.language))
    encoded.add(`,"title":` + json.quote(text.title) + `,"body":"`)
  }

  while at < text.body.size {
    if encoded.size >= part_size { return TextPart { encoded, next: at } }
    step = text.body[at..].first_bytes(step_size)
    quoted = json.quote(step)
    encoded.add(quoted[1..quoted.size - 1])
    at += step.size
  }

  TextPart { encoded: encoded + "\"}\n", next: none }
}
