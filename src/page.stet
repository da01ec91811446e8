// A release can list 5,000 ids, which is too many for each of its readers to hold at once.
import ./names { DocumentId }

// Some of a list of ids. `next` is where the next page starts, if there is one.
pub data Page { ids: List<DocumentId>, next: Size? }

pub fn page_of(ids: [DocumentId], start: Size, max_size: Size) -> Page {
  require start <= ids.size

  // The pages leave nothing out, so long as each starts where the one before says.
  claim result.ids == ids[start..(result.next else ids.size)]
  claim result.ids.size <= max_size

  end = min(start + max_size, ids.size)
  Page { ids: ids[start..end], next: if end < ids.size { end } else { none } }
}

expect page_of([], 0, 2) == Page { ids: [], next: none }
expect page_of(["a", "b", "c", "d"], 0, 2) == Page { ids: ["a", "b"], next: 2 }
expect page_of(["a", "b", "c", "d"], 2, 2) == Page { ids: ["c", "d"], next: none }
