// Saves which documents each of the press's releases has notices for.
part of catalog

// On a full disk, or at the runtime's limit, a change can only add about 2 KiB. Withdrawing has to
// work then, however many documents it moves. So more ids than this are saved as bits, of which
// 5,000 take about as much room as this many ids can.
const max_listed = 8

pub type Notices =
  | listed(List<DocumentId>)
  | marked(public_number: Int, bits: List<u8>)  // a bit for each of `embargoed_before`

// Adds notices to the press's release of this moment, and makes that release if no document did.
// Only what the press had before gets one. The numbers are those that each audience's next release
// had when the moment began.
fn Catalog.give_notice(
  edit self,
  changed: [DocumentId],
  number: Int,
  public_number: Int,
  now: Moment,
) {
  claim @releases.differs_only_at(old @releases, (Audience.press.name, number))
  claim @releases.has_same_origin(old @releases)
  claim @has_same_releases(old self, :public)
  claim if changed.is_empty() { identical(@releases, old @releases) }
  claim if (old self).has_true_feeds() { @has_true_feeds() }
  claim if (old self).has_cited_first() { @has_cited_first() }
  claim if (old self).has_no_gaps() and 1 <= number <= count_for(old @releases, :press) + 1 {
    @has_no_gaps()
  }

  ids = Set.of(changed.filter(id => @press_had_before(id, number)))
  if ids.is_empty() { return }

  notices: Notices = if ids.size <= max_listed {
    :listed(ids.keys().sorted())
  } else {
    :marked(public_number, mark(@embargoed_before(number, public_number), ids))
  }

  release = @release(:press, number) else Release { at: now, documents: [] }
  @releases.put((Audience.press.name, number), Release { ..release, notices })
}

// The documents that a release has notices for, in the order of their ids.
pub fn Catalog.noticed(self, audience: Audience, number: Int) -> List<DocumentId> {
  if audience is :public { return [] }
  match (@release(:press, number) else return []).notices {
    :listed(ids) => ids
    :marked(public_number, bits) => marked(@embargoed_before(number, public_number), bits)
  }
}

// What only the press had, just before the two audiences' releases with these numbers. Receipts are
// final, so the answer is too. Saved bits refer to it: don't change what it lists, or the order.
fn Catalog.embargoed_before(self, number: Int, public_number: Int) -> List<DocumentId> {
  var ids = List<DocumentId>()
  for stage in [Stage.pending, Stage.withdrawn] {
    for row in @documents.all_with_key(it => it.stage, stage.name) {
      if @press_had_before(row.key(), number) { ids.push(row.key()) }
    }
  }

  for row in @releases.all()
      .under(Audience.public.name)
      .from((Audience.public.name, public_number)) {
    ids += row.value().documents.filter(id => @press_had_before(id, number))
  }

  ids.sorted()
}

fn Catalog.press_had_before(self, id: DocumentId, number: Int) -> Bool {
  @documents.read(id, document => {
    document.receipt(:press) is some(receipt) and receipt.number < number
  }) == true
}

fn mark(ids: [DocumentId], chosen: Set<DocumentId>) -> List<u8> {
  var bits = List.filled(ids.size.ceil_div(8), u8(0))
  for at, id in ids {
    if chosen.has(id) { bits[at / 8] |= u8(1) << (at % 8) }
  }

  bits
}

fn marked(ids: [DocumentId], bits: [u8]) -> List<DocumentId> {
  if bits.size != ids.size.ceil_div(8) { panic("the bits were made for the same documents") }

  var chosen = List<DocumentId>()
  for at, id in ids {
    if ((bits[at / 8] >> (at % 8)) & 1) == 1 { chosen.push(id) }
  }

  chosen
}
