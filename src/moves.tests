// The model has too few documents for a release's notices to be saved as bits. This has enough, and
// compares each release with a forecast of every document before and after it.
import ./document { Draft }
import ./samples { add, hour, hours, words }

type Member = Int where 0 <= it < 48
type Delay = Int where 0 <= it <= 3

type Step = reschedule(Member, Delay) | withdraw(Member) | correct(Member, Delay) | wait_an_hour

type Steps = List<Step> where it.size <= 16

// The ids are as long as any can be, and aren't in the order that the press gets them.
fn member_id(number: Int) -> DocumentId { (number * 37 % 101).zero_pad(64) }

// Returns the document that it edited.
fn take_step(edit catalog: Catalog, step: Step, now: Int) -> DocumentId? {
  match step {
    :reschedule(member, delay) => {
      catalog.reschedule(member_id(member), hours(none, now + delay), hour(now))
      member_id(member)
    }
    :withdraw(member) => {
      catalog.withdraw(member_id(member))
      member_id(member)
    }
    :correct(member, delay) => {
      (id, original) = (member_id(catalog.documents.size()), member_id(member))
      release = hours(now + delay, now + delay + 1)
      draft = Draft { id, release, languages: ["de", "fr"], cites: [original], corrects: original }
      revision = catalog.submit(draft, hour(now))
      for language in draft.languages { catalog.translate(id, revision, words(language)) }
      id
    }
    :wait_an_hour => none
  }
}

fn all_embargoes(catalog: Catalog) -> Map<DocumentId, (Stage, Moment?)> {
  embargoes(catalog, catalog.documents.all().keys().filter(id => catalog.is_released(id, :press)))
}

const opening: List<Step> = [:withdraw(40), :reschedule(0, 3)]

test "however many notices a release has, they're for just what changed, and stay so" (
  steps: Steps,
) {
  var catalog = Catalog(), now = 0
  for number in 0..48 {
    add(edit catalog, member_id(number), hours(0, 2), [member_id(max(number - 2, 0))])
  }

  catalog.release_due(hour(now))
  var expected: List<List<DocumentId>> = [[]]
  for step in opening + steps {
    before = copy catalog
    if step is :wait_an_hour { now += 1 }
    edited = take_step(edit catalog, step, now) catch :released { none }
    catalog.release_due(hour(now), edited.map(id => moved_by_edit(before, catalog, id)) else [])

    (was, after) = (all_embargoes(before), all_embargoes(catalog))
    changed = was.keys().filter(id => was[id] != after[id])
    if not changed.is_empty() or after.size > was.size { expected.push(changed) }
    expect catalog.latest_release(:press) == expected.size
    for at, ids in expected { expect catalog.noticed(:press, at + 1) == ids }
  }

  expect catalog.release(:press, 3)?.notices is some(:marked(_, _))
}
