// Shares out the process's memory limit. There are three ways to run out of room:
// - The *store is full* when an edit would take `Catalog.memory_needed` past `room_for_catalog`.
//   That's the broker's own check, in staff.stet, and it keeps the next one from happening.
// - The *runtime's limit* is three quarters of the memory. It stops any task that takes more, even
//   a release, so whatever can grow has to be given a bound here.
// - The *disk is full* when the data folder can't grow.
// `tx.allow_when_full` is about the last two. It lets a small change use a reserve that Stet keeps.
import runtime

// What's left for `Catalog.memory_needed`.
pub fn room_for_catalog() -> Int {
  usable = limit() / 4 * 3
  text_cache = min(limit() / 8, 32 << 20) / 8 * 9  // the store's, with its bookkeeping

  // test/stalled.py and test/stalled_staff.py bound what each connection holds. This share also has
  // the texts that are being fetched, and those that the store has yet to write to its files.
  traffic = limit() / 8
  usable - text_cache - traffic
}

// How many of an audience's readers may be fetching a text from the disk at once.
pub fn max_fetches() -> Int { one_for_each(64 << 20) }

// How many connections may watch at once. Each keeps the digests of its reports.
pub fn max_watchers() -> Int { one_for_each(64 << 20) }

fn one_for_each(bytes: Int) -> Int { max(limit() / bytes, 1) }

fn limit() -> Int { runtime.read(:memory_limit) else Size.largest() }
