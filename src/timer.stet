// When the catalog has to look for documents to release next. It's saved along with them, so a
// release time that passes while the broker is down is acted on when it starts.
import server/store

const only_row = 0

data Setting { round: Int, due: Moment? }
data SettingIndexes { due: store.Due }

SettingIndexes is store.Indexes<Int, Setting> {
  fn add_keys(edit self, _key: Int, setting: Setting) { @due.add(setting.due) }
}

pub type Timer {
  setting: store.Table<Int, Setting, store.InMemory, SettingIndexes> = store.Table(),
}

pub Timer is store.Tables

pub fn Timer.new() -> Timer { Timer {} }

// How often it has been set, which happens after each edit of the catalog and at each release time.
pub fn Timer.round(self) -> Int {
  claim result == @stored_round()

  @setting.get(only_row)?.round else 0
}

pub spec fn Timer.stored_round(self) -> Int { @setting.row(only_row)?.round else 0 }

pub spec fn Timer.due(self) -> Moment? { (try @setting.row(only_row)).due }

pub fn Timer.set(edit self, time: Moment?) {
  claim if time is some(exact) { @due() is some(due) and exact <= due and due - exact < 1ms }
  claim @stored_round() > (old self).stored_round()

  // Jobs count whole milliseconds, and this one mustn't run just before a finer time.
  @setting.put(only_row, Setting {
    round: @round() + 1,
    due: time.map(exact => exact.round_up(1ms)),
  })
}

pub fn Timer.times(self) -> store.Times<Int> { @setting.times(it => it.due) }
