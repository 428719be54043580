// The stored data, and the rules that it follows. Each change is synced to a log on disk before its
// response is sent.
import server/private_rows { Private }
import server/saved_state { Tx }
import server/store
import ./counters { Format }
import ./leaps { LeapTable }
import ./utc { Day }

const max_clocks = 1_000

pub type ClockName = Text where 1 <= it.char_count() <= 200

// One run of a spacecraft's clock, from a power-on to the next.
pub data OnboardClock { name: ClockName, format: Format }

// An analyst's id, and then their clock's.
pub type ClockKey = (Text, Text)

// An analyst's own leap second table. Until they edit theirs, they use the announced one.
pub data LeapDays { days: List<Day> } where LeapTable.of(days) is not none

// Every key begins with the analyst who owns the row. Only access.stet can look inside one.
pub type State {
  pub clocks: store.Table<ClockKey, Private<OnboardClock>> = store.Table(),
  pub leap_tables: store.Table<Text, Private<LeapDays>> = store.Table(),
}

pub State is store.Tables

pub const database = saved_state.Database<State>.new()

pub State is saved_state.Stored {
  keeps_members = true

  // This runs after every change, whichever route made it. If a rule is broken, nothing is saved.
  // A rule with a message is one that a request may break, and gets 409.
  fn rules(before: State, after: State, edit tx: Tx) {
    // A new table won't compile until it's listed here.
    State { clocks, leap_tables } = after
    analyst = tx.user_id

    only_own_rows = clocks.all_changes(before.clocks, (key, _, _) => key.0 == analyst)
      and leap_tables.all_changes(before.leap_tables, (key, _, _) => key == analyst)
    tx.guard_rule("an analyst can change only their own rows", only_own_rows)

    // A row's owner decides who can read it.
    true_owner = clocks.all_new_values(before.clocks, row => row.owner, id => id == analyst)
      and leap_tables.all_new_values(before.leap_tables, row => row.owner, id => id == analyst)
    tx.guard_rule("a row belongs to the analyst who wrote it", true_owner)

    tx.guard_rule(
      "an analyst's clocks are within the quota",
      clocks.count_under(analyst) <= max_clocks,
      message: "You have too many clocks.",
    )
  }
}
