// All that the gate remembers across restarts.
import server/rules as store_rules
import server/saved_state
import server/store
import ./conduct { Conduct }
import ./greylist { Greylist }
import ./logbook { Logbook }
import ./rulebook { Rulebook }

pub type State {
  pub greylist: Greylist = Greylist.new(),
  pub conduct: Conduct = Conduct.new(),
  pub logbook: Logbook = Logbook.new(),
  pub rulebook: Rulebook = Rulebook.new(),
}

pub State is store.Tables

pub const database = saved_state.Database<State>.new()

pub State is saved_state.Stored {
  // Each table is private to the module that has its rules.
  fn rules(_before: State, _after: State, edit _tx: saved_state.Tx) {}
}

// The time that a change would go by, which stands still when the machine's clock steps back by up
// to a minute. Call it after `database.state()`, so that nothing in that is dated later.
pub fn now() -> Moment {
  // Once the disk has failed there are no changes to agree with, and the operator needs answers.
  database.change(store_rules.no_caller(), (_, tx) => tx.now) catch _ { Clock.now() }
}
