// The stored data, and the rules that every change to it has to follow.
import server/saved_state
import server/store
import ./sources { System, SystemName, Trust }

pub type State { systems: store.Table<Text, System> = store.Table() }

pub State is store.Tables

pub const database = saved_state.Database<State>.new()

pub State is saved_state.Stored {
  fn rules(_before: State, _after: State, edit _tx: saved_state.Tx) {}
}

pub fn State.set_trust(edit self, system: SystemName, trust: Trust) {
  @systems.put(system, System { trust })
}

pub fn State.trust_levels(self) -> Map<Text, Trust> {
  Map.of(@systems.all().to_list(), ((name, system)) => (name, system.trust))
}
