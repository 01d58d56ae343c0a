// The stored data, and the rules that every change to it follows.
import server/saved_state { Tx }
import server/store

pub const max_recorder_bytes = 32 << 20

const name_bytes = ascii_set_where(c => c is 'a'..='z' | 'A'..='Z' | '0'..='9' | '-' | '_')

// A name goes into paths and the names of downloads, so it has nothing that needs escaping.
pub type TruckName = Text
  where 1 <= it.size <= 64 and it.skip(0, name_bytes) == it.size,
    "must be 1 to 64 letters, digits, - or _"

pub type ByteCount = Int where 1 <= it <= max_recorder_bytes

// Every dump of the truck is `recorder_bytes` long, and a join needs `min_overlap` shared bytes.
pub data Truck { recorder_bytes: ByteCount, min_overlap: ByteCount }

pub type State { pub trucks: store.Table<Text, Truck> = store.Table() }

pub State is store.Tables

pub const database = saved_state.Database<State>.new()

pub State is saved_state.Stored {
  fn rules(before: State, after: State, edit tx: Tx) {
    State { trucks } = after

    // A truck's dumps were accepted and compared under its settings.
    trucks_are_fixed = trucks.all_old_rows(before.trucks, _ => false)
    kept_trucks = tx.keeps_rule("a truck is never changed or removed", trucks_are_fixed)
    proved require kept_trucks
  }
}
