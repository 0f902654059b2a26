// The stored data, and the rules that every change to it has to pass.
import server/saved_state { Tx }
import server/store

pub const max_applications = 2_000  // in one round

pub type Title = Text
  where not it.is_blank() and it.char_count() <= 200, "must have 1 to 200 characters"

pub type ShortlistLength = Int where 1 <= it <= max_applications

// It's odd, so that a full panel can't tie.
pub type PanelSize = Int where 1 <= it <= 99 and it % 2 == 1, "must be an odd number from 1 to 99"

// One competition for grants.
pub data Round { title: Title, shortlist_length: ShortlistLength, panel_size: PanelSize }

pub type State { pub rounds: store.Table<Text, Round> = store.Table() }
pub State is store.Tables

pub const database = saved_state.Database<State>.new()

pub State is saved_state.Stored {
  fn rules(_before: State, after: State, edit _tx: Tx) {
    State { rounds: _ } = after  // A new table won't compile until it's listed here.
  }
}
