// The stored data, and the rules that every change to it has to pass.
import error
import server/saved_state { Tx }
import server/store

pub const max_applications = 2_000  // in one round

pub type Title = Text
  where not it.is_blank() and it.char_count() <= 200, "must have 1 to 200 characters"

pub type Summary = Text where it.char_count() <= 20_000, "must have at most 20,000 characters"
pub type ShortlistLength = Int where 1 <= it <= max_applications

// It's odd, so that a full panel can't tie.
pub type PanelSize = Int where 1 <= it <= 99 and it % 2 == 1, "must be an odd number from 1 to 99"

// One competition for grants.
pub data Round { title: Title, shortlist_length: ShortlistLength, panel_size: PanelSize }

pub data Application { title: Title }

// A round's id, and a number from 1 up in the order that its applications were entered.
pub type ApplicationKey = (Text, Int)

pub type State {
  pub rounds: store.Table<Text, Round> = store.Table(),
  pub applications: store.Table<ApplicationKey, Application> = store.Table(),

  // These are long, so they're kept apart from the rows that are read together.
  pub summaries: store.Table<ApplicationKey, Summary> = store.Table(),
}

pub State is store.Tables

pub const database = saved_state.Database<State>.new()

pub fn State.round(self, id: Str) -> Round { error.found(@rounds.get(id)) }

pub fn State.application(self, round: Str, number: Int) -> Application {
  error.found(@applications.get((round, number)))
}

pub fn State.summary(self, round: Str, number: Int) -> Summary {
  @summaries.get((round, number)) else panic("every application has a summary")
}

pub State is saved_state.Stored {
  fn rules(_before: State, after: State, edit _tx: Tx) {
    // A new table won't compile until it's listed here.
    State { rounds: _, applications: _, summaries: _ } = after
  }
}
