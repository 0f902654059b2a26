// The stored data, and the rules that every change to it has to pass.
part facts, state_rules

import error
import unicode
import server/saved_state { Tx }
import server/store
import ./ballot { Ballot, PanelSize }
import ./bracket { Field, Pair, score }

pub const max_applications = 2_000  // in one round
pub const max_readers = 1_000       // in one round

pub type Title = Text
  where not it.is_blank() and it.char_count() <= 200, "must have 1 to 200 characters"

pub type Summary = Text where it.char_count() <= 20_000, "must have at most 20,000 characters"
pub type ShortlistLength = Int where 1 <= it <= max_applications
pub type HeadStartMinutes = Int where 0 <= it <= 7 * 24 * 60
pub type PassAllowance = Int where 0 <= it <= 100

// One competition for grants.
pub data Round {
  title: Title,
  shortlist_length: ShortlistLength,
  panel_size: PanelSize,
  head_start_minutes: HeadStartMinutes,
  has_started: Bool = false,
  passes_per_reader: PassAllowance = 3,
}

// How long a new match is kept for the readers who know one of the pair.
pub fn Round.head_start(self) -> Duration { 1m * @head_start_minutes }

pub data Application {
  title: Title,
  withdrawal: Int? = none,  // If it has withdrawn, how many in its round had done so before it.
}

pub fn Application.is_withdrawn(self) -> Bool { @withdrawal is not none }

// A round's id, and a number from 1 up in the order that its applications were entered.
pub type ApplicationKey = (Text, Int)

// A reader belongs to one round. They have no token once it has been revoked.
pub data Reader { round: Text, name: Title, token_hash: Text? }

pub fn Reader.is_active(self) -> Bool { @token_hash is not none }

// Two readers with the same key count as one person.
pub fn Reader.name_key(self) -> (Text, Text) {
  var visible = ""
  for char in @name.chars {
    if char is not '\u{ad}' | '\u{200b}'..='\u{200f}' | '\u{2060}' | '\u{feff}' {
      visible.push_char(char)
    }
  }

  (@round, unicode.name_key(unicode.words(visible).join(" ")))
}

pub data ReaderIndexes {
  round: store.Index<Text>,
  name: store.Index<(Text, Text)>,
  token_hash: store.Index<Text>,
}

pub ReaderIndexes is store.Indexes<Text, Reader> {
  fn add_keys(edit self, _id: Text, reader: Reader) {
    @round.add(reader.round)

    // It isn't unique, since an earlier build stored twins. `State.rules` refuses new ones.
    @name.add(reader.name_key())
    if reader.token_hash is some(hash) { @token_hash.add_unique(hash) }
  }
}

pub type Reason = Text where it.char_count() <= 200, "must have at most 200 characters"
pub type Author = reader | administrator

pub type ConflictKey = (Text, Int, Text)  // a round, an application and a reader

// A disclosure is one that a reader declared in a finished round. It keeps them from the
// application as any conflict does, but their earlier votes count.
pub type ConflictKind = ordinary | disclosure

pub data Conflict {
  id: Text,  // Its place in the register, since later ids sort after earlier ones.
  by: Author,
  reason: Reason,
  at: Moment,
  struck_votes: Bool,
  kind: ConflictKind = :ordinary,
} where kind is :ordinary or not struck_votes

// Only the time used to be stored. Such a row has no id until `old_conflicts.complete` has run.
pub Conflict is store.Row {
  version = 2
  fn upgrade(take at: Moment) -> Conflict {
    Conflict { id: "", by: :administrator, reason: "", at, struck_votes: false }
  }
}

pub data ConflictIndexes { register: store.Index<(Text, Text)> }

pub ConflictIndexes is store.Indexes<ConflictKey, Conflict> {
  fn add_keys(edit self, key: ConflictKey, conflict: Conflict) {
    @register.add((key.0, conflict.id))
  }
}

pub type PassKey = (Text, Text, Pair)  // a round, a reader, and the pair that they gave back

// Its id is its place in the register, as a conflict's is.
pub data Pass { id: Text, reason: Reason, at: Moment }

pub data PassIndexes { register: store.Index<(Text, Text)> }

pub PassIndexes is store.Indexes<PassKey, Pass> {
  fn add_keys(edit self, key: PassKey, pass: Pass) { @register.add((key.0, pass.id)) }
}

pub type BallotKey = (Text, Pair)  // a round's id, and the two that meet

pub data BallotIndexes { open: store.Index<Text>, holder: store.Index<Text> }

pub BallotIndexes is store.Indexes<BallotKey, Ballot> {
  fn add_keys(edit self, key: BallotKey, ballot: Ballot) {
    claim every round: Text {
      @open.has(round) == ((old @open).has(round) or (ballot.is_open() and round == key.0))
    }

    claim every reader: Text {
      @holder.has(reader) == ((old @holder).has(reader) or ballot.holders.has(reader))
    }

    if ballot.is_open() { @open.add(key.0) }
    for reader, _ in ballot.holders { @holder.add_unique(reader) }  // one pair at a time
  }
}

pub type State {
  pub rounds: store.Table<Text, Round> = store.Table(),
  pub applications: store.Table<ApplicationKey, Application> = store.Table(),

  // These are long, so they're kept apart from the rows that are read together.
  pub summaries: store.Table<ApplicationKey, Summary> = store.Table(),
  pub readers: store.Table<Text, Reader, store.InMemory, ReaderIndexes> = store.Table(),
  pub conflicts: store.Table<ConflictKey, Conflict, store.InMemory, ConflictIndexes> =
    store.Table(),
  pub passes: store.Table<PassKey, Pass, store.InMemory, PassIndexes> = store.Table(),

  // By round, application and reader, for each that a reader knows, with when they last voted on
  // it.
  pub readings: store.Table<(Text, Int, Text), Moment> = store.Table(),
  pub ballots: store.Table<BallotKey, Ballot, store.InMemory, BallotIndexes> = store.Table(),
}

pub State is store.Tables

pub const database = saved_state.Database<State>.new()

pub fn State.round(self, id: Str) -> Round { error.found(@rounds.get(id)) }

pub fn State.application(self, round: Str, number: Int) -> Application {
  error.found(@applications.get((round, number)))
}

// These two are for a number that came from the bracket or has been looked up, and not from a
// caller.
pub fn State.title(self, round: Str, number: Int) -> Title {
  @applications.get((round, number))?.title else panic("an application is never removed")
}

pub fn State.summary(self, round: Str, number: Int) -> Summary {
  @summaries.get((round, number)) else panic("every application has a summary")
}

pub fn State.reader(self, round: Str, id: Str) -> Reader {
  reader = error.found(@readers.get(id))
  error.found(if reader.round == round { reader } else { none })
}

// This is for an id that came from another row, and not from a caller.
pub fn State.known_reader(self, id: Str) -> Reader {
  @readers.get(id) else panic("a reader is never removed")
}

pub fn State.has_withdrawn_side(self, round: Str, pair: Pair) -> Bool {
  @applications.get((round, pair.low))?.withdrawal is not none
    or @applications.get((round, pair.high))?.withdrawal is not none
}

// The reader may not be handed the pair.
pub fn State.has_conflict_or_disclosure(self, round: Str, pair: Pair, reader: Str) -> Bool {
  @conflicts.has((round, pair.low, reader)) or @conflicts.has((round, pair.high, reader))
}

// The reader may not have a vote on the pair, even from before.
fn State.has_ordinary_conflict(self, round: Str, pair: Pair, reader: Str) -> Bool {
  @conflicts.get((round, pair.low, reader))?.kind is some(:ordinary)
    or @conflicts.get((round, pair.high, reader))?.kind is some(:ordinary)
}

// The reader has a conflict with either side that struck out a vote.
fn State.had_votes_struck(self, round: Str, pair: Pair, reader: Str) -> Bool {
  @conflicts.get((round, pair.low, reader))?.struck_votes == true
    or @conflicts.get((round, pair.high, reader))?.struck_votes == true
}

pub State is saved_state.Stored {
  // This stops a request that was under way when its token was revoked.
  fn check_caller(self, user: saved_state.AppUser, _now: Moment) {
    hash = user.key_hash else return
    if @readers.get(user.id)?.token_hash != hash { fail error.new(401, code: "token_revoked") }
  }

  // The routes refuse a bad request themselves. These are for the day that one has a bug. Each is
  // checked at every change, by a function in state_rules.stet.
  fn rules(before: State, after: State, edit tx: Tx) {
    // A new table won't compile until it's listed here. Think about which rules it needs.
    State {
      rounds: _,
      applications: _,
      summaries: _,
      readers: _,
      conflicts: _,
      passes: _,
      readings: _,
      ballots: _,
    } = after

    // These say what the rows are like once a change is made. A proof starts from any rows at all,
    // even ones that break them, so they're guarded. What's proved, at the end, is that no change
    // is the first to break them.
    tx.guard_rule(
      "nobody judges an application that they have a conflict with",
      ballots_heed_conflicts(before, after),
    )
    tx.guard_rule(
      "a new conflict takes the reader's pair, and their votes unless it's a disclosure",
      new_conflicts_take_effect(before, after),
    )
    tx.guard_rule(
      "nobody holds or votes on a pair that they have passed on",
      passers_stay_out(before, after),
    )
    tx.guard_rule("no open match has a withdrawn application", entrants_are_running(before, after))

    // These say what one change may do, whatever the rows were, so they're proved as they stand.
    kept_strikes = tx.keeps_rule(
      "a conflict that struck out a vote is never taken back",
      strikes_stay(before, after),
    )
    proved require kept_strikes

    kept_votes = tx.keeps_rule(
      "only a conflict that says so removes or changes a vote",
      votes_stand(before, after),
    )
    proved require kept_votes

    kept_own_votes = tx.keeps_rule(
      "a reader casts only their own vote, on a pair that they hold",
      new_votes_are_callers_own(before, after, tx.user_id),
    )
    proved require kept_own_votes

    kept_panels = tx.keeps_rule(
      "a match gets its panel from its round, and keeps it while it's settled or a side has withdrawn",
      panels_follow_round(before, after),
    )
    proved require kept_panels

    kept_withdrawals = tx.keeps_rule("a withdrawal is final", withdrawals_stay(before, after))
    proved require kept_withdrawals

    // Nothing proves these two.
    tx.guard_rule(
      "only an active reader of a round holds one of its pairs",
      holders_are_active(before, after),
    )
    tx.guard_rule("nobody is entered twice in a round", adds_no_twin(before, after))

    // Each of these facts is true of a new store, by `new_state_is_valid`, and stays true.
    if not tx.skips_proof {
      proved require if before.has_no_conflicted_judge() { after.has_no_conflicted_judge() }
      proved require if before.has_no_passed_judge() { after.has_no_passed_judge() }
      proved require if before.has_no_conflicted_judge() { gives_no_second_vote(before, after) }
      proved require if before.opens_just_needed_matches() { after.opens_just_needed_matches() }
      proved require if before.has_no_withdrawn_entrant() { after.has_no_withdrawn_entrant() }
    }
  }
}

pub proof fn new_state_is_valid() {
  claim State {}.has_no_passed_judge()
  claim State {}.has_no_conflicted_judge()
  claim State {}.opens_just_needed_matches()
  claim State {}.has_no_withdrawn_entrant()
}
