// The checks behind `State.rules`. Each starts from the rows that a change edited.
part of state

fn ballots_heed_conflicts(before: State, after: State) -> Bool {
  after.ballots.all_changes(before.ballots, ((round, pair), _, new) => {
    ballot = new else return true
    ballot.all_votes((reader, _) => not after.has_ordinary_conflict(round, pair, reader))
      and ballot.holders.all(
        (reader, _) => not after.has_conflict_or_disclosure(round, pair, reader)
      )
  })
}

fn new_conflicts_take_effect(before: State, after: State) -> Bool {
  after.conflicts.all_changes(before.conflicts, ((round, number, reader), was, new) => {
    conflict = new else return true
    was?.kind == conflict.kind or not after.ballots.all().under(round).any(row => {
      row.key().1.has(number) and match conflict.kind {
        :ordinary => row.value().involves(reader)
        :disclosure => row.value().holders.has(reader)
      }
    })
  })
}

fn passers_stay_out(before: State, after: State) -> Bool {
  after.ballots.all_changes(before.ballots, ((round, pair), _, new) => {
    ballot = new else return true
    ballot.all_votes((reader, _) => not after.passes.has((round, reader, pair)))
      and ballot.holders.all((reader, _) => not after.passes.has((round, reader, pair)))
  })
    and after.passes.all_changes(before.passes, ((round, reader, pair), _, new) => {
      new is none or after.ballots.get((round, pair))?.involves(reader) != true
    })
}

fn entrants_are_running(before: State, after: State) -> Bool {
  after.ballots.all_changes(before.ballots, ((round, pair), _, new) => {
    new?.open_since is none or not after.has_withdrawn_side(round, pair)
  })
    and after.applications.all_changes(before.applications, ((round, number), _, new) => {
      new?.withdrawal is none
        or not after.ballots.all_with_key(it => it.open, round).any(row => row.key().1.has(number))
    })
}

// With `votes_stand` and `ballots_heed_conflicts`, this keeps a reader from voting again on a pair.
fn strikes_stay(before: State, after: State) -> Bool {
  after.conflicts.all_changes(before.conflicts, (_, was, new) => {
    was?.struck_votes != true or new?.struck_votes == true
  })
}

fn votes_stand(before: State, after: State) -> Bool {
  after.ballots.all_changes(before.ballots, ((round, pair), was, new) => {
    earlier = was else return true
    later = new else return false
    earlier.all_votes(
      (reader, side) => later.has_vote_for(side, reader)
        or after.had_votes_struck(round, pair, reader)
    )
  })
}

fn new_votes_are_callers_own(before: State, after: State, caller: Str) -> Bool {
  after.ballots.all_changes(before.ballots, (_, was, new) => {
    later = new else return true
    earlier = was else return later.has_no_votes()
    later.all_votes((reader, side) => {
      earlier.has_vote_for(side, reader) or (reader == caller and earlier.holders.has(reader))
    })
  })
}

fn panels_follow_round(before: State, after: State) -> Bool {
  after.ballots.all_changes(before.ballots, ((round, pair), was, new) => {
    later = new else return false
    wanted = after.rounds.get(round)?.panel_size
    earlier = was else return later.panel_size == wanted
    later.panel_size == earlier.panel_size
      or (earlier.winner() is none
        and not before.has_withdrawn_side(round, pair)
        and wanted is some(size)
        and later.panel_size == earlier.panel_for(size))
  })
}

fn withdrawals_stay(before: State, after: State) -> Bool {
  after.applications.all_old_rows(before.applications, row => not row.is_withdrawn())
}

fn holders_are_active(before: State, after: State) -> Bool {
  after.ballots.all_changes(before.ballots, ((round, _), _, new) => {
    ballot = new else return true
    ballot.holders.all((reader, _) => is_active_in(after.readers.get(reader), round))
  })
    and after.readers.all_changes(before.readers, (id, _, new) => {
      after.ballots.all_with_key(it => it.holder, id).all(row => is_active_in(new, row.key().0))
    })
}

fn is_active_in(reader: Reader?, round: Str) -> Bool {
  reader is some(found) and found.is_active() and found.round == round
}

// Someone who was entered twice could vote twice.
fn adds_no_twin(before: State, after: State) -> Bool {
  after.readers.all_new_values(
    before.readers,
    reader => reader.name_key(),
    key => after.readers.count_by(it => it.name, key) == 1,
  )
}
