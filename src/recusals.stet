// The administrator's register of the conflicts, disclosures and passes that stand.
import json { Json }
import server/http { Request }
import server/verbs { Verbs }
import ./access { Admin }
import ./state { Author, database, State }

pub fn add_routes(edit router: http.Router<Text>) {
  router.read("GET /rounds/:round/recusals", list)
}

const page_size = 200

type Kind = conflict | disclosure | pass

data Recusal is Json {
  kind: Kind,
  reader: Text,
  name: Text,
  applications: List<Int>,
  by: Author,
  reason: Text,
  at: Moment,
  struck_votes: Bool,
}

// The cursor is the id of a page's first entry.
data Wanted is http.Query { from: Text = "" }
data Listing is Json { recusals: List<Recusal>, next: Text? }

fn list(_: Admin, request: Request, round: Str, wanted: Wanted) -> Listing {
  database.read(request, state => {
    _ = state.round(round)
    var entries = conflicts_from(state, round, wanted.from) + passes_from(state, round, wanted.from)
    entries.sort_by(((id, _)) => id[..])
    Listing {
      recusals: entries.first_items(page_size).map(((_, recusal)) => recusal),
      next: entries.get(page_size)?.0,
    }
  })
}

// These two return enough for a page and the next one's cursor, each entry with its id.
fn conflicts_from(state: State, round: Str, from: Str) -> List<(Text, Recusal)> {
  rows = state.conflicts.all_by(it => it.register).under(round).from((round, from))
  rows.limit(page_size + 1).to_list().map((((_, number, reader), conflict)) => {
    recusal = Recusal {
      kind: if conflict.kind is :disclosure { :disclosure } else { :conflict },
      reader,
      name: state.known_reader(reader).name,
      applications: [number],
      by: conflict.by,
      reason: conflict.reason,
      at: conflict.at,
      struck_votes: conflict.struck_votes,
    }

    (conflict.id, recusal)
  })
}

fn passes_from(state: State, round: Str, from: Str) -> List<(Text, Recusal)> {
  rows = state.passes.all_by(it => it.register).under(round).from((round, from))
  rows.limit(page_size + 1).to_list().map((((_, reader, pair), pass)) => {
    recusal = Recusal {
      kind: :pass,
      reader,
      name: state.known_reader(reader).name,
      applications: [pair.low, pair.high],
      by: :reader,
      reason: pass.reason,
      at: pass.at,
      struck_votes: false,
    }

    (pass.id, recusal)
  })
}
