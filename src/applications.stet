// The routes for a round's applications. They're the administrator's, except for a list of titles.
import error
import json { Json }
import server/http { Created, Reply, Request, Response, SignedIn }
import server/verbs { Verbs }
import ./access { Admin }
import ./state { Application, database, max_applications, State, Summary, Title }
import ./tournament

pub fn add_routes(edit router: http.Router<Text>) {
  router.write("POST /rounds/:round/applications", enter)
  router.read("GET /rounds/:round/applications", list)
  router.read("GET /rounds/:round/applications/:number", show)
  router.write("POST /rounds/:round/applications/:number/withdraw", withdraw)
  router.read("GET /applications", list_titles)
}

data NewApplication is Json { title: Title, summary: Summary = "" }
data Listed is Json { number: Int, title: Text, withdrawn: Bool }

fn enter(admin: Admin, request: Request, round: Str, new: NewApplication) -> Response {
  database.write(request, admin, (state, _) => {
    if state.round(round).has_started {
      fail error.conflict("The bracket is fixed once the round has started.", code: "started")
    }

    count = state.applications.count_under(round)
    if count >= max_applications {
      fail error.conflict("A round has at most {max_applications} applications.", code: "full")
    }

    number = count + 1
    state.applications.insert((round, number), Application { title: new.title })
    state.summaries.insert((round, number), new.summary)
    Created(Listed { number, title: new.title, withdrawn: false }).respond()
  })
}

data Listing is Json { applications: List<Listed> }

fn list(_: Admin, request: Request, round: Str) -> Listing {
  database.read(request, state => {
    _ = state.round(round)
    rows = state.applications.all().under(round).to_list()
    Listing {
      applications: rows.map((((_, number), row)) => Listed {
        number,
        title: row.title,
        withdrawn: row.is_withdrawn(),
      }),
    }
  })
}

data Details is Json {
  number: Int,
  title: Text,
  summary: Text,
  withdrawn: Bool,
  conflicts: List<Text>,
}

fn show(_: Admin, request: Request, round: Str, number: Int) -> Details {
  database.read(request, state => {
    application = state.application(round, number)
    conflicts: List<Text> = state.conflicts.all()
      .under((round, number))
      .to_list()
      .filter_map((((_, _, reader), conflict)) => {
        if conflict.kind is :ordinary { reader } else { none }
      })

    Details {
      number,
      title: application.title,
      summary: state.summary(round, number),
      withdrawn: application.is_withdrawn(),
      conflicts,
    }
  })
}

fn withdraw(admin: Admin, request: Request, round: Str, number: Int) -> Response {
  database.write(request, admin, (state, tx) => {
    tournament.withdraw(edit state, round, number, tx.now)
    http.empty(204)
  })
}

pub data Titled is Json { number: Int, title: Text, conflict: Bool }
pub data Titles is Json { applications: List<Titled> }

fn list_titles(caller: SignedIn<Text>, request: Request) -> Titles {
  database.read(request, state => titles_for(state, caller.id))
}

// Enough for a reader to find their conflicts.
pub fn titles_for(state: State, reader: Str) -> Titles {
  // Each is in the running in their own round, and is marked for their own conflict and no other.
  claim if succeeds {
    state.readers.row(reader) is some(asker) and every one in result.applications {
      state.applications.row((asker.round, one.number))?.title == one.title
        and not state.has_withdrawn(asker.round, one.number)
        and one.conflict == (state.conflicts.row((asker.round, one.number, reader)) is not none)
    }
  }

  round = access.signed_in_reader(state, reader).round
  running =
    state.applications.all().under(round).to_list().filter(((_, row)) => not row.is_withdrawn())
  Titles {
    applications: running.map((((_, number), row)) => Titled {
      number,
      title: row.title,
      conflict: state.conflicts.has((round, number, reader)),
    }),
  }
}
