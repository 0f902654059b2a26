// The routes for a round's readers, and the tokens that they sign in with.
import codec
import error
import json { Json }
import server/auth
import server/http { Created, Reply, Request, Response, SignedIn }
import server/verbs { Verbs }
import ./access { Admin }
import ./dealing
import ./passes
import ./state { database, max_readers, Reader, State, Title }

pub fn add_routes(edit router: http.Router<Text>) {
  router.write("POST /rounds/:round/readers", add)
  router.read("GET /rounds/:round/readers", list)
  router.write("POST /rounds/:round/readers/:reader/token", replace_token)
  router.write("DELETE /rounds/:round/readers/:reader/token", revoke_token)
  router.read("GET /me", show_self)
}

data ReaderView is Json { id: Text, name: Text, active: Bool }

fn view(id: Str, reader: Reader) -> ReaderView {
  ReaderView { id, name: reader.name, active: reader.is_active() }
}

data NewReader is Json { name: Title }

fn add(admin: Admin, request: Request, round: Str, new: NewReader) -> Response {
  token = auth.new_token()
  database.write(request, admin, (state, tx) => {
    _ = state.round(round)
    if state.readers.count_by(it => it.round, round) >= max_readers {
      fail error.conflict("A round has at most {max_readers} readers.", code: "full")
    }

    id = tx.new_id()
    reader = Reader { round, name: new.name, token_hash: codec.hex(token.hash) }
    if state.readers.count_by(it => it.name, reader.name_key()) > 0 {
      fail error.conflict("This round already has a reader of that name.", code: "name_taken")
    }

    state.readers.insert(id, reader)
    Created(view(id, reader)).respond().with_token("token", token)
  })
}

data Listing is Json { readers: List<ReaderView> }

fn list(_: Admin, request: Request, round: Str) -> Listing {
  database.read(request, state => {
    _ = state.round(round)
    rows = state.readers.all_with_key(it => it.round, round).to_list()
    Listing { readers: rows.map(((id, reader)) => view(id, reader)) }
  })
}

// Someone who loses their token stays the same reader, with the same conflicts and votes.
fn replace_token(admin: Admin, request: Request, round: Str, reader: Str) -> Response {
  token = auth.new_token()
  database.write(request, admin, (state, _) => {
    updated = Reader { ..state.reader(round, reader), token_hash: codec.hex(token.hash) }
    state.readers.put(reader, updated)
    http.json_of(200, view(reader, updated)).with_token("token", token)
  })
}

// The reader's votes stand.
fn revoke_token(admin: Admin, request: Request, round: Str, reader: Str) -> Response {
  database.write(request, admin, (state, _) => {
    state.readers.put(reader, Reader { ..state.reader(round, reader), token_hash: none })
    dealing.free_pair(edit state, reader)
    http.empty(204)
  })
}

pub data Profile is Json { id: Text, name: Text, round_title: Text, passes_left: Int }

fn show_self(caller: SignedIn<Text>, request: Request) -> Profile {
  database.read(request, state => profile(state, caller.id))
}

pub fn profile(state: State, id: Str) -> Profile {
  reader = access.signed_in_reader(state, id)
  Profile {
    id,
    name: reader.name,
    round_title: state.round(reader.round).title,
    passes_left: passes.left(state, reader.round, id),
  }
}
