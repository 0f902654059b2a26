// Who is calling. The administrator's token is a setting, and each reader's is stored as a hash.
import codec
import error
import keys { Keys }
import settings
import server/auth
import server/http
import ./state { database, Reader, State }

const reader_role = 0
pub const admin_role = 1

pub type Admin = http.Staff<Text>

pub fn admin_key() -> keys.Key {
  key = Keys.get("ADMIN_TOKEN") else fail settings.invalid("ADMIN_TOKEN", "is required")
  if not keys.has_min_size(key, 16) {
    fail settings.invalid("ADMIN_TOKEN", "must be at least 16 bytes long")
  }

  key
}

pub fn sign_in(request: http.SignInRequest, admin: keys.Key) -> auth.SignIn<Text> {
  proof_of_admin = auth.verify_key("ADMIN_TOKEN", request.bearer(), admin) catch e {
    return auth.key_unavailable(e)
  }

  if proof_of_admin is not none { return auth.by_proof(proof_of_admin, admin_role) }

  auth.by_hash(request.bearer(), hash => {
    (id, _) =
      database.state().readers.find(it => it.token_hash, codec.hex(hash)) else return :unknown
    :found(id, reader_role)
  })
}

// The administrator is signed in too, but doesn't judge.
pub fn signed_in_reader(state: State, caller_id: Str) -> Reader {
  state.readers.get(caller_id)
    else fail error.forbidden("This is for readers.", code: "not_a_reader")
}
