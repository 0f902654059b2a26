// Who is calling. The administrator's token is a setting.
import keys { Keys }
import settings
import server/auth
import server/http

pub const admin_role = 1

pub type Admin = http.Staff<Text>

pub fn admin_key() -> keys.Key {
  key = Keys.get("ADMIN_TOKEN") else fail settings.invalid("ADMIN_TOKEN", "is required")
  if not keys.has_min_size(key, 16) {
    fail settings.invalid("ADMIN_TOKEN", "must be at least 16 bytes long")
  }

  key
}

pub fn sign_in(request: http.SignInRequest, admin: keys.Key) -> auth.SignIn<Text> {
  proof_of_admin = auth.verify_key("ADMIN_TOKEN", request.bearer(), admin) catch e {
    return auth.key_unavailable(e)
  }

  auth.by_proof(proof_of_admin, admin_role)
}
