// Who is calling. A handler's first parameter is one of the callers that are defined here.
import keys
import server/auth
import server/http
import server/verbs

// In order of rank, since the library knows a role by its number. Each member of staff may do all
// that those below them may.
pub type Role = printer | mailroom | facilities | admin

pub type Mailroom = verbs.HasRole<Text, 1>
pub type Facilities = verbs.HasRole<Text, 2>
pub type Admin = http.Staff<Text>

expect Int(Role.mailroom) == 1 and Int(Role.facilities) == 2

// The admin's token is a setting.
pub fn sign_in(request: http.SignInRequest, admin_token: keys.Key) -> auth.SignIn<Text> {
  proof = auth.verify_key("ADMIN_TOKEN", request.bearer(), admin_token) catch e {
    return auth.key_unavailable(e)
  }

  auth.by_proof_lookup(proof, _ => :found("admin", Int(Role.admin)))
}
