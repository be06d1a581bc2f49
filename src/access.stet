// Who is calling. A handler's first parameter is one of the callers that are defined here.
import error
import json { Json }
import keys
import sql { Row }
import server/auth
import server/db { Tx }
import server/http
import server/verbs
import ./accounts
import ./printers { Printer }

// In order of rank, since the library knows a role by its number. Each member of staff may do all
// that those below them may.
pub type Role = printer | mailroom | facilities | admin
pub Role is Json
pub Role is Row

// Who a request signed in as. A token can end while its request is still arriving, so each caller
// looks `token_hash` up again in the request's transaction. It's none for ADMIN_TOKEN, which lasts
// as long as the server does.
pub data Bearer { name: Text, token_hash: [u8; 32]? }

// A member of staff whose role is at least `least`.
pub check Staff<least> {}

pub Staff<least> is verbs.Caller<Bearer> {
  checks = ["staff"]
  role = least
  fn admit(take by: http.SignedIn<Bearer>, _given: (), edit tx: Tx) -> Staff<least> {
    if by.id.token_hash is some(hash) and not accounts.has_token(edit tx, hash) {
      fail error.new(401)
    }

    Staff<least> {}
  }
}

pub type Mailroom = Staff<1>
pub type Facilities = Staff<2>
pub type Admin = Staff<3>

expect Int(Role.mailroom) == 1 and Int(Role.facilities) == 2 and Int(Role.admin) == 3

// A printer that's calling for itself. It has no way to name another.
pub check Device { pub printer: Printer }

pub Device is verbs.Caller<Bearer> {
  checks = ["printer"]
  fn admit(take by: http.SignedIn<Bearer>, _given: (), edit tx: Tx) -> Device {
    if by.role != Int(Role.printer) { fail error.forbidden() }
    hash = by.id.token_hash else panic("a printer signs in by a stored token")
    Device { printer: printers.with_token(edit tx, hash) else fail error.new(401) }
  }
}

// The admin's token is a setting. Every other is stored, as its hash.
pub fn sign_in(request: http.SignInRequest, admin_token: keys.Key) -> auth.SignIn<Bearer> {
  proof = auth.verify_key("ADMIN_TOKEN", request.bearer(), admin_token) catch e {
    return auth.key_unavailable(e)
  }

  if proof is not none {
    return auth.by_proof_lookup_with_id(
      proof,
      _ => :found(Bearer { name: "admin", token_hash: none }, Int(Role.admin)),
      bearer => bearer.name,
    )
  }

  auth.by_hash_with_id(request.bearer(), hash => find_bearer(hash), bearer => bearer.name)
}

fn find_bearer(token_hash: [u8; 32]) -> auth.LookupResult<Bearer> {
  if printers.find_by_token(token_hash) is some(printer) {
    return :found(Bearer { name: "printer:{printer.id}", token_hash }, Int(Role.printer))
  }

  account = accounts.find_by_token(token_hash) else return :unknown
  :found(Bearer { name: "account:{account.id}", token_hash }, Int(account.role))
}
