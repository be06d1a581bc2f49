// Who is calling. A handler's first parameter is one of the callers that are defined here.
import error
import json { Json }
import keys
import sql { Row }
import server/auth
import server/db { Tx }
import server/http
import server/verbs
import ./accounts
import ./printers { Printer }

// In order of rank, since the library knows a role by its number. Each member of staff may do all
// that those below them may.
pub type Role = printer | mailroom | facilities | admin
pub Role is Json
pub Role is Row

pub type Mailroom = verbs.HasRole<Text, 1>
pub type Facilities = verbs.HasRole<Text, 2>
pub type Admin = http.Staff<Text>

expect Int(Role.mailroom) == 1 and Int(Role.facilities) == 2

const printer_prefix: Str = "printer:"

// A printer that's calling for itself. It has no way to name another.
pub check Device { pub printer: Printer }

pub Device is verbs.Caller<Text> {
  checks = ["printer"]
  fn admit(take by: http.SignedIn<Text>, _given: (), edit tx: Tx) -> Device {
    id = by.id.strip_prefix(printer_prefix)?.to_int() else fail error.forbidden()

    // It may have been retired since it signed in.
    Device { printer: tx.find<Printer>(printers.active(), id) else fail error.new(401) }
  }
}

// The admin's token is a setting. Every other is stored, as its hash.
pub fn sign_in(request: http.SignInRequest, admin_token: keys.Key) -> auth.SignIn<Text> {
  proof = auth.verify_key("ADMIN_TOKEN", request.bearer(), admin_token) catch e {
    return auth.key_unavailable(e)
  }

  if proof is not none {
    return auth.by_proof_lookup(proof, _ => :found("admin", Int(Role.admin)))
  }

  auth.by_hash(request.bearer(), hash => {
    if printers.find_by_token(hash) is some(printer) {
      return :found("{printer_prefix}{printer.id}", Int(Role.printer))
    }

    account = accounts.find_by_token(hash) else return :unknown
    :found("account:{account.id}", Int(account.role))
  })
}
