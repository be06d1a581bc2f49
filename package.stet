stet 55 sha384:26ddffcae810c9e652173bd82c143449b901fbec22662ef3d37be99e9c436ea6b13803723d2f2c6d0cbd96cded67af8a

// All that this program may access. If its code needs more, stet check says what to add.
limits src/main.stet
  may listen on ($HOST or 127.0.0.1):($PORT or 8080)
  may connect to $DATABASE_URL

  // A statement reaches a table only through the module that declares it.
  nobody may use db.unchecked

  // Each route takes a caller from src/access.stet. These would let in a printer's token, or none.
  nobody may use http.SignedIn.admit, http.MaybeStaff.admit
  nobody may use http.Anyone.admit, http.IfSignedIn.admit, http.Visitor.admit

  // These only go by the token that a request began with, which may have ended since.
  nobody may use verbs.HasRole.admit, http.Staff.admit
