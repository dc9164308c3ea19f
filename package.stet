stet 55 sha384:26ddffcae810c9e652173bd82c143449b901fbec22662ef3d37be99e9c436ea6b13803723d2f2c6d0cbd96cded67af8a

// All that this program may access.
limits src/main.stet
  may listen on ($HOST or 127.0.0.1):($PORT or 8080)
  may connect to $DATABASE_URL

  // One file says which rows a statement can reach. Plain SQL can reach any.
  only src/access may use server/tables
  only src/access may use owned.Whole.any_owner_read, owned.Whole.shared

  // Credit is worked out from every caller's rows.
  only src/recalculation may use src/access.all_affected, src/access.all_links, src/access.save_verdict
  only src/recalculation, src/report_standings may use src/access.all_findings, src/access.all_entries
  only src/recalculation, src/report_standings may use src/access.all_supplements
  only src/report_standings may use src/recalculation.verdicts_for_report

  // The library's own callers don't notice that a token was replaced after it signed in.
  nobody may use http.SignedIn.admit, http.Staff.admit, http.MaybeStaff.admit
  nobody may use http.IfSignedIn.admit, verbs.HasRole.admit
  nobody may use db.unchecked, other opt-outs
