// A valid request for each route that needs a token, for the tests that try them all.
// A valid request, the roles that README.md lets send it, and the status that they get.
import server/scenarios { TestClient }
import ../access { Role }
import ./api {
  add_finding, add_product, last_part, link, split_body, submit, submit_incomplete, which_lid,
}

pub data Duty { roles: List<Role>, method: Text, path: Text, body: Text = "", status: Int = 200 }

// Adds an incomplete report, one that's waiting on a question, a product and two findings.
pub fn set_up_duties(reporter: TestClient) {
  _ = (submit_incomplete(reporter), add_product("Kettle"), add_finding())
  _ = link(add_finding(), submit(reporter), which_lid)
}

// These are valid in this order, after that set-up.
pub fn duties() -> List<Duty> {
  anyone: List<Role> = [:reporter, :staff, :triager, :admin]
  staff: List<Role> = [:staff, :triager, :admin]
  triage: List<Role> = [:triager, :admin]
  [
    Duty { roles: anyone, method: "GET", path: "/reports" },
    Duty { roles: anyone, method: "GET", path: "/reports/1" },
    Duty { roles: staff, method: "GET", path: "/findings" },
    Duty { roles: staff, method: "GET", path: "/findings/1" },
    Duty { roles: staff, method: "GET", path: "/products" },
    Duty { roles: triage, method: "POST", path: "/products", body: `{"name":"P"}`, status: 201 },
    Duty { roles: triage, method: "POST", path: "/findings", body: `{"summary":"S"}`, status: 201 },
    Duty { roles: triage, method: "PATCH", path: "/findings/1", body: `{"summary":"S"}` },
    Duty { roles: triage, method: "PUT", path: "/findings/1/reports/1" },
    Duty { roles: triage, method: "PATCH", path: "/findings/1/reports/1", body: which_lid },
    Duty { roles: triage, method: "DELETE", path: "/findings/1/reports/1" },
    Duty { roles: triage, method: "POST", path: "/findings/2/merge", body: `{"into":1}` },
    Duty { roles: triage, method: "POST", path: "/findings/2/separate" },
    Duty {
      roles: triage,
      method: "POST",
      path: "/findings/2/split",
      body: split_body([2]),
      status: 201,
    },
    Duty { roles: triage, method: "PUT", path: "/findings/1/products/1" },
    Duty {
      roles: triage,
      method: "PUT",
      path: "/findings/1/products/1/fix",
      body: `{"version":"2"}`,
    },
    Duty { roles: triage, method: "DELETE", path: "/findings/1/products/1/fix" },
    Duty { roles: triage, method: "DELETE", path: "/findings/1/products/1" },
    Duty {
      roles: triage,
      method: "PUT",
      path: "/reports/1/promise",
      body: `{"disclose_on":"2027-06-01"}`,
    },
    Duty { roles: triage, method: "POST", path: "/reports/1/reject" },
    Duty { roles: triage, method: "POST", path: "/reports/1/reinstate" },
    Duty {
      roles: [:reporter],
      method: "POST",
      path: "/reports",
      body: `{"title":"T"}`,
      status: 201,
    },
    Duty { roles: [:reporter], method: "PATCH", path: "/reports/1", body: last_part },
    Duty {
      roles: [:reporter],
      method: "POST",
      path: "/reports/2/supplements",
      body: `{"text":"T"}`,
      status: 201,
    },
    Duty { roles: [:reporter], method: "POST", path: "/reports/1/withdraw" },
    Duty { roles: [:admin], method: "GET", path: "/accounts" },
    Duty {
      roles: [:admin],
      method: "POST",
      path: "/accounts",
      body: `{"name":"N","role":"staff"}`,
      status: 201,
    },
    Duty { roles: [:admin], method: "POST", path: "/accounts/2/token", status: 201 },
  ]
}
