// Who may see and do what. The log's tables are private, so queries and mutations get their rows
// from these functions, and don't test the caller themselves.
part of state

// ## Permissions

pub type Duty = define_cases | log_releases | manage_people

// Whoever types the results mustn't be able to move the answers, so no role has two duties.
pub table has_duty(role: Role, duty: Duty) -> Bool {
  :architect | :define_cases  => true
  :developer | :log_releases  => true
  :admin     | :manage_people => true
  _          | _              => false
}

// Someone who has been let in. Only this module can make one, and every row of the log takes one.
pub check Viewer {}

pub fn viewer(user: User) -> Viewer {
  claim succeeds == (roles.with_rank(user.role) != :waiting)

  if roles.with_rank(user.role) is :waiting {
    fail calls.forbidden(
      "You've joined. An admin has to give you a role before you can see the log."
    )
  }

  Viewer {}
}

// Begins a mutation that's only for architects.
pub fn architect(tx: Tx) -> Viewer {
  claim succeeds == (tx.role == Role.architect.rank())

  if not has_duty(roles.with_rank(tx.role), :define_cases) {
    fail calls.forbidden("Only a naval architect can change a reference case or its answer.")
  }

  Viewer {}
}

// ## Reading

// By id, oldest first.
pub fn State.all_cases(self, _viewer: Viewer) -> Map<Text, Case> { @cases.all().to_map() }

pub fn State.case(self, _viewer: Viewer, id: Str) -> Case {
  @cases.get(id) else fail calls.not_found("There's no such reference case.")
}

// ## Writing
// rules.stet says who may make each of these changes.

pub fn State.add_case(edit self, id: Str, take added: Case) { @cases.insert(id, added) }
pub fn State.put_case(edit self, id: Str, take changed: Case) { @cases.put(id, changed) }
