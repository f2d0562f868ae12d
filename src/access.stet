// Who may see what.
part of state

// `rank` is the role as server/members stores it. A higher one includes those below it.
pub table Role | rank: Int {
  customer     | 0
  technician   | 1
  manager      | 2
}

fn is_staff(rank: Int) -> Bool { rank >= Role.technician.rank }

pub fn Role.of_rank(rank: Int) -> Role {
  Role.all.first_where(role => role.rank == rank) else panic("accounts only get these ranks")
}

pub fn check_is_manager(caller: Staff<Text>) {
  if caller.role < Role.manager.rank { fail error.forbidden("only a manager may do that") }
}

// ## What staff see

pub fn State.standards_page<T: Owned>(
  self,
  _: Staff<Text>,
  wanted: Wanted,
  view: fn(Str, Standard) -> T,
) -> store.Page<T> {
  @standards.all().page(wanted.cursor, wanted.limit, (id, standard) => view(id, standard))
}

pub fn State.models_page<T: Owned>(
  self,
  _: Staff<Text>,
  wanted: Wanted,
  view: fn(Str, Model) -> T,
) -> store.Page<T> {
  @models.all().page(wanted.cursor, wanted.limit, (id, model) => view(id, model))
}
