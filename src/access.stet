// Who may see what.
part of state

// `rank` is the role as server/members stores it. A higher one includes those below it.
pub table Role | rank: Int {
  customer     | 0
  technician   | 1
  manager      | 2
}

fn is_staff(rank: Int) -> Bool { rank >= Role.technician.rank }
