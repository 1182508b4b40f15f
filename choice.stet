// Which program `to_program` gives, of all those that are proposed for a word's map or a state's.
part of bitlinear

// Programs are proposed in these rounds, and the one with the fewest instructions wins. A tie goes
// to the earlier round. Within a round, it goes to the program with fewer statements if the round
// counts those, and then to the one that was proposed first.
table Round      | counts_statements: Bool {
  // The plain program, and then what the searches find without signed shifts.
  unsigned       | true
  // The same, rewritten with signed shifts.
  signed         | false
  // Stages that swap the word's halves first or last. A state has no such round of its own.
  swapped        | true
  // Those, rewritten with signed shifts.
  swapped_signed | false
  // For a state whose words each change on their own, their own programs one after another.
  separate_words | false
}

// The lowest rank wins.
fn Round.rank(self, program: any Candidate) -> (Int, Int, Int) {
  (
    program.instructions(),
    Int(self),
    if @counts_statements { program.statement_count() } else { 0 },
  )
}

// A word's program or a state's.
trait Candidate {
  type Map
  instructions(self) -> Int
  statement_count(self) -> Int
  comes_to(self, map: Self.Map) -> Bool
}

Program is Candidate {
  fn instructions(self) -> Int { @instruction_count() }
  fn statement_count(self) -> Int { @operations.size }
  fn comes_to(self, map: LinearMap) -> Bool { @to_map() == map }
}

// The best program so far, and the round that it's from.
type Leader<P> { program: P, round: Round }

fn Leader.loses_to<P: Candidate>(self, rival: P, round: Round) -> Bool {
  round.rank(rival) < @round.rank(@program)
}

// The leader after a round's proposals. The searches aren't proved right, so a proposal is only
// taken once it has been turned back into this very map.
fn Leader.after<P: Candidate + Copy>(self, round: Round, proposals: [P], map: P.Map) -> Leader<P> {
  var leader = copy self
  for program in proposals {
    if leader.loses_to(program, round) and program.comes_to(map) {
      leader = Leader { program, round }
    }
  }

  leader
}
