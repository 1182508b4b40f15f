// Which program `to_program` gives, of all those that are proposed for a word's map or a state's.
part of bitlinear

// Programs are proposed in these rounds, and the one with the fewest instructions wins. A tie goes
// to the earlier round. Within a round, it goes to the program with fewer statements if the round
// counts those, and then to the one that was proposed first.
table Round      | counts_statements: Bool {
  // The plain program, and then what the searches find without signed shifts.
  unsigned       | true
  // The same, rewritten with signed shifts.
  signed         | false
  // For a word, stages that swap its halves first or last.
  swapped        | true
  // Those, or a state's programs in which a word's halves are swapped, with signed shifts.
  swapped_signed | false
  // For a state whose words each change on their own, their own programs one after another.
  separate_words | false
}

// The lowest rank wins.
fn Round.rank(self, program: any Candidate) -> (Int, Int, Int) {
  statements = if @counts_statements { program.statement_count() } else { 0 }
  (program.instruction_count(), Int(self), statements)
}

// The best program so far, and the round that it's from.
type Leader<P> { program: P, round: Round }

fn Leader.loses_to<P: Candidate>(self, rival: P, round: Round) -> Bool {
  round.rank(rival) < @round.rank(@program)
}

// The leader after a round's proposals. The searches aren't proved to be right, so a proposal is
// only taken once it has been turned back into this very map.
fn Leader.after<P: Candidate + Copy>(self, round: Round, proposals: [P], map: P.Map) -> Leader<P> {
  claim identical(result, self) or result.has_replaced(self, round, map)

  var leader = copy self
  for program in proposals {
    // Whatever replaces the leader has been checked, and ranks lower.
    invariant identical(leader, self) or leader.has_replaced(self, round, map)

    if leader.loses_to(program, round) and program.comes_to(map) {
      leader = Leader { program, round }
    }
  }

  leader
}

// Whether this is a right program from the round, which is no longer than the earlier leader, and
// is shorter if that's from an earlier round.
spec fn Leader.has_replaced<P: Candidate>(
  self,
  earlier: Leader<P>,
  round: Round,
  map: P.Map,
) -> Bool {
  @round == round
    and @program.reproduces(map)
    and @program.length() <= earlier.program.length()
    and (Int(earlier.round) >= Int(round) or @program.length() < earlier.program.length())
}

// What the choice needs of a word's program or a state's.
trait Candidate {
  type Map
  instruction_count(self) -> Int
  statement_count(self) -> Int
  comes_to(self, map: Self.Map) -> Bool
  spec length(self) -> Int
  spec reproduces(self, map: Self.Map) -> Bool
}

Program is Candidate {
  fn instruction_count(self) -> Int { @instruction_count() }
  fn statement_count(self) -> Int { @operations.size }
  fn comes_to(self, map: LinearMap) -> Bool { @to_map() == map }
  spec fn length(self) -> Int { @length() }
  spec fn reproduces(self, map: LinearMap) -> Bool { @reproduces(map) }
}

StateProgram is Candidate {
  fn instruction_count(self) -> Int { @instruction_count() }
  fn statement_count(self) -> Int { @operations.size }
  fn comes_to(self, map: StateMap) -> Bool { @to_map() == map }
  spec fn length(self) -> Int { @length() }
  spec fn reproduces(self, map: StateMap) -> Bool { @reproduces(map) }
}
