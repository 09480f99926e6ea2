// Counts and adds up a build's rows, which come in batches.
import ./totals { Sums, adds_up }

// Only proofs see the rows themselves.
pub type Tally {
  pub readonly row_count: Size = 0,
  pub readonly sums: Sums? = Sums {},
  pub readonly installs: ProofOnly<List<Int>> = proof_only([]),
  pub readonly cents: ProofOnly<List<Int>> = proof_only([]),
}
  claim @row_count == @installs.size and @row_count == @cents.size
  claim adds_up(@sums, @installs, @cents)

pub fn Tally.new() -> Tally {
  claim result.row_count == 0

  Tally {}
}

pub fn Tally.add(edit self, installs: [Int], cents: [Int]) {
  require installs.size == cents.size

  claim @installs == old @installs + installs and @cents == old @cents + cents

  @join(Tally {
    row_count: installs.size,
    sums: Sums.of(installs, cents),
    installs: proof_only(installs),
    cents: proof_only(cents),
  })
}

pub fn Tally.join(edit self, other: Tally) {
  claim @installs == old @installs + other.installs and @cents == old @cents + other.cents

  @row_count += other.row_count
  @sums = if other.sums is some(more) { @sums?.plus(more) } else { none }
  @installs = proof_only(@installs + other.installs)
  @cents = proof_only(@cents + other.cents)
}
