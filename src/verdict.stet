// Judges a requirement, on its exact credit.
import ./ledger { Standing }

pub type Verdict = met | short

pub fn judge(standing: Standing) -> Verdict {
  claim (result is :met) == (standing.gap.value() == 0)

  if standing.gap.is_zero() { :met } else { :short }
}
