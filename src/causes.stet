// Decides which failures are described together.
import ./blame { BlameKind }
import ./diagnoses { Diagnosis }
import ./runs { Stop }
import ./scripts { StatementId, VariableId }
import ./verdicts { Symptom }

// Two failures have the same cause if they end in the same way, and blame the same lines for the
// same things. `blamed` is none if there's no diagnosis.
pub type Cause { ending: Ending, blamed: List<(BlameKind, StatementId)>? }

type Ending =
  | wrong_in(List<VariableId>)
  | endless
  | out_of_range(StatementId, VariableId)
  | does_not_fit(StatementId)
  | stopped(Stop)

pub fn Cause.new(symptom: Symptom, diagnosis: Diagnosis?) -> Cause {
  ending: Ending = match symptom {
    :differs(differences) => :wrong_in(Set.of(differences.map(wrong => wrong.cell.variable)).keys())
    :stopped(stop) => match stop.fault {
      :out_of_steps => :endless
      :out_of_range(cell) => :out_of_range(stop.statement, cell.variable)
      :does_not_fit(_) => :does_not_fit(stop.statement)
      :broken_assertion | :division_by_zero | :overflow => :stopped(stop)
    }
  }

  blames = diagnosis?.blames else return Cause { ending, blamed: none }
  Cause { ending, blamed: blames.map(culprit => (culprit.kind(), culprit.write().step.statement)) }
}
