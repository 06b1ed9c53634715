// The jobs that the utility's staff hold, and the mark that one of them leaves on a case.
import json { Json }

// The last three are the levels of manager. Each may approve whatever a lower rank may.
pub table Role | rank: Int {
  clerk        | 0
  supervisor   | 1
  manager      | 2
  director     | 3
}

pub Role is Json

// Who took a step, in what role, and when.
pub data Signature is Json { member: Text, name: Text, role: Role, at: Moment, note: Text? = none }
