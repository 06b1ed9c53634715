// The jobs that the utility's staff hold. The last three are the levels of manager, lowest first.
import json { Json }

pub type Role = clerk | supervisor | manager | director
pub Role is Json
