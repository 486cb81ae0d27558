// The parts of the server's replies that are compared with the model. A record is known by its
// entry's id.
import json { Json }
import /src/rules/finality { Status }
import /src/rules/thresholds { Hours }

pub data Record is Json { id: Int }
pub data Window is Json { first_day: Text, last_day: Text }
pub data Controllers is Json { operator_id: Int, parent_ids: Set<Int> }
pub data Standing is Json { company_id: Int, violations: Int, under_appeal: Int, hours: Hours }
pub data Watchlist is Json { policy: Record, window: Window, companies: List<Standing> }
pub data Cases is Json { items: List<Case> }
pub data Records is Json { items: List<Record> }

pub data Case is Json {
  id: Int,
  appeal_by: Text,
  charged_to: Controllers?,
  status: Status,
  appeal: List<Record>,
  fix: Record?,
  hazard_held_by: Controllers?,
}

pub data Evidence is Json {
  policy: Record,
  window: Window,
  standing: Standing,
  is_repeat_offender: Bool,
  citations: List<Case>,
  visits: List<Record>,
  operator_records: List<Record>,
  parent_records: List<Record>,
}

// ## Closer inspections

pub data Share is Json { visit_id: Int, hours: Hours }

pub data Inspection is Json {
  decision_id: Int,
  due_by: Text,
  hours_due: Hours,
  hours_done: Hours,
  mine: Record,
  operator_id: Int?,
  company_ids: List<Int>,
  visits: List<Share>,
  status: Text,
  done_on: Text?,
}

pub data Inspections is Json { items: List<Inspection>, next: Text? }

pub data Order is Json { id: Int, hours: Hours, due_by: Text }
pub data Release is Json { id: Int, company_id: Int, since: Text, listed: Bool }
pub data Releases is Json { items: List<Release> }
