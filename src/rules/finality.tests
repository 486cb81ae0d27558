import ./calendar { june }

fn steps_of(history: [(Action, Int)]) -> List<AppealStep> {
  List.filled_by(history.size, id => {
    AppealStep { id, citation_id: 1, action: history[id].0, day: june(history[id].1), reason: "" }
  })
}

// The time to appeal ends on the 10th.
fn status(history: [(Action, Int)], day: Int) -> Status {
  status_on(june(10), steps_of(history), june(day))
}

test status {
  [], 10                                       => :open_to_appeal
  [], 11                                       => :final
  [(:filed, 10)], 30                           => :under_appeal
  [(:filed, 20)], 19                           => :final
  [(:filed, 2), (:upheld, 5)], 4               => :under_appeal
  [(:filed, 2), (:upheld, 5)], 5               => :final
  [(:filed, 2), (:cancelled, 2)], 30           => :cancelled
  [(:filed, 2), (:upheld, 5), (:filed, 5)], 30 => :under_appeal
}

fn since(history: [(Action, Int)], day: Int) -> Int? {
  final_since(june(10), steps_of(history), june(day)).map(date => Int(date.day))
}

test since {
  [], 10                                       => none
  [], 11                                       => 11
  [], 30                                       => 11
  [(:filed, 20)], 19                           => 11
  [(:filed, 20)], 20                           => none
  [(:filed, 2), (:upheld, 5)], 30              => 5
  [(:filed, 2), (:cancelled, 5)], 30           => none
  [(:filed, 2), (:upheld, 5), (:filed, 5)], 30 => none
  [(:filed, 2), (:upheld, 5), (:filed, 6), (:upheld, 20)], 30 => 20
}
