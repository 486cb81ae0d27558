{
  "as_of": 24,
  "company": {
    "id": 5,
    "number": "PARENT",
    "name": "Name of PARENT"
  },
  "policy": {
    "id": 2,
    "since": "2027-01-01",
    "window_days": 365,
    "min_violations": 2,
    "min_per_100_hours": 10.00,
    "appeal_days": 30
  },
  "window": {
    "first_day": "2026-03-02",
    "last_day": "2027-03-01"
  },
  "standing": {
    "company_id": 5,
    "violations": 2,
    "under_appeal": 1,
    "hours": 15.25
  },
  "is_repeat_offender": true,
  "citations": [
    {
      "id": 12,
      "number": "FIXED",
      "visit_id": 11,
      "mine_id": 8,
      "description": "Loose roof",
      "occurred_on": "2026-05-01",
      "issued_on": "2026-05-01",
      "appeal_by": "2026-05-31",
      "charged_to": {
        "operator_id": 3,
        "parent_ids": [
          4,
          5
        ]
      },
      "status": "final",
      "appeal": [],
      "fix": {
        "id": 13,
        "citation_id": 12,
        "day": "2026-05-02"
      }
    },
    {
      "id": 14,
      "number": "PENDING",
      "visit_id": 11,
      "mine_id": 8,
      "description": "Loose roof",
      "occurred_on": "2026-05-01",
      "issued_on": "2026-05-01",
      "appeal_by": "2026-05-31",
      "charged_to": {
        "operator_id": 3,
        "parent_ids": [
          4,
          5
        ]
      },
      "status": "under_appeal",
      "appeal": [
        {
          "id": 15,
          "citation_id": 14,
          "action": "filed",
          "day": "2026-05-02",
          "reason": "As argued"
        }
      ],
      "hazard_held_by": {
        "operator_id": 4,
        "parent_ids": [
          5
        ]
      }
    },
    {
      "id": 16,
      "number": "UPHELD",
      "visit_id": 11,
      "mine_id": 8,
      "description": "Loose roof",
      "occurred_on": "2026-05-01",
      "issued_on": "2026-05-01",
      "appeal_by": "2026-05-31",
      "charged_to": {
        "operator_id": 3,
        "parent_ids": [
          4,
          5
        ]
      },
      "status": "final",
      "appeal": [
        {
          "id": 17,
          "citation_id": 16,
          "action": "filed",
          "day": "2026-05-02",
          "reason": "As argued"
        },
        {
          "id": 18,
          "citation_id": 16,
          "action": "upheld",
          "day": "2026-07-01",
          "reason": "As argued"
        }
      ],
      "hazard_held_by": {
        "operator_id": 4,
        "parent_ids": [
          5
        ]
      }
    },
    {
      "id": 19,
      "number": "CANCELLED",
      "visit_id": 11,
      "mine_id": 8,
      "description": "Loose roof",
      "occurred_on": "2026-05-01",
      "issued_on": "2026-05-01",
      "appeal_by": "2026-05-31",
      "charged_to": {
        "operator_id": 3,
        "parent_ids": [
          4,
          5
        ]
      },
      "status": "cancelled",
      "appeal": [
        {
          "id": 20,
          "citation_id": 19,
          "action": "filed",
          "day": "2026-05-02",
          "reason": "As argued"
        },
        {
          "id": 21,
          "citation_id": 19,
          "action": "cancelled",
          "day": "2026-07-01",
          "reason": "As argued"
        }
      ],
      "hazard_held_by": {
        "operator_id": 4,
        "parent_ids": [
          5
        ]
      }
    },
    {
      "id": 23,
      "number": "V22",
      "visit_id": 22,
      "mine_id": 8,
      "description": "Loose roof",
      "occurred_on": "2027-02-20",
      "issued_on": "2027-02-20",
      "appeal_by": "2027-03-22",
      "charged_to": {
        "operator_id": 4,
        "parent_ids": [
          5
        ]
      },
      "status": "open_to_appeal",
      "appeal": [],
      "hazard_held_by": {
        "operator_id": 4,
        "parent_ids": [
          5
        ]
      }
    }
  ],
  "visits": [
    {
      "id": 11,
      "mine_id": 8,
      "day": "2026-05-01",
      "hours": 7.25
    },
    {
      "id": 22,
      "mine_id": 8,
      "day": "2027-02-20",
      "hours": 8.00
    }
  ],
  "operator_records": [
    {
      "id": 9,
      "mine_id": 8,
      "operator_id": 3,
      "since": "2020-01-01"
    },
    {
      "id": 10,
      "mine_id": 8,
      "operator_id": 4,
      "since": "2026-06-01"
    }
  ],
  "parent_records": [
    {
      "id": 6,
      "company_id": 3,
      "parent_ids": [
        4,
        5
      ],
      "since": "2020-01-01"
    },
    {
      "id": 7,
      "company_id": 4,
      "parent_ids": [
        5
      ],
      "since": "2020-01-01"
    }
  ]
}
