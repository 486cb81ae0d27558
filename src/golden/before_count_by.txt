/decisions/9 {"id":9,"day":"2027-03-01","reason":"Quarterly review","policy":{"id":1,"since":"2020-01-01","window_days":365,"min_violations":1,"min_per_100_hours":0.00,"appeal_days":30},"window":{"first_day":"2026-03-02","last_day":"2027-03-01"},"companies":[]}
/decisions/9/evidence/2 {"as_of":9,"company":{"id":2,"number":"A","name":"Name of A"},"policy":{"id":1,"since":"2020-01-01","window_days":365,"min_violations":1,"min_per_100_hours":0.00,"appeal_days":30},"window":{"first_day":"2026-03-02","last_day":"2027-03-01"},"standing":{"company_id":2,"violations":0,"under_appeal":0,"hours":0.00},"is_repeat_offender":false,"citations":[],"visits":[],"operator_records":[],"parent_records":[]}
/repeat-offenders?as_of=9 {"as_of":9,"policy":{"id":1,"since":"2020-01-01","window_days":365,"min_violations":1,"min_per_100_hours":0.00,"appeal_days":30},"window":{"first_day":"2026-03-02","last_day":"2027-03-01"},"companies":[]}
/policies?as_of=9 {"items":[{"id":1,"since":"2020-01-01","window_days":365,"min_violations":1,"min_per_100_hours":0.00,"appeal_days":30}]}
/companies/2/evidence?as_of=9&on=2023-06-01 {"as_of":9,"company":{"id":2,"number":"A","name":"Name of A"},"policy":{"id":1,"since":"2020-01-01","window_days":365,"min_violations":1,"min_per_100_hours":0.00,"appeal_days":30},"window":{"first_day":"2022-06-02","last_day":"2023-06-01"},"standing":{"company_id":2,"violations":0,"under_appeal":1,"hours":8.00},"is_repeat_offender":false,"citations":[{"id":6,"number":"9001","visit_id":5,"mine_id":3,"description":"Loose roof","occurred_on":"2023-01-10","issued_on":"2023-01-10","appeal_by":"2023-02-09","charged_to":{"operator_id":2,"parent_ids":[]},"status":"under_appeal","appeal":[{"id":7,"citation_id":6,"action":"filed","day":"2023-01-20","reason":"As argued"}],"hazard_held_by":{"operator_id":2,"parent_ids":[]}}],"visits":[{"id":5,"mine_id":3,"day":"2023-01-10","hours":8.00}],"operator_records":[{"id":4,"mine_id":3,"operator_id":2,"since":"2020-01-01"}],"parent_records":[]}
