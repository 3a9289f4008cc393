{"standing":{"H1":{"question":{"part":"PUMP-100","quantity":2,"machine":"TRUCK-1"},"picks":{"FLANGE-7":2,"PUMP-300":2},"lines":"OPTION 1 LASTS\nFIT 2 PUMP-300 via PUMP-200 with 2 FLANGE-7\nTAKE 2 FLANGE-7 of 2\nTAKE 2 PUMP-300 of 3\nEND\n"},"H2":{"question":{"part":"PUMP-100","quantity":1,"machine":"DRILL-1","job":"WO-41"},"picks":{"PUMP-200":1},"lines":"OPTION 1 LASTS\nFIT 1 PUMP-200\nTAKE 1 PUMP-200 of 2\nEND\n"}},"ended":["H0"]}