{
  "as_of": "2027-01-07T06:00:00Z",
  "stock": {"PUMP-100": 0, "PUMP-200": 2, "PUMP-300": 3, "FLANGE-7": 2},
  "machines": ["TRUCK-1", "TRUCK-2", "DRILL-1"],
  "replacements": [
    {"old_part": "PUMP-100", "new_part": "PUMP-200"},
    {
      "old_part": "PUMP-200",
      "new_part": "PUMP-300",
      "machines": ["TRUCK-1", "TRUCK-2"],
      "adapters": {"FLANGE-7": 1}
    }
  ],
  "jobs": [{"id": "WO-41", "machine": "DRILL-1", "date": "2027-03-02", "parts": {"PUMP-100": 1}}],
  "deliveries": ["2027-07-15", "2027-10-01"]
}
