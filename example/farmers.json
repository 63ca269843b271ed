{
  "amina": {"plantings": {"maize": "2027-04-20", "cassava": "2027-04-27"}, "first_call": "2027-04-19"},
  "bola": {"plantings": {"maize": "2027-04-01"}, "schedule": "CS1;2027-03-29;-,MAIZE_PLANT*,NPK*,ARMYWORM,WEED,UREA"}
}
