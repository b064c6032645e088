{
  "units": "inches",
  "setbacks": {"ridge": 18, "obstruction": 12},
  "crowded": {"above": 33, "setbacks": {"ridge": 36}},
  "pathway": 36
}
