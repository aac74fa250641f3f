{
  "crew": ["Ames", "Ruiz", "Cho"],
  "equipment": ["pump", "monitor", "bow monitor", "stern monitor", "foam", "generator", "dewatering pump"],
  "away_phrases": ["aboard", "boarded", "boarding", "ashore", "off boat", "off the boat", "on pier", "on dock", "in skiff", "in water", "in the water", "overboard"],
  "back_phrases": ["back", "back aboard", "back on board", "returned", "recovered"],
  "ok_phrases": ["ok", "okay", "accounted for", "checked in"],
  "start_phrases": ["on", "back on", "started", "running"],
  "stop_phrases": ["off", "stopped", "secured", "shut down"],
  "check_minutes": 20
}
