2026-04-03 Good Friday
2026-04-06 Easter Monday
