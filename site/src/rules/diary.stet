// All that's saved.
import json { Json }
import ./logbook { Logbook }
import ./settings { Settings }
import ./spells { Spell }

pub data Diary { settings: Settings, log: Logbook, spells: List<Spell> }

pub Diary is Json
