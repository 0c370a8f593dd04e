// Holds the diary, and keeps it in the browser.
import json { Json }
import storage
import ./rules/diary { Diary }

data Saved { diary: Diary? = none }

Saved is Json

live saved = storage.slot("gas-diary", Saved {}, area: :unsent)

// There's none until the family has started one.
pub live current: Diary? = @saved.value.diary
pub live is_unreadable = @saved.is_unreadable

pub fn replace_with(next: Diary?) { @saved.set(Saved { diary: next }) }
