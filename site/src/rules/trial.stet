// Tries out an entry that's still in its form, to see what would come of it.
import ./days { Day }
import ./diary { Diary }
import ./kitchen { Kitchen }
import ./logbook { Entry }

pub type Trial {
  pub readonly book: read Diary,
  pub readonly entry: Entry,
  pub readonly replacing: Entry?,
  pub readonly today: Day,
}

pub fn Trial.new(typed: Entry, replacing: Entry?, book: Diary, today: Day) -> Trial {
  Trial { book, entry: book.log.in_turn(typed, replacing), replacing, today }
}

// When the kitchen is looked at. Only the first is without the entry.
pub type When = just_before | that_evening | today

// The entry is put in even if Save would refuse it, unless its event is logged for that day
// already.
pub fn Trial.kitchen(self, when: When) -> Kitchen {
  var log = match when {
    :just_before => @book.log.up_to(@entry)
    :that_evening => @book.log.as_of(min(@entry.day, @today))
    :today => @book.log.as_of(@today)
  }

  if @replacing is some(replaced) { log.remove(replaced) }
  if when is not :just_before { log.add(@entry) }
  kitchen.replay(log, @book.settings.owned)
}

// Today's kitchen if the form is cancelled.
pub fn Trial.kitchen_otherwise(self) -> Kitchen { @book.kitchen_on(@today) }

pub fn Trial.would_be_saved(self) -> Bool {
  _ = @book.log_after(@replacing, @entry, @today) catch _ { return false }
  true
}
