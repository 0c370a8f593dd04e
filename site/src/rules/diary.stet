// All that's saved, and the ways in which it can change.
import json { Json }
import ./days { Day }
import ./kitchen { Kitchen }
import ./logbook { Entry, Logbook, placed }
import ./marks
import ./reading { in_use_since, spares }
import ./settings { Owned, Settings }
import ./spells { Spell }

pub data Diary { settings: Settings, log: Logbook, spells: List<Spell> }

pub Diary is Json

// Each takes out `before` and puts in `after`, so it can add, correct or delete.
pub type Change = entry(before: Entry?, after: Entry?) | spell(before: Spell?, after: Spell?)

pub type Refusal =
  | in_the_future
  | already_logged
  | nothing_connected
  | changed_since
  | upsets_spares

// A change that has been made, and the diary as it stood on each side of it.
pub data Step { before: Diary, after: Diary }

pub fn Diary.apply(edit self, change: Change, today: Day) -> ignorable Step {
  claim if fails { identical(self, old self) }
  claim if succeeds { result.before == old self and result.after == self }

  // What hasn't happened yet can't be logged.
  claim if succeeds and change is :entry(_, some(entry)) { entry.day <= today }

  // Only what the family was looking at is taken out, so a correction can't invent a cylinder, or
  // write over another tab's.
  claim if succeeds and change is :entry(some(seen), _) { old @log.entries.has(seen) }
  claim if succeeds and change is :spell(some(seen), _) { old @spells.has(seen) }
  claim if change is :entry(some(_), _) { @log.entries.size <= old @log.entries.size }
  claim if change is :spell(some(_), _) { @spells.size <= old @spells.size }

  // A change is refused only for cause, and otherwise does just what it says. `is_permutation`
  // says that no entry is lost without relying on `sorts_before`, which the code uses too.
  claim @settings == old @settings
  claim if change is :entry(before, after) {
    others = without(old @log.entries, before)
    is_current = if before is some(seen) { old @log.entries.has(seen) } else { true }
    @spells == old @spells and match after {
      some(typed) => {
        (was, entry) = (old @log.entries, (old @log).in_turn(typed, before))
        now = placed(entry, others)
        is_allowed = may_log(entry, others, today)
          and keeps_the_spares(before, entry, was, now, @settings.owned, today)
        succeeds == (is_current and is_allowed)
          and (fails or is_permutation(@log.entries, others + [entry]))
      }
      none => succeeds == is_current and (fails or @log.entries == others)
    }
  }

  claim if change is :spell(before, after) {
    others = old @spells.filter(it => it != before)
    is_current = if before is some(seen) { old @spells.has(seen) } else { true }
    @log == old @log and match after {
      some(spell) => succeeds == (is_current and not others.has(spell))
        and (fails or @spells == others + [spell])
      none => succeeds == is_current and (fails or @spells == others)
    }
  }

  earlier = copy self
  match change {
    :entry(before, typed) => @log = @log_after(before, typed, today)
    :spell(before, after) => @spells = with_spell(copy @spells, before, after)
  }

  Step { before: earlier, after: self }
}

// The logbook that a change to an entry would leave, or else a Refusal.
pub fn Diary.log_after(self, before: Entry?, typed: Entry?, today: Day) -> Logbook {
  // Another tab may have got there while the form was open.
  if before is some(seen) and not @log.entries.has(seen) { fail Refusal.changed_since }

  after = typed.map(it => @log.in_turn(it, before))
  log = with_entry(copy @log, before, after, @settings.owned, today)
  if before is some(seen)
      and after is some(entry)
      and marks.upsets_spares(seen, entry, @log, log, @settings.owned, today) {
    fail Refusal.upsets_spares
  }

  log
}

// The cylinders and the bookings, going by the entries whose day has come.
pub fn Diary.kitchen_on(self, today: Day) -> Kitchen {
  kitchen.replay(@log.as_of(today), @settings.owned)
}

pub fn Diary.undo(edit self, step: Step) {
  // A step can always be taken back, until something else is logged, corrected or deleted.
  claim succeeds == (old @log == step.after.log and old @spells == step.after.spells)
  claim if succeeds { @log == step.before.log and @spells == step.before.spells }
  claim if fails { identical(self, old self) }
  claim @settings == old @settings

  if @log != step.after.log or @spells != step.after.spells { fail Refusal.changed_since }
  @log = step.before.log
  @spells = step.before.spells
}

spec fn without(entries: [Entry], removed: Entry?) -> [Entry] {
  gone = removed else return entries
  entries.filter(it => it.day != gone.day or it.event != gone.event)
}

// Correcting the first screen's changeover leaves today's spares as they were. The family had no
// other spare when it answered, so a delivery that the new date passes may be the cylinder in use.
spec fn keeps_the_spares(
  replaced: Entry?,
  entry: Entry,
  was: [Entry],
  now: [Entry],
  owned: Owned,
  today: Day,
) -> Bool {
  seen = replaced else return true
  before = spares(was.filter(it => it.day <= today), owned)
  after = spares(now.filter(it => it.day <= today), owned)
  seen.given is not some(:cylinder_in_use)
    or after == before
    or (after < before and any other in was {
      other.event is :delivered and other.given is none and seen.day < other.day <= entry.day
    })
}

// The gas can only run out in a cylinder that was connected on an earlier day.
spec fn may_log(entry: Entry, others: [Entry], today: Day) -> Bool {
  entry.day <= today
    and (every other in others { other.day != entry.day or other.event != entry.event })
    and (entry.event is not :ran_out
      or in_use_since(others.filter(it => it.day < entry.day)) is not none)
}

fn with_entry(
  take log: Logbook,
  before: Entry?,
  after: Entry?,
  owned: Owned,
  today: Day,
) -> Logbook {
  spec others = without(old log.entries, before)
  claim match after {
    some(entry) => succeeds == may_log(entry, others, today)
      and (fails or result.entries == placed(entry, others))
    none => succeeds and result.entries == others
  }

  if before is some(entry) { log.remove(entry) }
  entry = after else return log
  if entry.day > today { fail Refusal.in_the_future }
  if not log.add(entry) { fail Refusal.already_logged }

  if entry.event is :ran_out and kitchen.replay(log.up_to(entry), owned).connected_since() is none {
    fail Refusal.nothing_connected
  }

  log
}

fn with_spell(take all: List<Spell>, before: Spell?, after: Spell?) -> List<Spell> {
  if before is some(seen) and not all.has(seen) { fail Refusal.changed_since }
  all.retain(it => it != before)
  spell = after else return all
  if all.has(spell) { fail Refusal.already_logged }
  all.push(spell)
  all
}
