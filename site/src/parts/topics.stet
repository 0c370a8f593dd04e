// The seven things that a family can log, with their names and icons.
import icons { Icon }
import ../rules/logbook { Event }
import ../rules/spells { SpellKind }

pub type Topic = event(Event) | spell(SpellKind)

pub const all: [Topic] = [
  :event(:booked),
  :event(:delivered),
  :event(:changed),
  :event(:ran_out),
  :spell(:guests),
  :spell(:festival),
  :spell(:away),
]

pub table label(topic: Topic) -> Str {
  :event(:booked)    => "Booked"
  :event(:delivered) => "Delivered"
  :event(:changed)   => "Changed over"
  :event(:ran_out)   => "Ran out"
  :spell(:guests)    => "Guests"
  :spell(:festival)  => "Festival"
  :spell(:away)      => "Away"
}

pub table meaning(topic: Topic) -> Str {
  :event(:booked)    => "You asked the dealer for a refill."
  :event(:delivered) => "A full cylinder came to the house."
  :event(:changed)   => "You connected a full cylinder, and any that it replaced was empty."
  :event(:ran_out)   => "The flame died, and you didn't connect another that day."
  :spell(:guests)    => "More mouths to feed. These count as busy days."
  :spell(:festival)  => "Sweets, snacks or a feast. These count as busy days."
  :spell(:away)      => "Whole days on which nobody cooks. They burn no gas."
}

table tone(topic: Topic) -> Literal {
  :event(:booked | :delivered) => "refill"
  :event(:changed)             => "gas"
  :event(:ran_out)             => "gap"
  :spell(:guests | :festival)  => "busy"
  :spell(:away)                => "away"
}

fn drawing(topic: Topic) -> icons.Drawing {
  match topic {
    :event(:booked) => icons.phone
    :event(:delivered) => icons.truck
    :event(:changed) => icons.refresh_cw
    :event(:ran_out) => icons.circle_off
    :spell(:guests) => icons.users
    :spell(:festival) => icons.sparkles
    :spell(:away) => icons.luggage
  }
}

pub view TopicIcon(topic: Topic) {
  <span class="topic-icon tone-{tone(topic)}"><Icon name={drawing(topic)}/></span>
}
