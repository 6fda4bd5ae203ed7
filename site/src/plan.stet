// All that the organizer has entered.
import json { Json }
import ./clock { Length }
import ./person { Person }

pub data Plan { title: Text = "", length: Length = 4, people: List<Person> = [] }
pub Plan is Json
