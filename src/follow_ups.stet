// The principal's record of having looked into some of a child's days.
import time { Date }
import ./facts { NoteText }

// `dates` are in order, with no repeats.
pub data FollowUp { author: Text, made: Date, dates: List<Date>, text: NoteText }
