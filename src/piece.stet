// A piece as it's written: bars of notes and rests, each bar with its meter.
import ./fraction { Fraction }
import ./source { Token }

// `name` is the bar's length as it was declared, such as 6/8.
pub data Meter { name: Text, length: Fraction, beats: List<Fraction> }

// A note or a rest.
pub data Note { token: Token, is_rest: Bool, written: Fraction }

pub data Bar { number: Int, meter: Frozen<Meter>, notes: List<Note> } where notes.size > 0
