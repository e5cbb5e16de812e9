// The regatta's six heats. Each has a crew with a problem of its own.
import json { Json }

import ./lineup { Lineup }
import ./race { Race, Wave }
import ./rower { Crew, Delay, Pace, Rower, Strength }

// The last three columns are the times of the rival boats, in milliseconds.
pub table Heat | title: Str            | gold: Int | silver: Int | bronze: Int {
  caterpillar  | "The Caterpillar"     | 49_700    | 50_300      | 52_000
  daydreamer   | "The Daydreamer"      | 48_700    | 49_500      | 51_000
  lopsided     | "Lopsided"            | 47_900    | 48_700      | 50_200
  hares        | "Hares and Tortoises" | 49_500    | 50_500      | 52_000
  wash         | "Rough Water"         | 48_600    | 49_300      | 50_500
  final        | "The Final"           | 48_300    | 49_200      | 50_500
}

pub Heat is Json

pub table Medal | label: Str {
  gold          | "Gold"
  silver        | "Silver"
  bronze        | "Bronze"
}

pub fn Heat.time_to_beat(self, medal: Medal) -> Int {
  match medal {
    :gold => @gold
    :silver => @silver
    :bronze => @bronze
  }
}

// A dead heat goes to the rival.
pub fn Heat.medal(self, time: Int) -> Medal? {
  Medal.all.first_where(medal => time < @time_to_beat(medal))
}

pub fn Heat.next(self) -> Heat? { Heat.all.get(Int(self) + 1) }

pub fn Heat.row(self, lineup: Lineup) -> Race { race.row(@crew(), lineup, @waves()) }

pub fn Heat.waves(self) -> List<Wave> {
  match self {
    :wash => [
      Wave { stroke: 5, roll: 50 },
      Wave { stroke: 13, roll: -55 },
      Wave { stroke: 20, roll: 60 },
    ]
    :final => [Wave { stroke: 13, roll: -50 }]
    else => []
  }
}

pub fn Heat.crew(self) -> Crew {
  match self {
    :caterpillar => novices
    :daydreamer => students
    :lopsided => family
    :hares => strangers
    :wash => sailors
    :final => finalists
  }
}

fn member(
  name: Str,
  pace: Pace,
  strength: Strength,
  reaction: Delay,
  daydreams: List<Int> = [],
) -> Rower {
  Rower { name, pace, strength, reaction, daydreams }
}

const novices: Crew = [
  member("Ada", 35, 5, 20),
  member("Ben", 35, 5, 60),
  member("Cleo", 35, 5, 70),
  member("Dev", 35, 5, 10),
  member("Esme", 35, 5, 70),
  member("Finn", 35, 5, 60),
  member("Gus", 35, 5, 10),
  member("Hana", 35, 5, 40),
]

const students: Crew = [
  member("Ines", 35, 6, 30),
  member("Otto", 35, 7, 10, daydreams: [4, 12, 20]),
  member("Jun", 35, 5, 20),
  member("Kofi", 35, 5, 10),
  member("Lena", 35, 6, 30),
  member("Milo", 35, 5, 20),
  member("Noor", 35, 5, 10),
  member("Pia", 35, 5, 20),
]

const family: Crew = [
  member("Bruno", 35, 10, 20),
  member("Tilly", 35, 2, 10),
  member("Greta", 35, 9, 40),
  member("Pip", 35, 1, 10),
  member("Max", 35, 10, 50),
  member("Wren", 35, 3, 10),
  member("Olga", 35, 7, 30),
  member("Sam", 35, 4, 20),
]

const strangers: Crew = [
  member("Zara", 38, 5, 60),
  member("Tomas", 33, 7, 10),
  member("Uma", 35, 5, 20),
  member("Vik", 37, 4, 70),
  member("Wim", 34, 7, 10),
  member("Yuki", 36, 5, 30),
  member("Rosa", 34, 6, 40),
  member("Quinn", 37, 5, 20),
]

const sailors: Crew = [
  member("Isla", 36, 6, 10),
  member("Erik", 35, 7, 30),
  member("Moana", 35, 5, 10),
  member("Davy", 36, 4, 40),
  member("Freya", 34, 7, 20),
  member("Nils", 35, 6, 10),
  member("Cora", 36, 5, 50),
  member("Lars", 35, 6, 20),
]

const finalists: Crew = [
  member("Amara", 37, 8, 50),
  member("Jonas", 34, 9, 10, daydreams: [6, 18]),
  member("Suki", 36, 3, 10),
  member("Rafa", 35, 10, 60),
  member("Elke", 36, 5, 20, daydreams: [9, 22]),
  member("Theo", 34, 7, 30),
  member("Kira", 38, 4, 70),
  member("Hugo", 35, 6, 10),
]
