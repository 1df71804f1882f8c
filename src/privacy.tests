// Plays a week twice, with and without Ann's secret planning, and compares all that Bo is sent.
import json
import ./burns { Burn, Direction }
import ./samples { empty_game, satellite, skip_to }

type Delay = Int where 0 <= it <= 4
type Small = Int where 1 <= it <= 3
type Fate = stands | dropped | never_shared

// Ann plans it at hour `planned`, and shares it or gives it up `kept_private` hours later.
data Idea {
  planned: Delay,
  kept_private: Delay,
  hours_to_spare: Small,
  direction: Direction,
  fuel: Small,
  fate: Fate,
}

type Ideas = List<Idea> where it.size <= 30  // so that she's never short of fuel or drops

fn sent_to_bo(game: Game) -> List<Text> {
  [
    json.encode(game_view(game, "bo", "Ida")),
    json.encode(game.warnings()),
    json.encode(game.preview("a", Burn { hour: 40, direction: :ahead, fuel: 1 })),
    json.encode(report(game, "bo", 0, none)),
    json.encode(story(game, "bo", 48, "a", "b")),
  ]
}

test "a rival can't tell how early I planned, or what I canceled while private" (ideas: Ideas) {
  var early = empty_game("ida")
  early.place("ida", satellite("a", "ann", "polar", 0, fuel: 100))
  early.place("ida", satellite("b", "bo", "low", 0))
  early.start("ida", Moment.epoch())
  var late = copy early
  for now in 0..12 {
    for number, idea in ideas {
      decided = idea.planned + idea.kept_private
      (id, hour) = ("{number}", decided + idea.hours_to_spare)
      burn = Burn { hour, direction: idea.direction, fuel: idea.fuel }
      if now == idea.planned {
        early.schedule("ann", "a", Plan { id, burn, sharing: :private })
      }

      if now != decided { continue }

      if idea.fate is not :never_shared {
        early.share("ann", "a", id)
        late.schedule("ann", "a", Plan { id, burn, sharing: :shared })
      }

      if idea.fate is not :stands { early.cancel("ann", "a", id) }
      if idea.fate is :dropped { late.cancel("ann", "a", id) }
    }

    expect sent_to_bo(early) == sent_to_bo(late)
    skip_to(edit early, now + 1)
    skip_to(edit late, now + 1)
  }
}
