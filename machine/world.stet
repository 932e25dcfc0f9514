// What the organiser provides: the world that ants sense and act on.

import ./instructions { Action, Sense, Word }

// Says which ant is asking. Both numbers count from 0.
pub data AntId { colony: Size, number: Size }

// An ant's only contact with anything outside itself. It has paid for a request before it makes it.
pub trait World {
  sense(edit self, ant: AntId, sense: Sense) -> Word

  // Returns whether the action worked. It costs the same either way.
  act(edit self, ant: AntId, action: Action) -> Bool

  // The same, for the senses and actions that house rules add. `HouseRules.sense_number` and
  // `action_number` give their numbers. The words are in the order in which the ant pushed them.
  house_sense(edit self, _ant: AntId, _number: u8, _words: [Word]) -> Word { 0 }

  house_act(edit self, _ant: AntId, _number: u8, _words: [Word]) -> Bool { false }
}
