import antfuel { Action, AntId, Sense, Word, World }

// A world for `example_rules`, which notes each request for a new sense or action.
pub data Arena { heard: List<Text> = [], askers: List<Text> = [] }

pub Arena is World {
  fn sense(edit self, _ant: AntId, _sense: Sense) -> Word { panic("it wasn't asked") }

  fn act(edit self, _ant: AntId, _action: Action) -> Bool { panic("it wasn't asked") }

  fn house_sense(edit self, ant: AntId, number: u8, words: [Word]) -> Word {
    @note(ant, ["foe_at", "hour"][number - 9], words)
    if number == 9 { 10 * words[0] + words[1] } else { 7 }
  }

  fn house_act(edit self, ant: AntId, number: u8, words: [Word]) -> Bool {
    @note(ant, ["bite"][number - 6], words)
    true
  }
}

fn Arena.note(edit self, ant: AntId, name: Str, words: [Word]) {
  @heard.push("{name} {words}")
  @askers.push("{ant.colony}.{ant.number}")
}
