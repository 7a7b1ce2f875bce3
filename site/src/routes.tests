// Spoilers! These are ways out of the eighteen tracks, in the letters that `key_in` presses.

// These were found by a separate program, so they check the rules and the solver.
pub fn gold_route(title: Str) -> Str {
  match title {
    "Press Play" => "RRU>>>>>>>>"
    "Wall of Sound" => "RU>>>>>>>>>>>>>"
    "Be Kind, Rewind" => "RU>>><<<<<<<<<<<"
    "The Long Way Home" => "RDR>>>>>>>>>><<<<<<<<<<"
    "Dead Air" => "LU<<<<<>>>>>>>>>>>>>>"
    "Filler" => "RDR>>>>>>>><<<<<<<<<<<<>>>>>>>>"
    "Breakbeat" => "LLU>>>>>>>>>>><<<<<<<<<<"
    "Heavy Metal" => "RRU>>>>><<<<<<<<<<<<<>>>>>>>>>>"
    "Two-Step" => "UL>>>>>>D>>>>>L<<<<<<<"
    "Found Sound" => ">>>>>>>>>>>>><<<<<<<<<<<"
    "Punch In" => "<<<<<<<<<<<<D>>>>>>>>>>"
    "Backmasking" => "<<<<<<<<<<<<<<<<<U>>>>>"
    "Instrumental" => ">>>>>>><<<<<<<<<>>>>>>>>>><<<<<<<<<"
    "Radio Edit" => "<<R>>>>>>>>>><<<<<<<<<<<<<<<"
    "Overdub" => "<<<R<<<<<<<<<D>>>>>>>>>>"
    "Extended Mix" => ">>U<<<<<<<<<<<<<>>>>>>>>>>>>>>"
    "Duet" => "<R<<<<<<<<<<<>>>>>>>>>>>>>>>"
    "Hidden Track" => "R<<<<<<<<<<<<<<<>>>R>>>>>>>>><<<<<<<<"
    else => panic("no such track")
  }
}

// Each takes one fresh step more than par.
pub fn silver_route(title: Str) -> Str {
  match title {
    "Be Kind, Rewind" => "RUR>><<<<<<<<<<<"
    "Found Sound" => "D>>>>>>>>>>>><<<<<<<<<<<"
    else => panic("no test has needed silver on this track")
  }
}
