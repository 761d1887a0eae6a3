// The lines that are each guest's own.
import ../rules/guests { Guest }

pub data Voice {
  // How they begin an accusation.
  interruption: Literal,
  // What they do after it, if they won't hear the next answer.
  turning_away: Literal,
  // What they do after it, if they press you.
  persisting: Literal,
  // How they start listening, to take a question over. It follows their name.
  rejoining: Literal,
  // How they end the dinner, once they've found you out.
  denunciation: Literal,
}

pub table voice_of(guest: Guest) -> Voice {
  :nan      => Voice {
    interruption: "That's odd, dear.",
    turning_away: "Nan shakes her head, and is soon asleep.",
    persisting: "Nan is suddenly wide awake. She hasn't finished with you, dear.",
    rejoining: "wakes with a start",
    denunciation: "Nan pats your hand. “I was married to a bigamist, dear, and he kept notes.”",
  }
  :margaret => Voice {
    interruption: "One moment.",
    turning_away: "Margaret makes a note, and sweeps off to the kitchen.",
    persisting: "Margaret hasn't finished with you. The witness will remain seated.",
    rejoining: "comes in from the kitchen",
    denunciation: "Margaret brings down the pepper mill like a gavel, and asks you to rise.",
  }
  :gerald   => Voice {
    interruption: "Hold on.",
    turning_away: "Gerald goes back to his crossword.",
    persisting: "Gerald turns to a clean page in his notebook. He hasn't finished with you.",
    rejoining: "lowers his crossword",
    denunciation: "Gerald turns his crossword round. It has been a diagram all along.",
  }
  :kit      => Voice {
    interruption: "Oh, this is good.",
    turning_away: "Kit grins, and disappears into her headphones.",
    persisting: "Kit slides her phone a little closer. She hasn't finished with you, listeners.",
    rejoining: "slips off her headphones",
    denunciation: "Kit takes a microphone out of the flowers. “And that's our season finale.”",
  }
}
