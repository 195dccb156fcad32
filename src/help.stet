// What `help` prints.
import ./bus { seats }
import ./calls { max_fare, max_loudness }
import ./command { default_park }
import ./computer { Style, min_voice }
import ./game { full_voice, max_players, min_players, voice_regained }
import ./passengers { fare_weight, max_patience, min_patience }

fn describe_style(style: Style) -> Text {
  "{style.name.pad_end(6)}  its route's stops + {style.markup} for a fare, at loudness {style.loudness}"
}

pub fn rules() -> Text {
  """
    You're the conductor of a minibus with {seats} seats, which leaves only when it's
    full. Riders pay at their stops, and whoever earns the most coins wins.

      join NAME [PARK]                 pull into a park ("{default_park}" unless you name one)
      hire NAME [STYLE]                add a computer conductor, between games
      fire NAME                        send one home
      start                            begin, once {min_players} to {max_players} are there
      call DESTINATION FARE LOUDNESS   your secret move, as in: call mukono 4 5
      rest                             stay silent for this round
      look, map, help, quit

    A fare is 1 to {max_fare}, and a loudness 1 to {max_loudness}. A move can't be taken back.
    End a move with its round, as in: rest round 2, and it counts in no other.
    You have to if the prompt shows it that way.

    VOICE     You start with {full_voice}, and a call costs its loudness. In a round when
              you don't call, you get {voice_regained} back.
    THE DIN   Your call's reach is its loudness, less half of your rivals' average.
              A reach of 1 is heard at the front, 2 in the middle and 3 at the back.
    BOARDING  Of the buses that she hears, can pay for and that go by her stop, a
              passenger takes the best by: reach - {fare_weight} x fare - empty seats.
              If several tie for best, each has an even chance, whatever its bay.
    PATIENCE  She climbs off if you haven't left {min_patience} to {max_patience} rounds later, or if you
              call a route that misses her stop.
    THE ROAD  A bus makes one stop each round, so a far destination offers more
              passengers but keeps you away for longer.
    HIRING    To play alone, hire two. A computer conductor sees only the board.
              It keeps its route if it has riders, or else calls the busiest.
              It rests with under {min_voice} voice. Its style is steady by default:
                {describe_style(:cheap)}
                {describe_style(:steady)}
                {describe_style(:loud)}
              It stays from game to game, as long as any person does. The last
              one hired goes home if a person needs its place.
    LEAVING   A broken connection can lose a line. Your move is made when the park
              says "NAME is ready." Wait for that line before you leave.
    STAND-INS If you leave a game, your move stands, and a steady conductor
              works your bus from the next round, for as long as you're away.
    RETURNING To come back, join with the same name and park before the result.
              You take the bus back as it stands, with any move that it has made
              in this round. The name is enough, once the server has seen you go.
              A bus can be taken back three times in a round, with its pause.
              A park is forgotten, with its game, when its last person leaves.
    SILENCE   Outside a game, you're disconnected if you type nothing for the
              server's idle time, which is 10 minutes by default. Any line will
              do, even a blank one. In a game, you may be silent for any time.

    """
}
