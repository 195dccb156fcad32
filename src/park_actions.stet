// All that a player can do to a park, as data, so that park_order.stet and park_secrecy.stet can
// prove things of every action. The server calls none of this.
part of park

// Add a case for each new method that answers a player, or those proofs will leave it out.
pub type Action =
  | join
  | leave
  | look
  | start(Schedule, Int)
  | move(Move, Round?)
  | hire(Name, Style)
  | fire(Name)

// Returns the refusal, if there is one.
inline fn Park.answer(
  edit self,
  name: Name,
  action: Action,
  now: MonotonicTime,
  edit mail: List<Letter>,
) -> Refusal? {
  {
    match action {
      :join => @join(name, now, edit mail)
      :leave => @leave(name, edit mail)
      :look => mail.push(Letter { to: name, text: @view(name, now) })
      :start(schedule, seed) => @start(schedule, seed, now)
      :move(move, round) => @submit(name, move, round, now, edit mail)
      :hire(conductor, style) => @hire(name, conductor, style, edit mail)
      :fire(conductor) => @fire(name, conductor, edit mail)
    }
  } catch refusal {
    return refusal
  }

  none
}
