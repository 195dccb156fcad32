// Proves that it doesn't matter in what order moves reach a game. Nothing calls this code.
//
// `either_order_will_do`, in park_order.stet, adds the park and its clock, but is only about two
// moves that would each be accepted. This covers moves that are refused too, and says that each
// gets the same answer in either order.
part of game

// Swapping two conductors' moves changes neither the game nor the answers that they get. Such swaps
// lead from any order of arrival to any other.
pub fn moves_commute(game: Game, a: Size, a_move: Move, b: Size, b_move: Move) -> ProofOnly<Bool> {
  require a < game.buses.size, b < game.buses.size, a != b
  claim result

  var a_first = game, b_first = game
  a_early = a_first.submit(a, a_move)
  b_late = a_first.submit(b, b_move)
  b_early = b_first.submit(b, b_move)
  a_late = b_first.submit(a, a_move)
  proof_only(identical(a_first, b_first) and a_early == a_late and b_early == b_late)
}
