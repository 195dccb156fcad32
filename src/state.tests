const ann = Player { park: "old", name: "ann" }

fn state_with_ann() -> State {
  schedule = Schedule { rounds: 3, round_time: 45s, pause: 2s }
  var state = State { schedule, idle_time: 10m, seed: 1 }
  var tx = Tx.for_test()
  state.join(edit tx, ann) catch _ { panic("ann couldn't join") }
  state
}

test "an outbox stops growing when its player falls too far behind" {
  var state = state_with_ann(), tx = Tx.for_test()
  for _ in 0..100 { state.tell(edit tx, ann, "x".repeat(1000)) }
  outbox = state.take_outbox(ann)
  expect outbox.is_last and outbox.text.size < 66_000
  expect outbox.text.ends_with("xYou fell too far behind. Goodbye.\n")
}

test "an outbox holds 64 KB" {
  var state = state_with_ann(), tx = Tx.for_test()
  _ = state.take_outbox(ann)
  state.tell(edit tx, ann, "x".repeat(65_536))
  expect not state.outboxes.at(ann).is_last
  state.tell(edit tx, ann, "x")
  expect state.outboxes.at(ann).is_last
}

test "nothing is kept of a park once its last player has left" {
  var state = state_with_ann(), tx = Tx.for_test()
  if each(false, true) { state.run(edit tx, ann, :hire("kato", :steady)) }
  state.leave(edit tx, ann)
  expect state.parks.is_empty() and state.outboxes.is_empty()
}
