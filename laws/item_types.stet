// A generic type is proved for each item type separately, and a user's claims may need that proof.
// So this has it proved here for several kinds of item.

part of proved

type Packet { readings: Map<Text, F64>, parts: List<Packet> }
unique type Ticket { number: Int }

pub fn runs_any_item(pattern: Pattern) fails Problem {
  run_one_tick<F64>(pattern)
  run_one_tick<Text>(pattern)
  run_one_tick<Int?>(pattern)
  run_one_tick<List<u8>>(pattern)
  run_one_tick<Packet>(pattern)
  run_one_tick<Ticket>(pattern)
}

fn run_one_tick<T: Owned>(pattern: Pattern) fails Problem {
  var receiver = Reorderer<T>.undoing(pattern)
  _ = receiver.step(none)
  _ = receiver.is_empty()
  _ = pattern.reorder_frame(List<T>()) catch _ {}
}
