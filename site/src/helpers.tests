import ./curve { Note }
import ./register { Register }

// A steady note that lasts for `ticks`.
pub fn held(register: Register, ticks: Size, bend: Int = 0) -> List<Note> {
  List.filled(ticks, Note { register, cents: i32(register.cents + bend) })
}
