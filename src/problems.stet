// Why an entry of a map file is refused.

pub table Problem        | explanation: Literal {
  // These are for registers.
  unknown_register_point | "there's no such point"
  bits_are_scaled        | "it holds bits, so it must be a uint16 with no scale or offset"
  cannot_show            | "with this scale and offset, the type can't show the point's whole range"
  past_the_end           | "its second register would be past 65535"
  overlap                | "it shares a register with an earlier entry"
  reset_is_input         | "it has to be a holding register, since it's only for writing"
  second_holding_entry   | "an earlier holding register already writes this point"

  // These are for coils and discrete inputs.
  unknown_bit_point      | "there's no such point for a coil or a discrete input"
  on_is_unused           | "`on` is only for a control's coil"
  on_out_of_range        | "`on` must be above 0, and at most 100"
  mark_is_unused         | "`on_at` and `off_at` are only for a reading"
  mark_is_missing        | "a switch needs both `on_at` and `off_at`"
  mark_out_of_range      | "`on_at` and `off_at` must be within the reading's range"
  marks_are_equal        | "`on_at` and `off_at` must be different"
  too_many_switches      | "there can be at most 1,000 switches"
  shared_address         | "it shares its address with an earlier entry"
  reset_is_discrete      | "it has to be a coil, since it's only for writing"
  second_coil            | "an earlier coil already writes this point"
}
