// Short ways to write a call in a test.
import ./penalty { Call, Number, Sanction }

pub fn home(player: Number, sanction: Sanction = :minor) -> Call {
  Call { side: :home, player, sanction }
}

pub fn visitor(player: Number, sanction: Sanction = :minor) -> Call {
  Call { side: :visitor, player, sanction }
}

pub fn delayed(call: Call) -> Call { Call { ..call, is_delayed: true } }
