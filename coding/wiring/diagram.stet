// Shows a user what each wire is for.

part of wiring

pub type Role = code | check | shield

pub fn Wiring.role(self, wire: Size) -> Role {
  require wire < @wires

  if limbs.get_bit(@shields, wire) {
    :shield
  } else if wire < @checks[0].wire {
    :code
  } else {
    :check
  }
}

// Draws the cable from its first wire on, with d for a group's wire, C for a check and | for a
// shield.
pub fn Wiring.diagram(self) -> Text {
  var text = ""
  for wire in 0..@wires {
    text.push(match @role(wire) {
      :code => 'd'
      :check => 'C'
      :shield => '|'
    })
  }

  text
}
