// Sets of examples and their controls.
import ./controls { Profile }
import ./melody { Name }

pub data Member { name: Name, profile: Profile }

// `distance` is that of the example's closest passage.
pub data Pairing { example: Member, distance: Size, control: Member }
