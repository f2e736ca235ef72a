// The class that gives an element its owner's color.
import ./web { Player }

pub table tone(owner: Player?) -> Literal {
  some(:amber) => "amber"
  some(:blue)  => "blue"
  none         => "shared"
}
