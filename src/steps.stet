// Where a person stands in a rally, which decides what its screens tell them and offer them.
import ./state { Seat, Turn, Status }

pub type Step =
  | build
  | admit
  | organize
  | enter
  | find_partner
  | await_admission
  | write
  | await_notes
  | drive
  | await_run
  | review
  | unfinished
  | over

pub table organizers_step(status: Status, has_pair_waiting: Bool) -> Step {
  :building | _     => :build
  :open     | true  => :admit
  :open     | false => :organize
  :over     | _     => :over
}

pub table players_step(status: Status, turn: Turn, seat: Seat, is_full: Bool) -> Step {
  _     | :finished | _          | _     => :review
  :over | :forming  | _          | _     => :over
  :over | _         | _          | _     => :unfinished
  _     | :forming  | _          | false => :find_partner
  _     | :forming  | _          | true  => :await_admission
  _     | :writing  | :navigator | _     => :write
  _     | :writing  | :driver    | _     => :await_notes
  _     | :driving  | :navigator | _     => :await_run
  _     | :driving  | :driver    | _     => :drive
}
