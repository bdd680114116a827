// What a person is told at each step of a rally.
import ../../src/steps { Step }

// This goes wherever a seat can be taken.
pub const address_warning = "The organizer will see your email address."

pub fn is_your_move(step: Step) -> Bool { step is :build | :admit | :write | :drive }

pub table headline(step: Step) -> Str {
  :build           => "Only you can see this rally"
  :admit           => "A pair is waiting to be admitted"
  :organize        => "You're organizing"
  :enter           => "Open for entries"
  :find_partner    => "Waiting for a partner"
  :await_admission => "Waiting to be admitted"
  :write           => "Your turn to write the notes"
  :await_notes     => "Your navigator is writing"
  :drive           => "Your turn to drive"
  :await_run       => "Your driver has the notes"
  :review          => "Your run is in"
  :unfinished      => "The rally closed before your run"
  :over            => "This rally is over"
}

pub fn advice(step: Step) -> Str {
  match step {
    :build => "Open it when you're happy with the road, and pairs can start to form."
    :admit =>
      "Admit them below, if you know that they're two people. Their navigator then sees the road."
    :organize => "Send people this page's address, and close the rally when everyone has driven."
    :enter =>
      "Take a free seat below, or start a pair. A navigator sees the road, and a driver doesn't."
    :find_partner => "Send your partner this page's address, so that they can take the other seat."
    :await_admission => "Your pair is complete. The organizer has to admit it before you can begin."
    :write => "Study the road, and pin a few words where your driver will need them."
    :await_notes =>
      "The notes will be here once they're handed over. No peeking, and no phone calls."
    :drive => "The notes have arrived. You have one run, and nothing else to go by."
    :await_run => "Your notes are locked. There's nothing left to do but hold on."
    :review => "See where you slid, where you lost time, and what the other navigators wrote."
    :unfinished => "It has been closed, so nobody can write or drive any more."
    :over => "The standings are final."
  }
}
