// How far a site has come toward hosting a relay, and how an owner's answer moves it.

pub table Stage | label: Str {
  not_asked     | "Not asked"
  considering   | "Thinking it over"
  agreed        | "Yes, to be confirmed"
  confirmed     | "Confirmed host"
  declined      | "Declined"
  withdrawn     | "Withdrawn"
}

pub type Answer = considering | yes | no

// The first row that matches wins.
pub table Stage.after(self, answer: Answer) -> Stage {
  _                                   | :considering => :considering
  :confirmed                          | :yes         => :confirmed
  _                                   | :yes         => :agreed
  :agreed or :confirmed or :withdrawn | :no          => :withdrawn
  _                                   | :no          => :declined
}

// No answer makes a site a host, and none but a yes leaves it one.
claim every stage: Stage, answer: Answer {
  (stage.after(answer) is :confirmed) == (stage is :confirmed and answer is :yes)
}

// Only a yes leaves a site ready to be confirmed.
claim every stage: Stage, answer: Answer {
  if stage.after(answer) is :agreed { answer is :yes }
}

pub fn Stage.is_undecided(self) -> Bool { self is :not_asked | :considering }
pub fn Stage.is_open(self) -> Bool { self is :not_asked | :considering | :agreed }
pub fn Stage.is_promised(self) -> Bool { self is :agreed | :confirmed }
pub fn Stage.is_refused(self) -> Bool { self is :declined | :withdrawn }
