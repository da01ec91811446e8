// Who documents go to, and when.

pub type Audience = press | public

// The release times that staff gave a document. An audience with no time doesn't get it.
pub data Times { press: Moment? = none, public: Moment? = none }
  where is_press_first(press, public), "the press's time can't be after the public's"

pub fn is_press_first(press: Moment?, public: Moment?) -> Bool {
  (press else return true) <= (public else return true)
}

// Journalists are members of the public too, so without a time of their own they get the public's.
pub fn Times.for_audience(self, audience: Audience) -> Moment? {
  match audience {
    :press => @press else @public
    :public => @public
  }
}
