// Who documents go to, and when.
import time

pub type Audience = press | public

// The release times that staff gave a document. An audience with no time doesn't get it.
pub data Times { press: Moment? = none, public: Moment? = none }
  where is_press_first(press, public), "the press's time can't be after the public's"

pub fn is_press_first(press: Moment?, public: Moment?) -> Bool {
  (press else return true) <= (public else return true)
}

// Journalists are members of the public too, so without a time of their own they get the public's.
pub fn Times.for_audience(self, audience: Audience) -> Moment? {
  match audience {
    :press => @press else @public
    :public => @public
  }
}

// A request may only give a time that can be sent back as RFC 3339. The saved types allow any,
// since an older data folder may hold one that can't.
pub type RequestedTime = Moment
  where has_four_digit_year(it), "must be in the years 0000 to 9999 in UTC"

pub type RequestedTimes = Times
  where has_four_digit_year(it.press) and has_four_digit_year(it.public),
    "must be in the years 0000 to 9999 in UTC"

fn has_four_digit_year(moment: Moment?) -> Bool {
  time.min_millis <= (moment else return true).ms() <= time.max_millis
}
